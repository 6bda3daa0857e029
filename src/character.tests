const scout = `{"name": "scout", "width": 2, "height": 71, "step": 18, "jump": 45}`

fn complaint(file: Str) -> Text {
  _ = decode_all(file) catch e { return e.message }
  "accepted"
}

fn scout_with(before: Str, after: Str) -> Text { "[{scout.replace(before, after)}]" }

test "crouch and snag come from the height unless they're given" {
  expect decode_all("[{scout}]")
    == [Character { name: "scout", width: 2, height: 71, crouch: 36, step: 18, jump: 45, snag: 4 }]
  expect decode_all(scout_with("71", `71, "crouch": 71`))[0].crouch == 71
  expect decode_all(scout_with("71", `71, "snag": 0`))[0].snag == 0
}

test "a mistake is refused with its reason" {
  expect complaint("[]") == "there are no characters to check"
  expect complaint("[{scout}, {scout.replace("sc", "Sc")}]") == "two characters are named Scout"
  expect complaint(scout_with("71", `71, "crouch": 72`)).contains("crouch can't be more")
  expect complaint(scout_with("71", `71, "snag": 71`)).contains("snag has to be less")
  expect complaint(scout_with("71", `71, "cruoch": 30`)).contains("cruoch")
  expect complaint(scout_with("scout", each("", "../x"))).contains("must be letters")
  expect complaint(scout_with("2", "0")).contains("width")
  expect complaint(scout_with("71", each("0", "65536"))).contains("height")
  expect complaint(scout_with("18", "-1")).contains("step")
}

test "a leap is a whole number of cells from 0 to 255, and 0 unless it's given" {
  expect decode_all("[{scout}]")[0].leap == 0
  for leap in [0, 1, 255] {
    expect decode_all(scout_with("71", `71, "leap": ` + "{leap}"))[0].leap == leap
  }

  for leap in ["-1", "256", "2.5", "1e30"] {
    expect complaint(scout_with("71", `71, "leap": ` + leap)).contains("leap")
  }
}
