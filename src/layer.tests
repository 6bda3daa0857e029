import system { FakeDisk }

with Fs, Disk, FileInfo, FileControl = FakeDisk.new()

const both_cells = Rectangle.whole(Extent { columns: 2, rows: 1 })

fn opened_floor() -> Layer {
  io.save("floor", "P5 2 1 255 ab")
  Layer.open_in_place("floor", "floor") else panic("it's a whole binary file")
}

test "a file that's cut short while it's open is refused" {
  floor = opened_floor()
  floor.check_unchanged()
  io.open_to_write("floor").resize(12)
  expect floor.window(both_cells) fails Error {
    message: "floor: the file changed while it was being read",
  }

  expect floor.check_unchanged() fails Error { .. }
}

test "a file that's replaced while it's open still gives what it had" {
  floor = opened_floor()
  expect floor.reopened() is not none
  io.save("floor", "P5 2 1 255 cd")
  expect floor.reopened() is none
  expect floor.window(both_cells).samples == [97, 98]
  floor.check_unchanged()
}
