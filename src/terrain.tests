import io
import system { FakeDisk }
import ./character { Character }
import ./findings { Inspection }
import ./survey

with Fs, Disk, FileInfo, FileControl = FakeDisk.new()

fn corridor(floors: Str) -> Terrain {
  io.save("floor", "P5 3 1 255 {floors}")
  floor = Layer.open_in_place("floor", "floor") else panic("it's a whole binary file")
  ceiling = Grid { extent: floor.layout.extent, samples: [300, 300, 300] }
  Terrain { layers: [floor, Layer.of("ceiling", ceiling)] }
}

// The first has a trap whose route is then blocked, and the second a lip that's then gone.
test "heights that aren't what the survey saw are refused, even if the file looks the same" {
  (before, after) = each(("ccA", "czA"), ("aad", "aaa"))
  who = Character { name: "scout", width: 1, height: 9, crouch: 9, step: 2, jump: 2, snag: 1 }
  (inspections, _) = survey.map_all(
    corridor(before),
    [who],
    wants_relief: false,
    (_, take found) => { Inspection(found, who, [Cell { x: 0, y: 0 }], limit: 1) },
  )

  expect findings.of_all(corridor(after), inspections) fails layer.Error {
    message: "floor: the heights changed while they were being read",
  }
}
