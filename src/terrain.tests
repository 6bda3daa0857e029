import io
import system { FakeDisk }
import ./character { Character }
import ./confirm
import ./evidence { Mismatch }
import ./hazard { Hazard }
import ./inspection { Inspection }
import ./rectangle { Rectangle }
import ./survey

with Fs, Disk, FileInfo, FileControl = FakeDisk.new()

fn corridor(floors: Str) -> Terrain {
  io.save("floor", "P5 3 1 255 {floors}")
  floor = Layer.open_in_place("floor", "floor") else panic("it's a whole binary file")
  ceiling = Grid { extent: floor.layout.extent, samples: [300, 300, 300] }
  Terrain { layers: [floor, Layer.of("ceiling", ceiling)] }
}

fn inspect(site: Terrain) -> List<Inspection> {
  who = Character { name: "scout", width: 1, height: 9, crouch: 9, step: 2, jump: 2, snag: 1 }
  within = Rectangle.whole(site.extent())
  survey.map_all(site, [who], wants_relief: false, (_, take found) => {
    Inspection(found, who, [Cell { x: 0, y: 0 }], within, limit: 1)
  }).0
}

// The first has a trap whose route is then blocked, the second a lip that's then gone, and the
// third a drop that's then gone.
test "heights that aren't what the survey saw are refused, even if the file looks the same" {
  (before, after) = each(("ccA", "czA"), ("aad", "aaa"), ("ccA", "ccc"))
  inspections = inspect(corridor(before))
  site = corridor(after)
  expect confirm.with_retry(site, inspections, () => inspect(site)) fails layer.Error {
    message: "floor: the heights changed while they were being read",
  }
}

test "a survey that's wrong each time is our bug, and the file isn't blamed" {
  (imagined, real, kind, x) = each(
    ("ccA", "czA", Hazard.trap, 2),
    ("aad", "aaa", Hazard.lip, 1),
    ("ccA", "ccc", Hazard.trap_drop, 1),
  )

  wrong = inspect(corridor(imagined))
  expect confirm.with_retry(corridor(real), wrong, () => wrong) fails Mismatch(found)
    and found == Mismatch { character: "scout", kind, cell: Cell { x, y: 0 } }
}
