const soldier = Character {
  name: "soldier",
  width: 1,
  height: 72,
  crouch: 36,
  step: 18,
  jump: 45,
  snag: 4,
}

fn soldier_action(from: (u16, u16), to: (u16, u16)) -> Action? {
  action(soldier, Gap { ground: from.0, roof: from.1 }, Gap { ground: to.0, roof: to.1 })
}

test soldier_action {
  (0, 200), (18, 200)        => :walk
  (0, 200), (19, 200)        => :jump
  (0, 200), (45, 200)        => :jump
  (0, 200), (46, 200)        => none
  (18, 200), (0, 200)        => :walk
  (19, 200), (0, 200)        => :drop
  (0, 200), (0, 72)          => :walk
  (0, 200), (0, 71)          => :crawl
  (0, 200), (0, 36)          => :crawl
  (0, 200), (0, 35)          => none
  (0, 200), (40, 76)         => :jump  // A jump may end in a vent.
  (0, 71), (19, 200)         => none   // It can't begin in one.
  (30, 200), (0, 60)         => none   // Both ends fit, but the opening between them doesn't.
  (0, 200), (65535, 0)       => none
  (65000, 65535), (0, 65535) => :drop
}
