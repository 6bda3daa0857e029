const soldier = Character {
  name: "soldier",
  width: 1,
  height: 72,
  crouch: 36,
  step: 18,
  jump: 45,
  snag: 4,
}

fn soldier_action(from: (u16, u16), to: (u16, u16)) -> Action? {
  action(soldier, Gap { ground: from.0, roof: from.1 }, Gap { ground: to.0, roof: to.1 })
}

test soldier_action {
  (0, 200), (18, 200)        => :walk
  (0, 200), (19, 200)        => :jump
  (0, 200), (45, 200)        => :jump
  (0, 200), (46, 200)        => none
  (18, 200), (0, 200)        => :walk
  (19, 200), (0, 200)        => :drop
  (0, 200), (0, 72)          => :walk
  (0, 200), (0, 71)          => :crawl
  (0, 200), (0, 36)          => :crawl
  (0, 200), (0, 35)          => none
  (0, 200), (40, 76)         => :jump  // A jump may end in a vent.
  (0, 71), (19, 200)         => none   // It can't begin in one.
  (30, 200), (0, 60)         => none   // Both ends fit, but the opening between them doesn't.
  (0, 200), (65535, 0)       => none
  (65000, 65535), (0, 65535) => :drop
}

fn soldier_leaps(grounds: List<u16>, roofs: List<u16>) -> Bool {
  line = List.filled_by(grounds.size, i => Gap { ground: grounds[i], roof: roofs[i % roofs.size] })
  can_leap(Character { ..soldier, leap: 4 }, line)
}

test soldier_leaps {
  [50, 0], [200]              => false
  [50, 0, 50], [200]          => true
  [50, 0, 0, 0, 50], [200]    => true
  [50, 0, 0, 0, 0, 50], [200] => false
  [50, 0, 50], [122, 86, 86]  => true  // It begins standing, and may end crouching.
  [50, 0, 50], [121, 86, 86]  => false
  [50, 0, 50], [122, 85, 86]  => false
  [50, 0, 20], [122, 86, 85]  => false  // The far ceiling has to clear the higher end too.
  [50, 31, 31, 50], [200]     => true
  [50, 32, 31, 50], [200]     => false
  [50, 31, 32, 50], [200]     => false
  [50, 0, 95], [200]          => true
  [50, 0, 96], [200]          => false
  [50, 0, 60, 0, 60], [200]   => true
  [50, 0, 61, 0, 60], [200]   => false
  [65000, 0, 19], [65535]     => true
  [65460, 0, 65500], [65535]  => false
}
