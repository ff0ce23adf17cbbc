pub const still_air = Air { draft: :still }

// She's neither climbing nor sinking, and has half her strength.
pub fn level_at(height: Height, is_downstroke_next: Bool = false) -> Bird {
  Bird { height, strength: 300, wing: if is_downstroke_next { downstroke_tick - 1 } else { 0 } }
}

fn after(ticks: Int, take bird: Bird, wants_beat: Bool, draft: Draft = :still) -> Bird {
  for _ in 0..ticks { bird.fly(wants_beat, Air { draft }, 0) }
  bird
}

test "she sinks in still air, rises in an updraft and drops fast in a downdraft" {
  start = Bird { height: 5000 }
  expect 4000 < after(30, start, false).height < 4500
  expect after(30, start, false, draft: :up).height > 5500
  expect after(30, start, false, draft: :down).height < 3000
}

test "holding the key gives two beats a second, and she climbs" {
  bird = after(60, Bird { height: 1000 }, true)
  expect bird.strength == full_strength - 4 * beat_cost and bird.height > 4500
}

test "a press that lasts one tick is one whole beat" {
  var bird = Bird { height: 5000 }, downstrokes = 0
  for tick in 0..60 {
    bird.fly(tick == 0, still_air, 0)
    if bird.is_on_downstroke() { downstrokes += 1 }
  }

  expect downstrokes == 1
}

test "with no strength left she glides, even if the key is held, until she has enough for a beat" {
  spent = Bird { height: 5000, strength: 0 }
  expect after(20, spent, true).wing == 0 and after(21, spent, true).wing == 1
}

test "she rests twice as fast in an updraft, and not at all in a downdraft" {
  spent = Bird { height: 5000, strength: 0 }
  expect Draft.all.map(draft => after(10, spent, false, draft: draft).strength) == [30, 60, 0]
}

test "scraping all the way up one slope costs one plume" {
  var bird = Bird { height: 0 }
  for tick in 1..=20 { bird.fly(false, still_air, tick * 340) }
  expect bird.plumes == 2 and bird.height == 6800
}

test "a scrape costs another plume once a second and a half has passed since the last" {
  (gap, plumes) = each((44, 2), (45, 1))
  var bird = Bird { height: 0 }
  bird.fly(false, still_air, 1000)
  bird = after(gap - 1, bird, false)
  bird.fly(false, still_air, 7000)
  expect bird.plumes == plumes
}

test "a scrape throws her back into the air" {
  var bird = Bird { height: 0 }
  bird.fly(false, still_air, 0)

  // She leaves the ground at 300 a tick, which then eases a seventh of the way to -36.
  expect bird.plumes == 2 and after(1, bird, false).height == 252
}
