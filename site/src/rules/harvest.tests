import ./helpers { flown, keeps_clear, sample_island }

test loads {
  :fruit(12), 0  => 0
  :fruit(12), 11 => 11
  :fruit(12), 30 => 12
  :hay, 0        => 10
  :hay, 3        => 7
  :hay, 25       => 0
}

test "a storm that crosses from the orchard to the hay counts for each by where its drops land" {
  // This storm of 12 drifts 25 a tick, so its first drop lands at 28,500. The second is at 29,250.
  // The next seven are on the hay, from 30,000 to 34,740, and the last three are beyond it.
  island = sample_island(wind: 30)
  var weather = Weather.at_dawn(island)
  for _ in 0..3 { _ = weather.beat(15000, 0) }
  for _ in 0..900 { weather.advance() }

  harvest = Harvest(island, weather)
  expect harvest.yields.map(each => (each.rain, each.loads)) == [(2, 2), (7, 3)]
  expect (harvest.loads(), harvest.most_loads(), harvest.good_loads()) == (5, 30, 24)
}

test "a bird that comes down at once earns no star, although the hay is dry" {
  expect stars(flown(sample_island(), _ => false)) == []
}

test "a bird that gets home earns that star whatever the harvest" {
  expect stars(flown(sample_island(wind: 0), it => keeps_clear(it))) == [:home]
}

test "four fifths of the loads, rounded up, are a good harvest, and only all of them are perfect" {
  field = Field { name: "Pears", crop: :fruit(24), from: 0, to: 1 }
  counts = [19, 20, 23, 24].map(rain => {
    Harvest { yields: [Yield { field, rain, loads: rain }] }.stars(false).size
  })

  expect counts == [0, 1, 1, 2]
}
