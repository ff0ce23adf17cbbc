import ./eyrie { Goal }
import ./flight { Flight }
import ./harvest { Harvest }
import ./helpers { flown }
import ./recordings

test "every island's recorded flights earn three stars, without a scrape" {
  level = each(Level.all)
  today = flown(level.island(), it => recordings.wants_beat(level, it), goal: each(Goal.all))
  expect harvest.stars(today) == [:home, :good_harvest, :perfect_harvest]
  expect today.bird.plumes == 3
}

// A digit for each strip.
table recorded_rain(level: Level) -> Str {
  :pippin     => "000000000000000000000773331000000000000000000000000045433300000000000000"
  :haymaker   => "000000000000000000043564200000000000000000000000000000000000000343433000"
  :contrary   => "000000000001345696000000000000000000000000000000003233571000000000000000"
  :long_carry => "000000000000000000000000001135334533320000000000000000000000336333360000"
  :dry_teeth  => "000000000000000000187420000000000000000000000018920000000000000000000000"
}

test "every island's recorded flight drops the rain that it was recorded with" {
  level = each(Level.all)
  today = flown(level.island(), it => recordings.wants_beat(level, it))
  expect today.weather.landed.map(units => "{units}").join("") == recorded_rain(level)
}

test "in Dry Teeth's recording, a beat that's under neither of two clouds feeds the farther" {
  var today = Flight(Level.dry_teeth.island())
  while today.ticks < 1148 { today.advance(recordings.wants_beat(:dry_teeth, today)) }
  expect today.fresh_beat()?.place == 45800
  expect today.weather.clouds.any(cloud => cloud.water == 10 and cloud.place == 43138)
}

test "no island's harvest is made perfect just by holding the key down, or good by leaving it" {
  island = each(Level.all).island()
  expect not harvest.stars(flown(island, _ => true)).has(:perfect_harvest)
  expect harvest.stars(flown(island, _ => false)) == []
}

test "each island leads to the next, and the last to none" {
  expect Level.pippin.next() == :haymaker and Level.dry_teeth.next() is none
}

fn loads(today: Flight) -> Int { Harvest(today.island, today.weather).loads() }

test "holding the key all day leaves her short of every eyrie, with no stars" {
  days = Level.all.map(level => flown(level.island(), _ => true, goal: :eyrie))
  expect days.all(today => today.status == :short and harvest.stars(today) == [])
  expect days.map(today => today.bird.height) == [6469, 6120, 6347, 6189, 5952]
  expect days.map(today => loads(today)) == [10, 20, 30, 30, 30]
}

test "holding the key all day still gets her home to every nest" {
  days = Level.all.map(level => flown(level.island(), _ => true))
  expect days.all(today => today.status == :home)
  expect days.map(today => loads(today)) == [10, 24, 20, 30, 30]
}

test "the eyrie's recordings finish at the heights that they were recorded with" {
  heights = Level.all.map(level => {
    flown(level.island(), it => recordings.wants_beat(level, it), goal: :eyrie).bird.height
  })

  expect heights == [8289, 7686, 8560, 8079, 8915]
}

test "without the last beat of Pippin Isle's recording, she loses the star for home and no more" {
  today = flown(
    Level.pippin.island(),
    it => it.ticks != 2848 and recordings.wants_beat(:pippin, it),
    goal: :eyrie,
  )
  expect (today.status, today.bird.height, loads(today)) == (:short, 6521, 54)
  expect harvest.stars(today) == [:good_harvest, :perfect_harvest]
}
