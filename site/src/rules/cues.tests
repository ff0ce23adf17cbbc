import ./helpers { flown, keeps_clear, sample_island }
import ./levels { Level }
import ./recordings

test "a flight that raises one storm and then falls has a cue for each thing that happens" {
  var today = Flight(Level.pippin.island()), heard = List<Cue>()
  while not today.is_over() {
    before = Tally.of(today)
    today.advance(today.ticks == 0 or 105 <= today.ticks < 159)
    heard.append(Tally.of(today).since(before))
  }

  expect Cue.all.map(cue => heard.count(it => it == cue)) == [5, 4, 1, 10, 0, 3, 0]
}

test "a perfect flight has a homecoming and nothing spoiled, and rain on the hay is heard" {
  perfect = Tally.of(flown(Level.pippin.island(), it => recordings.wants_beat(:pippin, it)))
  expect [Cue.ripened, :spoiled, :homecoming].map(cue => perfect.count(cue)) == [44, 0, 1]

  soaked = flown(sample_island(wind: 30), it => keeps_clear(it) or 12000 < it.place < 20000)
  on_hay = soaked.weather.landed[30..35].sum()
  expect on_hay > 0 and Tally.of(soaked).count(:spoiled) == on_hay
}
