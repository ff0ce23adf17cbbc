import ./levels { Level }

test "a flight that raises one storm and then falls has a cue for each thing that happens" {
  var today = Flight(Level.pippin.island()), heard = List<Cue>()
  while not today.is_over() {
    before = Tally.of(today)
    today.advance(today.ticks == 0 or 105 <= today.ticks < 159)
    heard.append(Tally.of(today).since(before))
  }

  expect Cue.all.map(cue => heard.count(it => it == cue)) == [5, 4, 1, 10, 0, 3, 0]
}
