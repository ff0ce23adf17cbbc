import ./helpers { flown, keeps_clear, sample_island }
import ./island { Ground, Wind }

fn rain_on(today: Flight, grounds: [Ground]) -> Int {
  var rain = 0
  for strip, ground in today.island.grounds {
    if grounds.has(ground) { rain += today.weather.landed[strip] }
  }

  rain
}

test "the ledger agrees with a count of the rain on each kind of ground" (wind: Wind) {
  today = flown(sample_island(wind: wind), it => keeps_clear(it) or 12000 < it.place < 20000)
  ledger = Ledger.of(today)
  expect ledger.lifted >= 10
  expect ledger.on_orchards == rain_on(today, [:orchard])
    and ledger.on_hay == rain_on(today, [:hay])
  expect ledger.elsewhere == rain_on(today, [:meadow, :crag, :village, :marsh, :lake])
}
