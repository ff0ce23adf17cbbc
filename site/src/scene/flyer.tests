import ../rules/helpers { flown }
import ../rules/levels { Level }
import ../rules/recordings

// The height and the radius at which she's drawn standing, after the shortest evening.
fn perch(today: Flight) -> (F64, F64) {
  var flyer = Flyer(today)
  expect not flyer.has_landed(today)
  flyer.follow(today, 0.0, 2.5)
  expect flyer.has_landed(today)
  spot = flyer.spot(today)
  ((spot.z / space.height_scale).round(), spot.radius().round_to(2))
}

test "she settles on the eyrie if she's home, and down on the nest if she's short" {
  island = Level.pippin.island()
  expect perch(flown(island, it => recordings.wants_beat(:pippin, it), goal: :eyrie))
    == (7600.0, 0.9)
  expect perch(flown(island, _ => true, goal: :eyrie)) == (3400.0, 1.0)
  expect perch(flown(island, _ => true)) == (3400.0, 1.0)
}

// How far her wings sweep in one beat from this height, under a cloud of this much water.
fn sweep(height: bird.Height, water: Int) -> F64 {
  var today = flight.over_the_lake(bird.level_at(height), water), arms = List<F64>()
  var flyer = Flyer(today)
  for tick in 0..bird.beat_ticks {
    today.advance(tick == 0)
    flyer.follow(today, 0.0, 1.0 / 30.0)
    arms.push(flyer.pose(today, 0.0).arm)
  }

  arms.sort_by(arm => arm)
  arms[arms.size - 1] - arms[0]
}

test "a beat that gives no lift is feeble, and one that throws her into thin air is not" {
  expect sweep(7000, 6) < 0.6
  expect sweep(7000, 8) > 2.0 and sweep(5900, 0) > 2.0
}
