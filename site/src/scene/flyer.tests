import ../rules/helpers { flown }
import ../rules/levels { Level }
import ../rules/recordings

// The height and the radius at which she's drawn standing, after the shortest evening.
fn perch(today: Flight) -> (F64, F64) {
  var flyer = Flyer(today)
  expect not flyer.has_landed(today)
  flyer.follow(today, 0.0, 2.5)
  expect flyer.has_landed(today)
  spot = flyer.spot(today)
  ((spot.z / space.height_scale).round(), spot.radius().round_to(2))
}

test "she settles on the eyrie if she's home, and down on the nest if she's short" {
  island = Level.pippin.island()
  expect perch(flown(island, it => recordings.wants_beat(:pippin, it), goal: :eyrie))
    == (7600.0, 0.9)
  expect perch(flown(island, _ => true, goal: :eyrie)) == (3400.0, 1.0)
  expect perch(flown(island, _ => true)) == (3400.0, 1.0)
}
