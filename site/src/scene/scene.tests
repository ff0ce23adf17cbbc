import ../rules/levels { Level }
import ../rules/recordings
import ../rules/ring

// How far the shaft of rain that's drawn for each storm is from where its drops land.
fn misses(scene: Scene) -> List<Int> {
  scene.billows.filter(each => not each.is_gone and each.cloud.stage() == :raining).map(each => {
    ring.offset(each.cloud.place, ring.wrap(each.place.to_int_clamped())).abs()
  })
}

// After a fall, the day is hurried through at 27 times its speed, which is 27 ticks in this frame.
test "in a hurried evening, a gale's rain is drawn within half a strip of where it lands" {
  var today = Flight(Level.long_carry.island())
  var scene = Scene(today, :wide, 1280.0, 800.0)
  while today.ticks < 200 { today.advance(recordings.wants_beat(:long_carry, today)) }
  while misses(scene).is_empty() {
    for _ in 0..27 { today.advance(false) }
    scene.follow(today, 0.0, 1.0 / 30.0)
  }

  expect misses(scene)[0] < 500
}
