import ../rules/helpers { sample_island }
import ../rules/island { Wind }
import ../rules/levels { Level }
import ../rules/logbook { Logbook }
import ../rules/recordings
import ../rules/ring
import ./props

// How far the shaft of rain that's drawn for each storm is from where its drops land.
fn misses(scene: Scene) -> List<Int> {
  scene.billows.filter(each => not each.is_gone and each.cloud.stage() == :raining).map(each => {
    ring.offset(each.cloud.place, ring.wrap(each.place.to_int_clamped())).abs()
  })
}

// After a fall, the day is hurried through at 27 times its speed, which is 27 ticks in this frame.
test "in a hurried evening, a gale's rain is drawn within half a strip of where it lands" {
  var today = Flight(Level.long_carry.island())
  var scene = Scene(today, :wide, 1280.0, 800.0)
  while today.ticks < 200 { today.advance(recordings.wants_beat(:long_carry, today)) }
  while misses(scene).is_empty() {
    for _ in 0..27 { today.advance(false) }
    scene.follow(today, 0.0, 1.0 / 30.0)
  }

  expect misses(scene)[0] < 500
}

type FrameRate = Int where 4 <= it <= 144
type Haste = Int where 1 <= it <= 30

test "in any wind, and at any pace, rain is drawn within half a strip of where it lands" (
  wind: Wind,
  frame_rate: FrameRate,
  haste: Haste,
) {
  var today = Flight(sample_island(wind: wind)), tick_share = 0.0, rainy_frames = 0
  var scene = Scene(today, :wide, 1280.0, 800.0)
  while today.ticks < 180 { today.advance(today.ticks >= 80) }
  while today.weather.has_storm() {
    tick_share += F64(haste * flight.ticks_per_second) / F64(frame_rate)
    while tick_share >= 1.0 {
      tick_share -= 1.0
      today.advance(false)
    }

    scene.follow(today, tick_share, 1.0 / F64(frame_rate))
    expect misses(scene).all(miss => miss < 500)
    rainy_frames += misses(scene).size
  }

  expect rainy_frames > 0
}

test "as she feeds her first cloud on an upright phone, its count waits at the left edge" {
  var today = Flight(Level.pippin.island())
  var scene = Scene(today, :chase, 390.0, 800.0), pinned = List<(Int, Bool)?>()
  while today.ticks < 187 {
    today.advance(today.ticks == 0 or today.ticks == 45 or today.ticks >= 93)
    scene.follow(today, 0.0, 1.0 / 30.0)
    scene.aim(today, :chase, 390.0, 800.0, 1.0 / 30.0)
    scene.pin_count(today.fed_cloud(), [])
    if today.ticks is 95 | 96 | 150 | 171 | 186 | 187 {
      pinned.push(scene.pin.map(pin => (pin.billow.cloud.water, 18.0 < pin.center.x < 20.0)))
    }
  }

  expect pinned == [none, (2, false), (8, true), (10, true), (10, true), none]
}

test "from the first frame after going back, she, the clouds and the trees are those of that moment" {
  var log = Logbook(Level.pippin.island(), :eyrie)
  var scene = Scene(log.today, :chase, 1280.0, 800.0)
  while log.today.ticks < 1300 {
    log.advance(recordings.wants_beat(:pippin, log.today))
    scene.follow(log.today, 0.0, 1.0 / 30.0)
  }

  log.go_back()
  expect scene.billows.any(each => not log.today.weather.clouds.any(it => it.id == each.cloud.id))
  scene.start_over(log.today)
  scene.settle_clouds(log.today)
  scene.follow(log.today, 0.0, 1.0 / 60.0)
  expect scene.flyer.place == 3000.0
  expect scene.billows.map(each => (each.cloud, each.place, each.radius))
    == log.today.weather.clouds.map(each => (each, F64(each.place), F64(each.radius())))

  gathered = Harvest(log.today.island, log.today.weather)
  trees = props.all_of(log.today.island, :eyrie, []).filter(prop => prop.kind is :crop(0, _))
  expect trees.count(tree => tree.is_thriving(gathered)) == 1
}
