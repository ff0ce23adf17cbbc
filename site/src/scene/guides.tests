import test_tabs { BrowserTab, TestColor, css, wait }
import ../player { enlarge, is_violet, open_on_the_nest, report_within, watch_the_recording }
import ./framing { Framing }

with test_tabs

// The camera in an enlarged window, once it has caught up with her at this place.
fn chasing(place: F64) -> Camera {
  Camera(Framing.chase.shot(1280.0, 800.0), space.angle_of(place + 3600.0), 1280.0, 800.0)
}

fn color_at(tab: BrowserTab, point: Point) -> TestColor {
  tab.color_at(css("canvas"), point.x, point.y)
}

fn is_cyan(pixel: TestColor) -> Bool { pixel.r < 160 and pixel.g > 225 and pixel.b > 240 }

test "thin air is marked at 6000, and only in a flight for the eyrie" {
  set_time_limit(120s)
  goal = each(eyrie.Goal.all)
  tab = open_on_the_nest(goal: goal)
  enlarge(tab)
  marked = [5800.0, 6000.0, 6200.0].filter(height => {
    is_cyan(color_at(tab, at(chasing(3000.0), 6500.0, height)))
  })

  expect marked == if goal == :eyrie { [6000.0] } else { [] }
}

test "the approach is marked along the six strips before the nest, and only for the eyrie" {
  set_time_limit(120s)
  goal = each(eyrie.Goal.all)
  tab = open_on_the_nest(goal: goal)
  enlarge(tab)
  marked = [68700.0, 69200.0, 2950.0, 3300.0].filter(place => {
    is_violet(color_at(tab, at(chasing(3000.0), place, 7600.0)))
  })

  expect marked == if goal == :eyrie { [69200.0, 2950.0] } else { [] }
}

// The places at which a dash is found, just under the clouds' base.
fn outlined_places(tab: BrowserTab, camera: Camera) -> List<Int> {
  List.filled_by(60, step => 100 * step - 1000).filter(place => {
    base = at(camera, F64(place), base_height)
    [9.0, 12.0, 15.0].any(down => is_violet(color_at(tab, Point { ..base, y: base.y + down })))
  })
}

// She's paused in tick 675, at 70,500. The cloud itself is still far behind her.
test "in Pippin Isle's recording, her way home is outlined around 1,727 three circuits early" {
  set_time_limit(300s)
  tab = open_on_the_nest(goal: :eyrie)
  watch_the_recording(tab)
  wait(22500ms)
  tab.press("p")
  enlarge(tab)
  camera = chasing(70500.0)
  places = outlined_places(tab, camera)
  expect places.first() is some(first)
    and places.last() is some(last)
    and last - first > 2500
    and ((first + last) / 2 - 1727).abs() < 300
  expect not is_violet(color_at(tab, at(camera, 1727.0, base_height + 500.0)))
}

// Whether any of her scarlet is at this height over the nest.
fn is_she_at(tab: BrowserTab, height: F64) -> Bool {
  [-200.0, 0.0, 200.0].any(up => {
    pixel = color_at(tab, at(chasing(3000.0), 3000.0, height + up))
    pixel.r > 190 and pixel.g < 100 and pixel.b < 90
  })
}

// From the nest the ring curves away, so this looks straight across the screen. It gives how many
// pixels to the right of the place each dash is.
fn dashes_across(tab: BrowserTab, place: F64) -> List<Int> {
  base = at(chasing(3000.0), place, base_height)
  List.filled_by(61, step => 4 * step - 120).filter(right => {
    [0.0, 6.0, 12.0].any(down => is_violet(color_at(tab, base + Point { x: F64(right), y: down })))
  })
}

test "going back takes her off the eyrie, and keeps her way home outlined until dawn" {
  set_time_limit(600s)
  tab = open_on_the_nest(goal: :eyrie)
  watch_the_recording(tab)
  wait(96s)
  expect report_within(15s, tab) == "Home by dusk"
  tab.press("b")
  enlarge(tab)
  expect is_she_at(tab, 4248.0) and not is_she_at(tab, 7600.0)
  for _ in 0..2 { tab.press("b") }
  wait(100ms)
  across = dashes_across(tab, 1727.0)
  expect across.first() is some(left) and across.last() is some(right) and (left + right).abs() < 15
  expect across.size > 15

  tab.press("b")
  wait(100ms)
  expect dashes_across(tab, 1727.0) == []
}
