import test_tabs { BrowserTab, TestColor, css }
import ../player { enlarge, open_on_the_nest }
import ./framing { Framing }

with test_tabs

// The camera in an enlarged window, once it has caught up with her at this place.
fn chasing(place: F64) -> Camera {
  Camera(Framing.chase.shot(1280.0, 800.0), space.angle_of(place + 3600.0), 1280.0, 800.0)
}

fn color_at(tab: BrowserTab, point: Point) -> TestColor {
  tab.color_at(css("canvas"), point.x, point.y)
}

fn is_cyan(pixel: TestColor) -> Bool { pixel.r < 160 and pixel.g > 225 and pixel.b > 240 }

test "thin air is marked at 6000, and only in a flight for the eyrie" {
  set_time_limit(120s)
  goal = each(eyrie.Goal.all)
  tab = open_on_the_nest(goal: goal)
  enlarge(tab)
  marked = [5800.0, 6000.0, 6200.0].filter(height => {
    is_cyan(color_at(tab, at(chasing(3000.0), 6500.0, height)))
  })

  expect marked == if goal == :eyrie { [6000.0] } else { [] }
}
