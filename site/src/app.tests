import test_tabs { BrowserTab, css, wait }
import ./player { open_on_the_nest }

with test_tabs

// Whether any of her scarlet is in a column of the canvas, between two heights.
fn is_bird_at(tab: BrowserTab, x: Int, top: Int, bottom: Int) -> Bool {
  for y in top..bottom by 8 {
    pixel = tab.color_at(css("canvas"), F64(x), F64(y))
    if pixel.r > 190 and pixel.g < 100 and pixel.b < 70 { return true }
  }

  false
}

test "she waits on the nest, climbs while Space is held, and sinks when it's let go" {
  tab = open_on_the_nest()
  wait(2s)
  expect is_bird_at(tab, 450, 380, 470) and not is_bird_at(tab, 480, 220, 320)
  tab.key_down("space")
  wait(3s)
  expect is_bird_at(tab, 480, 220, 320)
  tab.key_up("space")
  wait(5s)
  expect is_bird_at(tab, 480, 380, 480) and not is_bird_at(tab, 480, 220, 320)
}

// A new cloud hangs just behind her, where the sky is otherwise a shade of blue or lilac.
fn is_cloud_behind_her(tab: BrowserTab) -> Bool {
  pixel = tab.color_at(css("canvas"), 340.0, 128.0)
  pixel.r > 205 and pixel.b > 215
}

test "beating over the meadow draws no cloud, and beating over the lake does" {
  tab = open_on_the_nest()
  tab.key_down("space")
  wait(2500ms)
  expect not is_cloud_behind_her(tab)
  tab.key_up("space")
  wait(1500ms)
  tab.key_down("space")
  wait(1700ms)
  expect is_cloud_behind_her(tab)
}
