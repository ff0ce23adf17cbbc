import test_tabs { BrowserTab, css, wait }
import ./player { enlarge, hold, is_waiting_for, open_on_the_nest, open_title, strength }

with test_tabs

// Whether any of her scarlet is in a column of the canvas, between two heights.
fn is_bird_at(tab: BrowserTab, x: Int, top: Int, bottom: Int) -> Bool {
  for y in top..bottom by 8 {
    pixel = tab.color_at(css("canvas"), F64(x), F64(y))
    if pixel.r > 190 and pixel.g < 100 and pixel.b < 70 { return true }
  }

  false
}

test "she waits on the nest, climbs while Space is held, and sinks when it's let go" {
  set_time_limit(120s)
  tab = open_on_the_nest()
  enlarge(tab)
  expect is_bird_at(tab, 450, 380, 470) and not is_bird_at(tab, 480, 220, 320)
  tab.key_down("space")
  wait(3s)
  expect is_bird_at(tab, 480, 220, 320)
  tab.key_up("space")
  wait(5s)
  expect is_bird_at(tab, 480, 380, 480) and not is_bird_at(tab, 480, 220, 320)
}

// A new cloud hangs just behind her, where the sky is otherwise a shade of blue or lilac.
fn is_cloud_behind_her(tab: BrowserTab) -> Bool {
  pixel = tab.color_at(css("canvas"), 340.0, 128.0)
  pixel.r > 205 and pixel.b > 215
}

test "beating over the meadow draws no cloud, and beating over the lake does" {
  set_time_limit(120s)
  tab = open_on_the_nest()
  enlarge(tab)
  tab.key_down("space")
  wait(2500ms)
  expect not is_cloud_behind_her(tab)
  tab.key_up("space")
  wait(1500ms)
  tab.key_down("space")
  wait(1700ms)
  expect is_cloud_behind_her(tab)
}

test "a tap between two frames is one beat, and the mouse beats for as long as it's held" {
  tab = open_on_the_nest()
  tab.press("up")
  wait(600ms)
  expect strength(tab) == 9
  tab.point_at(css("canvas"), 300.0, 200.0)
  tab.pointer_down()
  wait(1400ms)
  tab.pointer_up()
  expect strength(tab) == 6
  wait(1500ms)
  expect strength(tab) == 8
}

test "the right mouse button doesn't set her going" {
  tab = open_on_the_nest()
  tab.right_click(css("canvas"))
  wait(1s)
  expect is_waiting_for(tab, 1)
}

test "a key's repeats aren't taken for taps, so she stops when it's let go" {
  tab = open_on_the_nest()
  tab.key_down("space")
  wait(300ms)
  tab.key_repeat("space")
  tab.key_up("space")
  wait(500ms)
  expect strength(tab) == 9
}

test "she beats until the last finger is lifted, and stops if the touch is interrupted" {
  tab = open_on_the_nest()
  tab.finger_down(css("canvas"), 250.0, 200.0)
  tab.finger_down(css("canvas"), 350.0, 200.0, finger: 2)
  tab.finger_up()
  wait(1800ms)
  expect strength(tab) == 6
  tab.cancel_touch()
  wait(1700ms)
  expect strength(tab) == 8
}

test "nothing moves while she's paused, and a key that was held then isn't stuck afterward" {
  tab = open_on_the_nest()
  tab.key_down("space")
  wait(1800ms)
  tab.press(each("p", "escape"))
  wait(2s)
  expect tab.is_visible("Paused") and strength(tab) == 6
  tab.click("Fly on")
  wait(1700ms)
  expect not tab.is_visible("Paused") and strength(tab) == 8
}

test "the key that paused her also lets her fly on" {
  tab = open_on_the_nest()
  key = each("p", "escape")
  tab.press(key)
  expect tab.is_visible("Paused")
  tab.press(key)
  expect not tab.is_visible("Paused")
}

test "holding Escape until it repeats leaves her paused" {
  tab = open_on_the_nest()
  hold(tab, 300ms)
  tab.key_down("escape")
  tab.key_repeat("escape")
  tab.key_up("escape")
  expect tab.is_visible("Paused")
}

test "a key that was down when she paused can't end the pause, however long it's held" {
  key = each("p", "escape", "enter", "space", "up")
  tab = open_on_the_nest()
  tab.focus("Pause")
  tab.key_down(key)
  if key is "space" | "up" { tab.click("Pause") }
  for _ in 0..3 {
    tab.key_repeat(key)
    expect tab.is_visible("Paused")
  }

  tab.key_up(key)
  expect tab.is_visible("Paused")

  // Pressed afresh, it does.
  tab.press(key)
  expect tab.is_visible("Paused") == (key == "up")
}

test "the browser's own shortcuts don't end a pause" {
  tab = open_on_the_nest()
  tab.press("p")
  tab.press(each("ctrl+p", "meta+p", "alt+p"))
  expect tab.is_visible("Paused")
}

test "leaving the tab pauses her" {
  tab = open_on_the_nest()
  hold(tab, 300ms)
  tab.hide()
  tab.show()
  expect tab.is_visible("Paused")
}

test "leaving the tab while she's waiting doesn't pause her" {
  tab = open_on_the_nest()
  tab.hide()
  tab.show()
  expect is_waiting_for(tab, 1) and not tab.is_visible("Paused")
}

test "after the Pause button has been used, Space beats and doesn't press it again" {
  tab = open_on_the_nest()
  tab.click("Pause")
  tab.click("Fly on")
  hold(tab, 800ms)
  expect not tab.is_visible("Paused") and strength(tab) == 8
}

test "R and Start over each put her back on the nest" {
  tab = open_on_the_nest()
  hold(tab, 800ms)
  expect not tab.is_visible("Press Space or tap to take off")
  if each(true, false) {
    tab.press("r")
  } else {
    tab.click("Pause")
    tab.click("Start over")
  }

  wait(500ms)
  expect tab.is_visible("Press Space or tap to take off") and strength(tab) == 10
}

test "clicking and typing at random doesn't break the page" {
  set_time_limit(120s)
  tab = open_title()
  tab.set_frame_rate(2)
  tab.run_random_steps(40)
  expect tab.count(css("canvas")) == 1
}
