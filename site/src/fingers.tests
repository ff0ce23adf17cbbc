// Tapping a button, with and without another finger on the screen.
import test_tabs { BrowserTab, css, open_blank_tab, wait }
import ./player { strength }

with test_tabs

fn open_on_a_phone() -> BrowserTab {
  tab = open_blank_tab()
  tab.add_touch_screen()
  tab.visit("/")
  tab.resize(390, 800)
  tab.set_frame_rate(4)
  tab.tap("Fly Pippin Isle")
  wait(500ms)
  tab
}

fn touch_the_island(tab: BrowserTab) { tab.finger_down(css("canvas"), 195.0, 380.0) }

fn tap_with_a_second_finger(tab: BrowserTab, button: Str) {
  tab.finger_down(button, 15.0, 15.0, finger: 2)
  tab.finger_up(finger: 2)
}

fn is_muted(tab: BrowserTab) -> Bool { tab.attribute("Mute", "aria-pressed") == "true" }

test "Mute and Pause answer a second finger, while the first goes on beating" {
  set_time_limit(120s)
  tab = open_on_a_phone()
  touch_the_island(tab)
  wait(2s)
  tap_with_a_second_finger(tab, "Mute")
  expect is_muted(tab) and strength(tab) == 6
  wait(1s)
  expect strength(tab) == 4

  tap_with_a_second_finger(tab, "Pause")
  expect tab.is_visible("Paused")
  tab.finger_up()
  wait(1s)
  expect tab.is_visible("Paused")

  tab.tap("Fly on")
  tab.tap("Mute")
  wait(1s)
  expect not is_muted(tab)
}
