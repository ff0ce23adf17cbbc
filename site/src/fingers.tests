// Tapping a button, with and without another finger on the screen.
import test_tabs { BrowserTab, css, open_blank_tab, wait }
import ./player { is_waiting_for, report_within, strength }

with test_tabs

fn open_on_a_phone() -> BrowserTab {
  tab = open_blank_tab()
  tab.add_touch_screen()
  tab.visit("/")
  tab.resize(390, 800)
  tab.set_frame_rate(4)
  tab.tap("Fly Pippin Isle")
  wait(500ms)
  tab
}

fn touch_the_island(tab: BrowserTab) { tab.finger_down(css("canvas"), 195.0, 380.0) }

fn tap_with_a_second_finger(tab: BrowserTab, button: Str) {
  tab.finger_down(button, 15.0, 15.0, finger: 2)
  tab.finger_up(finger: 2)
}

fn is_muted(tab: BrowserTab) -> Bool { tab.attribute("Mute", "aria-pressed") == "true" }

test "Mute and Pause answer a second finger, while the first goes on beating" {
  set_time_limit(120s)
  tab = open_on_a_phone()
  touch_the_island(tab)
  wait(2s)
  tap_with_a_second_finger(tab, "Mute")
  expect is_muted(tab) and strength(tab) == 6
  wait(1s)
  expect strength(tab) == 4

  tap_with_a_second_finger(tab, "Pause")
  expect tab.is_visible("Paused")
  tab.finger_up()
  wait(1s)
  expect tab.is_visible("Paused")

  tab.tap("Fly on")
  tab.tap("Mute")
  wait(1s)
  expect not is_muted(tab)
}

// The orders in which a finger that taps a button, and another on the island, can come and go.
type Move = press | lift | other_lands | other_slides | other_lifts

const orders: List<List<Move>> = [
  [:press, :lift],
  [:other_lands, :press, :lift, :other_lifts],
  [:other_lands, :press, :other_lifts, :lift],
  [:other_lands, :other_slides, :press, :lift, :other_lifts],
  [:press, :other_lands, :other_slides, :lift, :other_lifts],
  [:press, :other_lands, :lift, :other_lifts],
  [:press, :other_lands, :other_lifts, :lift],
]

fn tap_in_order(tab: BrowserTab, button: Str, moves: [Move]) {
  for move in moves {
    match move {
      :press => tab.finger_down(button, 15.0, 15.0, finger: 2)
      :lift => tab.finger_up(finger: 2)
      :other_lands => touch_the_island(tab)
      :other_slides => tab.finger_move(css("canvas"), 195.0, 460.0)
      :other_lifts => tab.finger_up()
    }
  }

  wait(500ms)
}

test "each of the flight's buttons answers a tap just once, whatever another finger does" {
  set_time_limit(300s)
  moves = each(orders)
  tab = open_on_a_phone()
  tab.press("space")
  for should_be_muted in [true, false] {
    tap_in_order(tab, "Mute", moves)
    expect is_muted(tab) == should_be_muted
  }

  tap_in_order(tab, "Pause", moves)
  expect tab.is_visible("Paused")
  tab.tap("Fly on")
  expect report_within(40s, tab) == "Down on circuit 1"
  tab.tap("Watch a perfect flight")
  tap_in_order(tab, "Fly it yourself", moves)
  expect is_waiting_for(tab, 1)
}

test "with a finger left on the island, every screen's buttons answer, and ask for no beat" {
  set_time_limit(120s)
  tab = open_on_a_phone()
  touch_the_island(tab)
  for button in ["Pause", "Fly on"] { tap_with_a_second_finger(tab, button) }
  expect report_within(40s, tab) == "Down on circuit 1"
  for button in ["Fly again", "Mute"] { tap_with_a_second_finger(tab, button) }
  wait(1s)
  expect is_waiting_for(tab, 1) and is_muted(tab)

  for button in ["Pause", "Islands", "How to fly"] { tap_with_a_second_finger(tab, button) }
  expect tab.is_visible("A cloud of 10 becomes a storm.")
}

test "a second finger that slides off a button, or onto one, or is interrupted, hasn't tapped it" {
  set_time_limit(120s)
  tab = open_on_a_phone()
  touch_the_island(tab)
  tab.finger_down("Mute", 15.0, 15.0, finger: 2)
  tab.finger_move("Pause", 15.0, 15.0, finger: 2)
  tab.finger_up(finger: 2)
  tab.finger_move("Pause", 15.0, 15.0)
  tab.finger_up()
  touch_the_island(tab)
  tab.finger_down("Mute", 15.0, 15.0, finger: 2)
  tab.cancel_touch()
  wait(500ms)
  expect not is_muted(tab) and not tab.is_visible("Paused")
}

test "a pinch that begins and ends on a button doesn't press it" {
  set_time_limit(120s)
  tab = open_on_a_phone()
  for button in ["Pause", "Islands"] { tab.tap(button) }
  tab.finger_down("Fly Pippin Isle", 40.0, 15.0)
  tab.finger_down(css(".title"), 195.0, 400.0, finger: 2)
  tab.finger_move(css(".title"), 195.0, 340.0, finger: 2)
  for finger in [1, 2] { tab.finger_up(finger: finger) }
  wait(500ms)
  expect tab.is_visible("Fly Pippin Isle")
}
