// Keys that are still down from before, and go on repeating.
import test_tabs { BrowserTab, becomes_true, css, wait }
import ./player {
  fall_to_the_report, is_waiting_for, keep_holding, open_on_the_nest, open_title, report_within,
  screens, shows_report, strength,
}

with test_tabs

fn hold_until_the_report(tab: BrowserTab, key: Str) {
  tab.set_frame_rate(4)
  for _ in 0..120 {
    if shows_report(tab) { return }
    keep_holding(tab, key, 1s)
  }

  panic("the report never came")
}

fn headline_y(tab: BrowserTab) -> F64 { tab.bounding_box(css(".report h1")).y }

// Whether the headline, the loads and the buttons are all within the report's part of the window.
fn is_result_in_sight(tab: BrowserTab) -> Bool {
  report = tab.bounding_box(css(".report"))
  tab.bounding_boxes(css(".report :is(h1, .total, footer button)")).all(box => {
    report.y <= box.y and box.y + box.height <= report.y + report.height
  })
}

test "Space that's held to the end leaves the result in sight, and a fresh press scrolls it" {
  set_time_limit(600s)
  tab = open_on_the_nest()
  tab.key_down("space")
  hold_until_the_report(tab, "space")
  expect tab.texts(css(".report :is(h1, .total)")) == ["Home by dusk", "10 of 54 loads harvested"]
  keep_holding(tab, "space", 2s)
  scrolled = screens.filter(((width, height)) => {
    tab.resize(width, height)
    keep_holding(tab, "space", 1s)
    not is_result_in_sight(tab)
  })

  expect scrolled == []

  tab.resize(640, 400)
  top = headline_y(tab)
  tab.key_up("space")
  tab.press("space")
  wait(500ms)
  expect headline_y(tab) < top
}

// Each of these scrolls a page, or moves its focus.
const scrolling_keys = ["space", "up", "down", "pageup", "pagedown", "home", "end", "tab"]

// She glides to the ground, and the key goes down as she lands.
fn fall_holding(tab: BrowserTab, key: Str) {
  tab.set_frame_rate(4)
  tab.tap(css("canvas"))
  expect becomes_true(30s, () => tab.is_visible("She's down."))
  tab.key_down(key)
  hold_until_the_report(tab, key)
}

test "no key that's still down from before moves the report, wherever it has been scrolled to" {
  set_time_limit(300s)
  key = each(scrolling_keys)
  tab = open_on_the_nest()
  fall_holding(tab, key)
  top = headline_y(tab)
  keep_holding(tab, key, 2s)
  expect headline_y(tab) == top and is_result_in_sight(tab)

  tab.scroll_by(css(".report"), 0.0, 40.0)
  keep_holding(tab, key, 2s)
  expect headline_y(tab) == top - 40.0 and tab.is_focused(css(".report h1"))
}

test "a finger scrolls the report, and so does a key pressed there, but only on that report" {
  set_time_limit(300s)
  tab = open_on_the_nest()
  fall_holding(tab, "down")
  top = headline_y(tab)
  tab.finger_down(css(".report"), 100.0, 150.0)
  tab.finger_move(css(".report"), 100.0, 110.0)
  tab.finger_up()
  dragged = headline_y(tab)
  expect dragged < top

  tab.key_up("down")
  tab.key_down("down")
  wait(500ms)
  pressed = headline_y(tab)
  keep_holding(tab, "down", 1s)
  expect headline_y(tab) < pressed < dragged

  tab.click("Fly again")
  tab.tap(css("canvas"))
  expect report_within(30s, tab) == "Down on circuit 1"
  keep_holding(tab, "down", 2s)
  expect headline_y(tab) == top
}

test "after B with Space still down she waits at dawn, and a fresh press flies the usual day" {
  set_time_limit(600s)
  tab = open_on_the_nest()
  tab.set_frame_rate(4)
  tab.key_down("space")
  keep_holding(tab, "space", 10s)
  tab.press("b")
  keep_holding(tab, "space", 3s)
  expect is_waiting_for(tab, 1)

  tab.key_up("space")
  tab.key_down("space")
  hold_until_the_report(tab, "space")
  expect tab.texts(css(".report :is(h1, .total)")) == ["Home by dusk", "10 of 54 loads harvested"]
  expect tab.texts(css(".key li"))[0] == "20 beats lifted 40 units of water."

  tab.click("Fly again")
  keep_holding(tab, "space", 3s)
  expect is_waiting_for(tab, 1)
}

// Where the player is, and the keys and buttons that lead from there to the nest at dawn.
const ways_to_the_nest: List<(Text, List<Text>)> = [
  ("title", ["Fly Pippin Isle"]),
  ("nest", ["Pause", "Fly on"]),
  ("flight", ["b"]),
  ("flight", ["r"]),
  ("flight", ["Pause", "Back a circuit"]),
  ("flight", ["Pause", "Start over"]),
  ("circuit 2", ["b", "b"]),
  ("report", ["b"]),
  ("report", ["r"]),
  ("report", ["Fly again"]),
  ("report", ["Back a circuit"]),
  ("report", ["Next island"]),
  ("report", ["Watch a perfect flight", "Fly it yourself"]),
]

test "however she comes to be on the nest at dawn, only a fresh press sets her going" {
  set_time_limit(300s)
  (start, steps) = each(ways_to_the_nest)
  tab = if start == "title" { open_title() } else { open_on_the_nest() }
  tab.set_frame_rate(4)
  if start == "report" { fall_to_the_report(tab) }
  for key in ["space", "up"] { tab.key_down(key) }
  match start {
    "nest" => tab.press("r")
    "flight" => wait(2s)
    "circuit 2" => wait(25s)
    else => {}
  }

  for step in steps {
    if step.size == 1 { tab.press(step) } else { tab.click(step) }
  }

  for key in ["space", "up"] { keep_holding(tab, key, 1s) }
  expect is_waiting_for(tab, 1)

  // Two seconds of holding are four beats.
  for key in ["space", "up"] { tab.key_up(key) }
  tab.key_down("up")
  keep_holding(tab, "up", 2s)
  expect strength(tab) == 6
}

test "in flight, a key that was held through a pause beats again at its next repeat" {
  tab = open_on_the_nest()
  tab.key_down("space")
  wait(2s)
  expect strength(tab) == 6
  tab.press("p")
  tab.click("Fly on")
  keep_holding(tab, "space", 1s)
  expect strength(tab) == 4
}
