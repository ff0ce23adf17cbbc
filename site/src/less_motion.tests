// A flight for someone who has asked for less motion. The title's tests cover the title.
import test_tabs { BrowserTab, css, wait }
import ./player { fall_after_one_storm, open_on_the_nest, raise_a_storm, report_within }

with test_tabs

// She's paused 29 seconds into Pippin Isle's recording, with a storm raining just ahead. Rain and
// arrows brighten a few of the points beneath it, and only lightning brightens most at once.
fn is_lightning_drawn(tab: BrowserTab) -> Bool {
  tab.set_frame_rate(10)
  var rows = List<List<Int>>()
  for _ in 0..36 {
    wait(100ms)
    rows.push(List.filled_by(12, at => tab.color_at(css("canvas"), 295.0 + 9.0 * F64(at), 135.0).r))
  }

  tab.set_frame_rate(4)
  darkest = List.filled_by(12, at => rows.map(row => row[at]).min() else 0)
  rows.any(row => List.filled_by(12, at => row[at] - darkest[at]).count(gain => gain > 4) >= 8)
}

test "with less motion asked for, a flight has no lightning, but it's flown and it rains as ever" {
  set_time_limit(600s)
  tab = fall_after_one_storm()
  tab.set_reduced_motion(true)
  tab.click("Watch a perfect flight")
  wait(29s)
  expect tab.texts(css(".fields li:nth-child(1) span")) == ["7 of 24", "9 due"]
  tab.press("p")
  wait(2s)
  expect not is_lightning_drawn(tab)
  tab.set_reduced_motion(false)
  expect is_lightning_drawn(tab)
  tab.set_reduced_motion(true)
  tab.click("Fly on")
  wait(66s)
  expect report_within(15s, tab) == "Home by dusk"
  expect tab.texts(css(".total")) == ["54 of 54 loads harvested"]
}

test "the same presses give the same weather and score on another screen, and with less motion" {
  set_time_limit(120s)
  (width, height, is_reduced) = each((320, 568, false), (320, 568, true), (844, 340, true))
  tab = open_on_the_nest()
  tab.resize(width, height)
  tab.set_reduced_motion(is_reduced)
  raise_a_storm(tab)
  tab.set_frame_rate(4)
  expect report_within(30s, tab) == "Down on circuit 1"
  expect tab.texts(css(".total")) == ["20 of 54 loads harvested"]
  expect tab.is_visible("10 fell on orchards, 0 on hay and 0 elsewhere.")
}
