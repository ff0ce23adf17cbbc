// Keys that are still down from before, and go on repeating.
import test_tabs { BrowserTab, css, wait }
import ./player { keep_holding, open_on_the_nest, sideways, upright }

with test_tabs

fn hold_until_the_report(tab: BrowserTab, key: Str) {
  tab.set_frame_rate(4)
  for _ in 0..120 {
    if tab.count(css(".report")) == 1 { return }
    keep_holding(tab, key, 1s)
  }

  panic("the report never came")
}

fn headline_y(tab: BrowserTab) -> F64 { tab.bounding_box(css(".report h1")).y }

// Whether the headline, the loads and the buttons are all within the report's part of the window.
fn is_result_in_sight(tab: BrowserTab) -> Bool {
  report = tab.bounding_box(css(".report"))
  tab.bounding_boxes(css(".report :is(h1, .total, footer button)")).all(box => {
    report.y <= box.y and box.y + box.height <= report.y + report.height
  })
}

test "Space that's held to the end leaves the result in sight, and a fresh press scrolls it" {
  set_time_limit(600s)
  tab = open_on_the_nest()
  tab.key_down("space")
  hold_until_the_report(tab, "space")
  expect tab.texts(css(".report :is(h1, .total)")) == ["Home by dusk", "10 of 54 loads harvested"]
  keep_holding(tab, "space", 2s)
  scrolled = (upright + sideways).filter(((width, height)) => {
    tab.resize(width, height)
    keep_holding(tab, "space", 1s)
    not is_result_in_sight(tab)
  })

  expect scrolled == []

  tab.resize(640, 400)
  top = headline_y(tab)
  tab.key_up("space")
  tab.press("space")
  wait(500ms)
  expect headline_y(tab) < top
}
