import test_tabs { BrowserTab, TestColor, css, wait }
import ./player { fall_to_the_report, hold, open_on_the_nest, open_title, strength }

with test_tabs

test "Space on the title screen goes to the first island, and doesn't take off" {
  tab = open_title()
  tab.press("space")
  wait(1s)
  expect tab.texts(css("h1")) == ["Pippin Isle"]
  expect tab.is_visible("Press Space or tap to take off") and strength(tab) == 10
}

test "an island's button opens that island, and Islands leads back" {
  tab = open_on_the_nest(island: "Contrary Isle")
  expect tab.texts(css("hgroup > *"))
    == ["Contrary Isle", "For the nest", "Circuit 1 of 4", "Breeze against her"]
  expect tab.texts(css(".fields .state")) == ["Keep dry", "0 of 28", "Keep dry", "0 of 24"]
  tab.click("Pause")
  tab.click("Islands")
  expect tab.is_visible("Fly Contrary Isle") and not tab.is_visible("Paused")
}

test "the rules can be read before flying" {
  tab = open_title()
  tab.click("How to fly")
  expect tab.is_visible("A cloud of 10 becomes a storm.")
  expect tab.has_text(css(".rules"), "Under a cloud, the water goes to that cloud.")
  expect tab.is_visible("The eyrie is up in thin air.")
  expect tab.has_text(css(".rules"), "only the strong updraft of a cloud of 8 or more lifts her")
  tab.click("Got it")
  expect not tab.is_visible("A cloud of 10 becomes a storm.")
}

test "the title and the gauges fit a phone" {
  tab = open_title()
  tab.resize(360, 640)
  expect not tab.overflows_horizontally(css(".title"))
  tab.click(css("nav button", showing: "Dry Teeth"))
  expect tab.count(css(".fields li")) == 5 and not tab.overflows_horizontally(css(".hud"))
}

test "on the smallest screens, every button of the title can be reached" {
  (width, height) = each((320, 568), (568, 300))
  tab = open_on_the_nest(island: "Haymaker's Rest", goal: :eyrie)
  tab.click("Pause")
  tab.click("Islands")
  tab.resize(width, height)
  for box in tab.bounding_boxes(css(".title button")) {
    expect box.x >= 0.0 and box.x + box.width <= F64(width) and box.y + box.height <= F64(height)
  }
}

test "each island shows its own saved score, and one that makes no sense is ignored" {
  tab = open_title()
  tab.store(:local, "scores", `{"best":{"contrary":{"stars":2,"loads":61}}}`)
  wait(100ms)
  expect tab.texts(css("nav button:nth-child(3) small")) == ["61 loads"]
  expect tab.count(css("nav button:nth-child(3) .earned")) == 2 and tab.count(css(".earned")) == 2
  tab.store(:local, "scores", `{"best":{"contrary":{"stars":9,"loads":61}}}`)
  tab.reload()
  expect tab.is_visible("Fly Pippin Isle") and tab.count(css(".earned")) == 0
}

test "the flight behind the title can play to its end, and earns the player nothing" {
  set_time_limit(120s)
  tab = open_title()
  tab.set_frame_rate(4)
  wait(80s)
  expect tab.is_visible("Fly Pippin Isle") and tab.stored(:local, "scores") is none
}

// The canvas's colors on a grid, 24 points each way.
fn picture(tab: BrowserTab) -> List<TestColor> {
  box = tab.bounding_box(css("canvas"))
  List.filled_by(24 * 24, at => {
    tab.color_at(css("canvas"), box.width * F64(at % 24) / 24.0, box.height * F64(at / 24) / 24.0)
  })
}

// How many of those points change in this time.
fn changes_in(time: Duration, tab: BrowserTab) -> Int {
  before = picture(tab)
  wait(time)
  var changes = 0
  for at, color in picture(tab) {
    if color != before[at] { changes += 1 }
  }

  changes
}

test "with less motion asked for the title is still, and it moves again when that's turned off" {
  set_time_limit(120s)
  tab = open_title()
  tab.resize(1280, 800)
  tab.set_reduced_motion(true)
  wait(3s)
  expect changes_in(1s, tab) == 0 and changes_in(700ms, tab) == 0
  tab.set_reduced_motion(false)
  expect changes_in(1s, tab) > 0
}

type Arrival = loading | from_flight | from_map | asking_midway | resizing

test "however the title is reached with less motion asked for, it's still from its first frame" {
  set_time_limit(120s)
  arrival = each(Arrival.all)
  tab = open_title()
  tab.set_frame_rate(4)
  tab.set_reduced_motion(arrival != :asking_midway)
  match arrival {
    :loading => tab.reload()
    :resizing => tab.resize(390, 800)
    :from_flight | :asking_midway => {
      tab.click(css("nav button", showing: "The Long Carry"))
      hold(tab, 3s)
      tab.click("Pause")
      tab.click("Islands")
    }
    :from_map => {
      tab.click(css("nav button", showing: "Dry Teeth"))
      fall_to_the_report(tab)
      wait(2s)
      tab.click("Islands")
    }
  }

  if arrival == :asking_midway {
    expect changes_in(500ms, tab) > 0
    tab.set_reduced_motion(true)
  }

  wait(250ms)
  expect changes_in(250ms, tab) == 0 and changes_in(2s, tab) == 0
}
