import test_tabs { BrowserTab, TestColor, becomes_true, css, open_blank_tab, role, wait }
import ./player {
  enlarge, fall_after_one_storm, fly, hold, is_violet, is_waiting_for, open_on_the_nest,
  report_within, screens, strength, watch_the_recording,
}
import ./rules/eyrie { Goal }
import ./rules/helpers { flown }
import ./rules/levels { Level }
import ./rules/recordings

with test_tabs

test "the report counts the rain of a storm that outlived her flight" {
  set_time_limit(120s)
  tab = fall_after_one_storm()
  expect tab.texts(css(".total")) == ["20 of 54 loads harvested"]
  expect tab.texts(css("tbody td")) == [
    "Pippin Vale", "10", "10 of 24", "Plum Hollow", "0", "0 of 20", "Home Mead", "0", "10 of 10",
  ]
  expect tab.texts(css(".key li"))[..3] == [
    "4 beats lifted 10 units of water.",
    "1 beat lifted only her.",
    "10 fell on orchards, 0 on hay and 0 elsewhere.",
  ]
  expect tab.count(css(".earned")) == 0 and tab.is_visible("44 loads or more")
}

// She makes these beats, and is then left to come down.
fn down_after(presses: [Int]) -> BrowserTab {
  tab = open_on_the_nest()
  fly(tab, 0, 165, presses: presses)
  expect becomes_true(20s, () => tab.is_visible("She's down."))
  tab
}

test "a cloud that's too small to rain stays in the sky, and the evening says nothing of storms" {
  set_time_limit(120s)
  tab = down_after([0, 105, 120, 135])
  expect tab.texts(css(".prompt")) == ["She's down."]
  expect report_within(10s, tab) == "Down on circuit 1"
  expect tab.texts(css(".total")) == ["10 of 54 loads harvested"]
  expect tab.is_visible("3 beats lifted 8 units of water.")
  expect tab.is_visible(
    "0 fell on orchards, 0 on hay and 0 elsewhere. Another 8 stayed in the sky."
  )
}

// Its rain is all due on Pippin Vale, so it has gone when nothing more is due.
test "with one more beat it's a storm, and the evening says so until that has gone" {
  set_time_limit(120s)
  tab = down_after([0, 105, 120, 135, 150])
  expect tab.texts(css(".due")) == ["10 due"]
  while tab.count(css(".due")) > 0 {
    expect tab.texts(css(".prompt")) == ["She's down. The last storms rain themselves out."]
    wait(100ms)
  }

  expect tab.texts(css(".prompt")) == ["She's down."]
}

// The map is 864 by 800 pixels here, and the ring's radius is 192.3. The nest, at place 3,000, is
// at the bottom, and she flies counterclockwise at a degree for each 200.
fn on_map(tab: BrowserTab, place: Int, radius: F64) -> TestColor {
  angle = (F64(place - 3000) / 200.0).to_radians()
  (x, y) = (432.0 + 192.3 * radius * angle.sin(), 400.0 + 192.3 * radius * angle.cos())
  tab.color_at(role(:img, "The harvest map"), x, y)
}

fn is_blue_on_map(tab: BrowserTab, place: Int, radius: F64) -> Bool {
  pixel = on_map(tab, place, radius)
  pixel.r < 60 and pixel.b > 190
}

test "the map marks each beat on its own circuit's track, and the rain on the strips that got it" {
  set_time_limit(120s)
  tab = fall_after_one_storm()
  enlarge(tab)
  for place in [13800, 15300, 16800, 18300] {
    expect is_blue_on_map(tab, place, 1.53) and not is_blue_on_map(tab, place, 1.63)
  }

  expect not is_blue_on_map(tab, 12300, 1.53) and not is_blue_on_map(tab, 19800, 1.53)

  // Strips 21 to 24 get 3, 3, 3 and 1 units, so each has a drop in the middle of its stack.
  wet = [20, 21, 22, 23, 24, 25].filter(strip => is_blue_on_map(tab, strip * 1000 + 500, 1.0))
  expect wet == [21, 22, 23, 24]
}

test "a late press of Space doesn't leave the report, and flying again starts a fresh day" {
  set_time_limit(120s)
  tab = fall_after_one_storm()
  tab.press("space")
  expect tab.is_visible("Down on circuit 1")
  tab.click("Fly again")
  wait(2s)
  expect tab.is_visible("Press Space or tap to take off") and tab.count(css(".due")) == 0
  expect tab.texts(css(".fields .state")) == ["0 of 24", "0 of 20", "Keep dry"]
  expect strength(tab) == 10 and tab.count(css(".plumes .lit")) == 3
}

test "R in a recording hands her back to the player, on the nest at dawn" {
  set_time_limit(120s)
  tab = open_on_the_nest()
  watch_the_recording(tab)
  wait(1s)
  expect tab.texts(css(".prompt")) == ["This is a recording of a perfect flight."]
  expect tab.is_visible("Fly it yourself")
  tab.press("r")
  wait(1s)
  expect is_waiting_for(tab, 1) and not tab.is_visible("Fly it yourself")
}

// The recording is the same flight that the rules' tests show to be perfect.
test "a perfect flight can be watched to its harvest, and pressing keys doesn't disturb it" {
  set_time_limit(300s)
  tab = fall_after_one_storm()
  tab.click("Watch a perfect flight")
  tab.key_down("space")
  for circuit in 1..=4 {
    wait(if circuit == 1 { 23s } else { 24s })
    expect tab.texts(css(".circuit")) == ["Circuit {circuit} of 4"]
  }

  expect report_within(15s, tab) == "Home by dusk"
  expect tab.texts(css(".total")) == ["54 of 54 loads harvested"] and tab.count(css(".earned")) == 3
  tab.key_up("space")

  enlarge(tab)
  beats = flown(Level.pippin.island(), it => recordings.wants_beat(:pippin, it)).beats
  for beat in beats {
    track = 1.53 + 0.1 * F64(beat.tick / 720)
    expect is_blue_on_map(tab, beat.place, track) == (beat.water > 0)
  }

  tab.click("Next island")
  expect tab.texts(css("h1")) == ["Haymaker's Rest"]

  // Only the player's own flight was saved, and not the recording's.
  tab.reload()
  expect tab.texts(css("nav small")) == ["20 loads"] and tab.count(css("nav .earned")) == 0
}

// On Haymaker's Rest she makes five beats along the second lake, for 4 + 4 + 2 + 2 + 2. The storm
// drops two units on the lake's last strip, and the other twelve on Great Mead.
test "rain on the hay is foretold, and spoils no more stacks than there are" {
  set_time_limit(120s)
  tab = open_on_the_nest(island: "Haymaker's Rest")
  tab.press("space")
  wait(6s)
  hold(tab, 1300ms)
  wait(2700ms)
  hold(tab, 2300ms)
  expect tab.texts(css(".fields li:nth-child(3) span")) == ["Keep dry", "12 due"]
  tab.set_frame_rate(4)
  expect becomes_true(30s, () => tab.is_visible("10 spoiled"))
  expect report_within(10s, tab) == "Down on circuit 1"
  expect tab.texts(css("tbody tr:nth-child(3) td")) == ["Great Mead", "12", "0 of 10"]
  expect tab.texts(css(".total")) == ["10 of 64 loads harvested"]
  expect tab.is_visible("0 fell on orchards, 12 on hay and 2 elsewhere.")
}

fn is_approach_on_map(tab: BrowserTab, place: Int) -> Bool {
  pixel = on_map(tab, place, 1.795)
  (pixel.r, pixel.g, pixel.b) == (207, 163, 255)
}

// The outline is dashed, so this looks along a fifth of a strip each way.
fn is_outlined_on_map(tab: BrowserTab, place: Int) -> Bool {
  [-200, -100, 0, 100, 200].any(step => is_violet(on_map(tab, place + step, 1.905)))
}

// Both are clouds of 8, which reach 1,840 each way. They drift on while the last storm rains.
test "the eyrie's map shows the approach, and the strong updrafts where they were at dusk" {
  set_time_limit(600s)
  tab = open_on_the_nest(goal: :eyrie)
  watch_the_recording(tab)
  wait(96s)
  expect report_within(15s, tab) == "Home by dusk"
  expect tab.is_visible("2 strong updrafts at dusk.")
  enlarge(tab)
  expect [68700, 69200, 2800, 3300].filter(place => is_approach_on_map(tab, place)) == [69200, 2800]
  for middle in [1727, 51014] {
    expect [-2300, -1500, 1500, 2300].filter(step => is_outlined_on_map(tab, middle + step))
      == [-1500, 1500]
  }
}

// Her fourth beat is the first in thin air, and she makes it over the meadow.
test "the report doesn't say that a feeble beat lifted her, and the nest's map has no approach" {
  set_time_limit(120s)
  (goal, dry_beats) = each(
    (Goal.nest, "4 beats lifted only her."),
    (Goal.eyrie, "3 beats lifted only her. Another 1 lifted nothing, in thin air."),
  )
  tab = open_on_the_nest(goal: goal)
  hold(tab, 1800ms)
  tab.set_frame_rate(4)
  expect report_within(40s, tab) == "Down on circuit 1"
  expect tab.texts(css(".key li"))[1] == dry_beats
  enlarge(tab)
  expect is_approach_on_map(tab, 71000) == (goal == :eyrie)
}

// The sizes of screen on which the heading or a button is cut off, or is under the buttons' bar.
fn crowded_screens(tab: BrowserTab) -> List<(Int, Int)> {
  screens.filter(((width, height)) => {
    tab.resize(width, height)
    (report, bar) = (tab.bounding_box(css(".report")), tab.bounding_box(css(".report footer")))
    is_cut_off = tab.bounding_boxes(css(".report :is(hgroup > *, footer button)")).any(box => {
      box.x < report.x
        or box.y < report.y
        or box.x + box.width > F64(width)
        or box.y + box.height > F64(height)
    })

    is_cut_off
      or tab.bounding_box(css(".report hgroup")).overlaps(bar)
      or tab.overflows_horizontally(css(".report footer, .report footer button"))
  })
}

// Buttons are taller on a touch screen. Haymaker's Rest has the longest name, and Dry Teeth has no
// next island.
test "on any screen, the report's headline and loads are in sight along with its buttons" {
  set_time_limit(600s)
  (level, has_touch) =
    each((Level.haymaker, true), (Level.haymaker, false), (Level.dry_teeth, true))
  tab = open_blank_tab()
  if has_touch { tab.add_touch_screen() }
  tab.visit("/")
  tab.resize(640, 400)
  tab.set_frame_rate(4)
  tab.click("For the eyrie")
  tab.click(css("nav button", showing: level.title))
  watch_the_recording(tab)
  expect report_within(120s, tab) == "Home by dusk"
  expect tab.is_visible("Back a circuit") and crowded_screens(tab) == []

  tab.resize(640, 400)
  tab.click("Back a circuit")
  tab.press("space")
  _ = report_within(60s, tab)
  expect tab.is_visible("{level.title}, for the eyrie, partly as recorded")
  expect crowded_screens(tab) == []
}
