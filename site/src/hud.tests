import test_tabs { BoundingBox, BrowserTab, becomes_true, css, wait }
import ./player {
  fly, hold, open_on_the_nest, open_title, raise_a_storm, screens, strength, take_off_gliding,
  watch_the_recording, way_home,
}
import ./rules/bird
import ./rules/eyrie { Goal }
import ./rules/levels { Level }
import ./scene/camera { Camera }
import ./scene/framing { Framing }
import ./scene/space

with test_tabs

test "on the nest, the gauges show the island as it is at dawn" {
  tab = open_on_the_nest()
  expect tab.texts(css("hgroup > *"))
    == ["Pippin Isle", "For the nest", "Circuit 1 of 4", "Breeze behind her"]
  expect tab.texts(css(".fields strong")) == ["Pippin Vale", "Plum Hollow", "Home Mead"]
  expect tab.texts(css(".fields .state")) == ["0 of 24", "0 of 20", "Keep dry"]
  expect strength(tab) == 10 and tab.count(css(".plumes .lit")) == 3
  expect tab.is_visible("Press Space or tap to take off")
}

test "each beat costs a mark of strength, and gliding gives them back" {
  tab = open_on_the_nest()
  hold(tab, 1800ms)
  expect strength(tab) == 6 and tab.name_of(css(".strength")) == "Strength for 6 beats"
  wait(1700ms)
  expect strength(tab) == 8
}

test "a storm's rain is due as soon as it's raised, and only on the orchard downwind" {
  tab = open_on_the_nest()
  raise_a_storm(tab)
  expect tab.texts(css(".fields li:nth-child(1) .due")) == ["10 due"]
  expect tab.count(css(".due")) == 1
  expect tab.texts(css(".fields .state")) == ["0 of 24", "0 of 20", "Keep dry"]
  expect tab.is_visible("A storm is brewing. The drops show where it will rain.")
}

// The tests of saved scores follow the hints for the rest of the day.
test "a first flight begins as README.md says" {
  tab = open_title()
  tab.click("Fly Pippin Isle")
  tab.press("space")
  wait(3100ms)
  expect tab.has_text(css(".prompt"), "Beat now!") and tab.count(css(".due")) == 0
  tab.key_down("space")
  expect becomes_true(3s, () => tab.has_text(css(".prompt"), "A storm is brewing."))
  expect tab.texts(css(".fields li:has(.due) strong")) == ["Pippin Vale"]
}

test "touching the ground costs a plume" {
  tab = open_on_the_nest()
  tab.press("space")
  wait(5300ms)
  expect tab.count(css(".plumes .lit")) == 3
  wait(600ms)
  expect tab.count(css(".plumes .lit")) == 2 and tab.name_of(css(".plumes")) == "2 plumes left"
}

test "the wind is named by its strength and its side" {
  expect [-14, 30].map(wind => wind_words(wind)) == ["Breeze against her", "Gale behind her"]
}

test "muting is remembered, and M turns the sound back on" {
  tab = open_on_the_nest()
  tab.click("Mute")
  tab.reload()
  tab.click("Fly Pippin Isle")
  expect tab.attribute("Mute", "aria-pressed") == "true"
  tab.press("m")
  expect tab.attribute("Mute", "aria-pressed") == "false"
}

test "M mutes on the title too, and the island that's then chosen gives its advice" {
  tab = open_title()
  tab.press("m")
  tab.click(css("nav button", showing: "Pippin Isle"))
  expect tab.attribute("Mute", "aria-pressed") == "true"
  expect tab.texts(css(".prompt span"))
    == ["Glide down into the mist on a lake, then beat hard. The wind does the rest."]
}

test "as a storm of 10 rains, what's due goes down by as much as what has landed goes up" {
  set_time_limit(120s)
  tab = open_on_the_nest()
  raise_a_storm(tab)
  tab.set_frame_rate(4)
  vale = css(".fields li:nth-child(1) span")
  expect becomes_true(30s, () => tab.texts(vale)[0] != "0 of 24")
  shown = tab.texts(vale)
  expect [1, 2, 3, 4, 5, 6, 7].any(landed => shown == ["{landed} of 24", "{10 - landed} due"])
}

test "on a phone that's held sideways, the gauges stay below the valleys that she flies over" {
  tab = open_on_the_nest(island: "Dry Teeth")
  tab.resize(667, 320)

  // The valley floor beneath her is drawn 232 pixels down.
  expect tab.bounding_box(css(".hud footer")).y > 232.0
}

// The part of the window that she can be in, from the valley floor up to her ceiling.
fn her_airspace(width: Int, height: Int) -> BoundingBox {
  camera = Camera(Framing.chase.shot(F64(width), F64(height)), 0.0, F64(width), F64(height))
  top_left = camera.project(space.on_ring(-4000.0, height: F64(bird.ceiling)))
  floor = camera.project(space.on_ring(0.0))
  BoundingBox {
    x: top_left.x,
    y: top_left.y,
    width: 2.0 * (floor.x - top_left.x),
    height: floor.y - top_left.y,
  }
}

// The first island has the hints, and the last has the most fields.
test "on any screen, no gauge or hint covers her or the way ahead, and each can be read" {
  set_time_limit(120s)
  tab = open_on_the_nest(island: each("Pippin Isle", "Dry Teeth"))
  tab.press("space")
  wait(3100ms)
  hold(tab, 2300ms)
  expect tab.count(css(".due")) > 0
  for (width, height) in screens {
    tab.resize(width, height)
    for box in tab.bounding_boxes(css(".hud :is(hgroup, .controls, .prompt, .tile)")) {
      expect not box.overlaps(her_airspace(width, height))
      expect box.x >= 0.0 and box.x + box.width <= F64(width)
    }

    for at in 1..=tab.count(css(".fields li")) {
      expect not tab.overflows_horizontally(css(".fields li:nth-child({at})"))
    }
  }
}

// A count is written on a navy disc, which the dawn may have tinted.
fn is_navy(tab: BrowserTab, x: Int, y: Int) -> Bool {
  pixel = tab.color_at(css("canvas"), F64(x), F64(y))
  pixel.r == 39 and 44 <= pixel.g <= 48 and 81 <= pixel.b <= 92
}

// The first and last pixels of a disc along a line, from one of them.
fn span(from: Int, is_disc_at: fn(Int) -> Bool) -> (Int, Int) {
  var first = from, last = from
  for at in max(from - 38, 0)..=from + 38 {
    if is_disc_at(at) { (first, last) = (min(first, at), max(last, at)) }
  }

  (first, last)
}

// The box around a disc, with two pixels to spare, or none if it's too small to hold a count. No
// disc's radius is under 13, though its thin edge may not be found outside a white rim.
fn disc_around(tab: BrowserTab, x: Int, y: Int) -> BoundingBox? {
  chord = span(x, column => is_navy(tab, column, y))
  middle = (chord.0 + chord.1) / 2
  (top, bottom) = span(y, row => is_navy(tab, middle, row))
  (left, right) = span(middle, column => is_navy(tab, column, (top + bottom) / 2))
  if min(right - left, bottom - top) < 16 { return none }
  size = F64(max(max(right - left, bottom - top) + 1, 26) + 4)
  BoundingBox {
    x: (F64(left + right + 1) - size) / 2.0,
    y: (F64(top + bottom + 1) - size) / 2.0,
    width: size,
    height: size,
  }
}

// Looks for a count above and behind her, where the cloud that she's feeding is the only one.
fn is_count_readable(tab: BrowserTab, width: Int, height: Int) -> Bool {
  air = her_airspace(width, height)
  (her_x, ceiling) = (air.x.to_int_clamped(), air.y.to_int_clamped())
  for behind in 0..her_x by 7 {
    for y in ceiling - height / 7..ceiling + 20 by 7 {
      if not is_navy(tab, her_x - behind, y) { continue }
      disc = disc_around(tab, her_x - behind, y) else return false
      is_whole = disc.x >= 0.0 and disc.y >= 0.0
      covers = tab.bounding_boxes(css(".hud :is(hgroup, button, .prompt, .tile)"))
      return is_whole and not covers.any(box => box.overlaps(disc))
    }
  }

  false
}

// She lifts 2 units at each of 3.2, 3.7, 4.2, 4.7 and 5.2 seconds. This returns at 3.1.
fn start_feeding(tab: BrowserTab) {
  tab.tap(css("canvas"))
  wait(1500ms)
  tab.tap(css("canvas"))
  wait(1600ms)
  tab.finger_down(css("canvas"), 200.0, 200.0)
}

test "on a phone held either way, the count of the cloud that she's feeding can be read up to 10" {
  set_time_limit(120s)
  (width, height) = each((390, 800), (800, 390))
  tab = open_on_the_nest()
  tab.resize(width, height)
  start_feeding(tab)
  wait(1900ms)
  expect tab.count(css(".due")) == 0 and is_count_readable(tab, width, height)
  wait(700ms)
  expect tab.texts(css(".due")) == ["10 due"] and is_count_readable(tab, width, height)
}

test "the count moves out of a longer hint's way in the very frame that the hint comes" {
  set_time_limit(120s)
  tab = open_on_the_nest()
  tab.resize(365, 550)
  start_feeding(tab)
  wait(1900ms)
  one_line = tab.bounding_box(css(".prompt")).height
  while tab.count(css(".due")) == 0 { wait(50ms) }
  expect tab.bounding_box(css(".prompt")).height > one_line and is_count_readable(tab, 365, 550)
}

// The moments are just after the first beat, amid the run, and nearly a second after the last. A
// pause holds each one while the window changes.
test "on any screen, the count of the cloud that she has just fed is whole and uncovered" {
  set_time_limit(600s)
  tab = open_on_the_nest(goal: each(Goal.all))
  start_feeding(tab)
  wait(each(200ms, 1900ms, 3000ms))
  tab.press("p")
  tab.set_frame_rate(4)
  var unreadable = List<(Int, Int)>()
  for (width, height) in screens {
    tab.resize(width, height)
    wait(2s)
    if not is_count_readable(tab, width, height) { unreadable.push((width, height)) }
  }

  expect unreadable == []
}

test "only a flight for the eyrie has a gauge for the way home" {
  expect way_home(open_on_the_nest()) == []
  expect way_home(open_on_the_nest(goal: :eyrie)) == ["None yet"]
}

test "the way home comes with a cloud of 8, and goes with a beat too many, a fall or a new start" {
  set_time_limit(300s)
  tab = open_on_the_nest(goal: :eyrie)
  take_off_gliding(tab)
  fly(tab, 0, 455, presses: [65, 110, 125, 160, 175, 190, 220, 360, 440])
  tab.press("space")
  expect way_home(tab) == ["None yet"]
  wait(1s)
  expect way_home(tab) == ["Updraft due"]
  match each("beat", "fall", "start over") {
    "beat" => tab.press("space")
    "fall" => {
      expect becomes_true(20s, () => way_home(tab) != ["Updraft due"])
      expect tab.is_visible("She's down.")
    }
    else => tab.press("r")
  }

  wait(500ms)
  expect way_home(tab) == ["None yet"]
}

test "thin air outranks her being spent, which outranks her having no way home" {
  set_time_limit(300s)
  tab = open_on_the_nest(goal: :eyrie)
  tab.key_down("space")
  fly(tab, 0, 515)
  var hints = Map<Int, Text>()
  for tick in 520..=725 by 5 {
    fly(tab, tick - 5, tick)
    expect way_home(tab) == ["None yet"]
    hints[tick] = tab.texts(css(".prompt")).join("").cut('.').0
    if tick == 630 { expect strength(tab) == 0 }
  }

  expect [550, 555, 620, 625, 630].map(tick => hints.get(tick))
    == ["She's spent", "No way home yet", "She's spent", "No way home yet", "Thin air"]
}

// Whatever is cut off, off the screen, over her or over another part of the page.
fn layout_faults(tab: BrowserTab, width: Int, height: Int) -> List<Text> {
  var faults = List<Text>()
  boxes = tab.bounding_boxes(css(".hud :is(hgroup > *, button, .prompt, .tile)"))
  for at, box in boxes {
    is_on_screen = min(box.x, box.y) >= 0.0
      and box.x + box.width <= F64(width)
      and box.y + box.height <= F64(height)
    is_in_the_way = box.overlaps(her_airspace(width, height))
    if not is_on_screen or is_in_the_way { faults.push("{width}x{height}: box {at}") }
  }

  gauges = tab.bounding_boxes(css(".hud .tile"))
  if gauges.any(gauge => boxes.count(box => box.overlaps(gauge)) > 1) {
    faults.push("{width}x{height}: a gauge is covered")
  }

  if tab.overflows_horizontally(css(".hud .tile, .hud .tile > :not(.bar, .strength)")) {
    faults.push("{width}x{height}: a gauge is clipped")
  }

  faults
}

fn faults_on_any_screen(tab: BrowserTab) -> List<Text> {
  var faults = List<Text>()
  for (width, height) in screens {
    tab.resize(width, height)
    faults.append(layout_faults(tab, width, height))
  }

  tab.resize(640, 400)
  faults
}

// A recording has an extra button, and is read when rain is due.
test "on any screen and any island, the eyrie's gauges are whole and leave her in sight" {
  set_time_limit(600s)
  level = each(Level.all)
  tab = open_on_the_nest(island: level.title, goal: :eyrie)
  watch_the_recording(tab)
  wait(17s)
  expect level != :pippin or way_home(tab) == ["Updraft due"]
  expect becomes_true(30s, () => tab.count(css(".due")) > 0)
  expect faults_on_any_screen(tab) == []
}

test "on any screen, the eyrie's longest hints leave her and the gauges in sight" {
  set_time_limit(600s)
  tab = open_on_the_nest(island: "Dry Teeth", goal: :eyrie)
  tab.set_frame_rate(4)
  tab.key_down("space")
  for hint in [coach.Hint.thin_air, :no_way_home] {
    expect becomes_true(30s, () => tab.is_visible(hint.words))
    expect faults_on_any_screen(tab) == []
  }
}

// She may be waiting as high as her ceiling. After a recording the prompt has more to say.
test "on any screen, the prompt to fly a circuit again leaves her and the gauges in sight" {
  set_time_limit(600s)
  tab = open_on_the_nest(island: "Haymaker's Rest", goal: :eyrie)
  tab.set_frame_rate(4)
  if each("own", "recording") == "own" { tab.key_down("space") } else { watch_the_recording(tab) }
  wait(25s)
  tab.press("b")
  expect tab.is_visible("Press Space or tap to fly circuit 2 again")
  expect faults_on_any_screen(tab) == []
}
