// What the page tests share.
import test_tabs { BrowserTab, TestColor, becomes_true, css, open_tab, wait }
import ./rules/eyrie { Goal }

// The fifteen sizes of screen, first upright and then sideways.
pub const screens: List<(Int, Int)> = [
  (320, 568), (360, 640), (375, 550), (390, 800), (390, 844), (600, 700), (768, 1024),
  (568, 300), (640, 400), (667, 320), (700, 600), (740, 300), (800, 390), (844, 340), (1280, 600),
]

// Frames are drawn without a GPU here, so a small window with few of them keeps the tests quick.
pub fn open_title() -> BrowserTab {
  tab = open_tab("/")
  tab.resize(640, 400)
  tab.set_frame_rate(10)
  tab
}

pub fn open_on_the_nest(island: Str = "Pippin Isle", goal: Goal = :nest) -> BrowserTab {
  tab = open_title()
  if goal == :eyrie { tab.click("For the eyrie") }
  tab.click(css("nav button", showing: island))
  wait(200ms)
  tab
}

// Gives the window the size at which pixels are read, and lets the camera settle.
pub fn enlarge(tab: BrowserTab) {
  tab.resize(1280, 800)
  tab.set_frame_rate(4)
  wait(4s)
  tab.set_frame_rate(10)
}

pub fn hold(tab: BrowserTab, time: Duration) {
  tab.key_down("space")
  wait(time)
  tab.key_up("space")
}

// Lets time pass while a key that's down repeats. A repeat is slow to send, so it's one a second.
pub fn keep_holding(tab: BrowserTab, key: Str, time: Duration) {
  for _ in 0..time.ms() / 1000 {
    tab.key_repeat(key)
    wait(1s)
  }
}

// On Pippin Isle she comes down to the first lake, and makes four beats there: 4 + 2 + 2 + 2.
pub fn raise_a_storm(tab: BrowserTab) {
  tab.press("space")
  wait(3500ms)
  hold(tab, 1800ms)
}

pub fn strength(tab: BrowserTab) -> Int { tab.count(css(".strength .lit")) }

pub fn way_home(tab: BrowserTab) -> List<Text> { tab.texts(css(".way-home strong")) }

// The stars and the loads that the title shows for a goal.
pub fn scores(tab: BrowserTab, goal: Str) -> (Int, List<Text>) {
  tab.click(goal)
  (tab.count(css("nav .earned")), tab.texts(css("nav small")))
}

// Whether she's waiting on the nest to fly this circuit. At dawn she has all her strength.
pub fn is_waiting_for(tab: BrowserTab, circuit: Int) -> Bool {
  prompt = if circuit == 1 { "take off" } else { "fly circuit {circuit} again" }
  tab.texts(css(".circuit")) == ["Circuit {circuit} of 4"]
    and tab.texts(css(".prompt strong")) == ["Press Space or tap to {prompt}"]
    and (circuit > 1 or strength(tab) == 10)
}

// The color in which the picture and the map outline her way home.
pub fn is_violet(pixel: TestColor) -> Bool {
  120 < pixel.r < 160 and pixel.g < 80 and pixel.b > 190
}

// A pause cancels the beat that comes with taking off.
pub fn take_off_gliding(tab: BrowserTab) {
  for key in ["space", "p", "p"] { tab.press(key) }
}

// Lets the flight run from one tick to another, and taps the key as each of `presses` begins. Both
// ends are multiples of 5. A frame is five ticks long, or one where a press falls between those.
pub fn fly(tab: BrowserTab, from: Int, to: Int, presses: [Int] = []) {
  var tick = from
  while tick < to {
    if presses.has(tick) { tab.press("space") }
    is_fine = tick % 5 != 0 or presses.any(press => tick < press < tick + 5)
    next_press = presses.filter(press => press > tick).min() else to
    next = if is_fine { tick + 1 } else { min(next_press - next_press % 5, to) }
    tab.set_frame_rate(if is_fine { 30 } else { 6 })
    wait(Duration.from_ms((next * 100).ceil_div(3) - (tick * 100).ceil_div(3)))
    tick = next
  }
}

pub fn shows_report(tab: BrowserTab) -> Bool { tab.count(css(".report")) == 1 }

// Waits up to this long for the report, and returns its headline.
pub fn report_within(time: Duration, tab: BrowserTab) -> Text {
  expect becomes_true(time, () => shows_report(tab))
  tab.texts(css(".report h1"))[0]
}

// She takes off, and is left to glide to the ground.
pub fn fall_to_the_report(tab: BrowserTab) {
  tab.set_frame_rate(4)
  tab.press("space")
  expect report_within(30s, tab) == "Down on circuit 1"
}

// She raises one storm of 10 with her second to fifth beats, and is then left to come down.
pub fn fall_after_one_storm() -> BrowserTab {
  tab = open_on_the_nest()
  raise_a_storm(tab)
  tab.set_frame_rate(4)
  expect becomes_true(20s, () => tab.is_visible("She's down."))
  expect report_within(10s, tab) == "Down on circuit 1"
  tab
}

// She has to come down before the report offers the recording.
pub fn watch_the_recording(tab: BrowserTab) {
  fall_to_the_report(tab)
  tab.click("Watch a perfect flight")
}
