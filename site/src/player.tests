// What the page tests share.
import test_tabs { BrowserTab, becomes_true, css, open_tab, wait }
import ./rules/eyrie { Goal }

// The fifteen sizes of screen.
pub const upright: List<(Int, Int)> = [
  (320, 568), (360, 640), (375, 550), (390, 800), (390, 844), (600, 700), (768, 1024),
]

pub const sideways: List<(Int, Int)> = [
  (568, 300), (640, 400), (667, 320), (700, 600), (740, 300), (800, 390), (844, 340), (1280, 600),
]

// Frames are drawn without a GPU here, so a small window with few of them keeps the tests quick.
pub fn open_title() -> BrowserTab {
  tab = open_tab("/")
  tab.resize(640, 400)
  tab.set_frame_rate(10)
  tab
}

pub fn open_on_the_nest(island: Str = "Pippin Isle", goal: Goal = :nest) -> BrowserTab {
  tab = open_title()
  if goal == :eyrie { tab.click("For the eyrie") }
  tab.click(css("nav button", showing: island))
  wait(200ms)
  tab
}

// Gives the window the size at which pixels are read, and lets the camera settle.
pub fn enlarge(tab: BrowserTab) {
  tab.resize(1280, 800)
  tab.set_frame_rate(4)
  wait(4s)
  tab.set_frame_rate(10)
}

pub fn hold(tab: BrowserTab, time: Duration) {
  tab.key_down("space")
  wait(time)
  tab.key_up("space")
}

// Lets time pass while a key that's down repeats. A repeat is slow to send, so it's one a second.
pub fn keep_holding(tab: BrowserTab, key: Str, time: Duration) {
  for _ in 0..time.ms() / 1000 {
    tab.key_repeat(key)
    wait(1s)
  }
}

// On Pippin Isle she comes down to the first lake, and makes four beats there: 4 + 2 + 2 + 2.
pub fn raise_a_storm(tab: BrowserTab) {
  tab.press("space")
  wait(3500ms)
  hold(tab, 1800ms)
}

pub fn strength(tab: BrowserTab) -> Int { tab.count(css(".strength .lit")) }

// Whether she's on the nest with all her strength, and has yet to take off.
pub fn is_at_dawn(tab: BrowserTab) -> Bool {
  tab.texts(css(".prompt strong")) == ["Press Space or tap to take off"] and strength(tab) == 10
}

// Begins a beat in each of these ticks, which are multiples of 5, and returns as the last begins. A
// pause cancels the beat that comes with taking off.
pub fn fly(tab: BrowserTab, presses: [Int]) {
  tab.set_frame_rate(6)
  for key in ["space", "p", "p"] { tab.press(key) }
  var waited = 0ms
  for tick in presses {
    due = Duration.from_ms(tick * 1000 / 30)
    wait(due - waited)
    waited = due
    tab.press("space")
  }
}

// She has to come down before the report offers the recording.
pub fn watch_the_recording(tab: BrowserTab) {
  tab.set_frame_rate(4)
  tab.press("space")
  expect becomes_true(30s, () => tab.is_visible("Watch a perfect flight"))
  tab.click("Watch a perfect flight")
}
