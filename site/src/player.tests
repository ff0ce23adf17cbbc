// What the page tests share.
import test_tabs { BrowserTab, css, open_tab, wait }

pub fn open_on_the_nest(frame_rate: Int = 10) -> BrowserTab {
  tab = open_tab("/")
  tab.resize(1280, 800)
  tab.set_frame_rate(frame_rate)
  wait(1s)
  tab
}

pub fn hold(tab: BrowserTab, time: Duration) {
  tab.key_down("space")
  wait(time)
  tab.key_up("space")
}

// On Pippin Isle she comes down to the first lake, and makes four beats there: 4 + 2 + 2 + 2.
pub fn raise_a_storm(tab: BrowserTab) {
  tab.press("space")
  wait(3500ms)
  hold(tab, 1800ms)
}

pub fn strength(tab: BrowserTab) -> Int { tab.count(css(".strength .lit")) }
