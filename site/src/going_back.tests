// Going back a circuit, from the pause dialog, the report and the B key.
import test_tabs { BrowserTab, becomes_true, css, wait }
import ./player {
  fly, is_waiting_for, open_on_the_nest, open_title, raise_a_storm, report_within, scores, strength,
  take_off_gliding, watch_the_recording, way_home,
}
import ./rules/helpers { beats_short_of_the_eyrie }

with test_tabs

fn held_until(tick: Int) -> BrowserTab {
  tab = open_on_the_nest()
  tab.key_down("space")
  fly(tab, 0, tick)
  tab
}

fn plumes(tab: BrowserTab) -> Int { tab.count(css(".plumes .lit")) }
fn fields(tab: BrowserTab) -> List<Text> { tab.texts(css(".fields li > span")) }

// The headline, the loads and the stars.
fn outcome(tab: BrowserTab) -> (Text, Text, Int) {
  (report_within(120s, tab), tab.texts(css(".total strong"))[0], tab.count(css(".earned")))
}

fn expect_the_day_of_a_held_key(tab: BrowserTab) {
  tab.set_frame_rate(4)
  tab.key_down("space")
  expect outcome(tab) == ("Home by dusk", "10 of 54", 1)
  expect tab.texts(css(".key li"))[..2]
    == ["20 beats lifted 40 units of water.", "73 beats lifted only her."]
  tab.key_up("space")
}

test "the pause dialog goes back to circuit 2, where all waits until a fresh press" {
  set_time_limit(600s)
  tab = held_until(1000)
  tab.click("Pause")
  tab.click("Back a circuit")
  expect not tab.is_visible("Paused") and is_waiting_for(tab, 2)
  expect strength(tab) == 0 and plumes(tab) == 3

  shown = tab.screen()
  tab.key_repeat("space")
  wait(10s)
  expect tab.screen() == shown and strength(tab) == 0
  tab.key_up("space")
  expect_the_day_of_a_held_key(tab)
}

test "the tick that ends a circuit belongs to it" {
  set_time_limit(600s)
  tab = held_until(1440)
  tab.press("b")
  expect is_waiting_for(tab, 2)

  tab.key_up("space")
  tab.key_down("space")
  fly(tab, 720, 1440)
  tab.set_frame_rate(30)
  wait(34ms)
  tab.press("b")
  expect is_waiting_for(tab, 3)
}

test "B goes back once however long it's held, and each new press goes on, as far as dawn" {
  set_time_limit(600s)
  tab = held_until(2500)
  tab.key_down("b")
  for _ in 0..3 { tab.key_repeat("b") }
  tab.key_up("b")
  expect is_waiting_for(tab, 4)
  for circuit in [3, 2, 1, 1] {
    tab.press("b")
    expect is_waiting_for(tab, circuit)
  }

  expect strength(tab) == 10 and tab.stored_keys(:local) == []
}

test "a tap sets her going on the circuit that the heading named, and a pause doesn't" {
  set_time_limit(600s)
  tab = held_until(1445)
  tab.key_up("space")
  tab.press("b")
  for key in ["p", "p"] { tab.press(key) }
  wait(1s)
  expect is_waiting_for(tab, 3)

  // No tick has been flown yet.
  tab.tap(css("canvas"))
  expect not is_waiting_for(tab, 3) and tab.texts(css(".circuit")) == ["Circuit 3 of 4"]
  tab.press("b")
  expect is_waiting_for(tab, 3)
  tab.click("Pause")
  tab.click("Back a circuit")
  expect is_waiting_for(tab, 2)
  tab.press("r")
  expect is_waiting_for(tab, 1)
}

test "B does nothing on the title" {
  tab = open_title()
  tab.press("b")
  expect tab.is_visible("Fly Pippin Isle")
}

test "the pause dialog names B beside the other keys, and like R it waits for the pause to end" {
  tab = open_on_the_nest()
  tab.press("p")
  expect tab.is_visible("In flight, P pauses, B goes back a circuit, R starts over and M mutes.")
  tab.press(each("b", "r"))
  expect tab.is_visible("Paused")
}

test "after a fall she can go back from the evening or the report, and earn her star" {
  set_time_limit(600s)
  tab = held_until(1440)
  tab.key_up("space")
  tab.set_frame_rate(4)
  expect becomes_true(30s, () => tab.is_visible("She's down."))
  if each("evening", "report") == "evening" {
    // The day's clock is by now in the time of the fourth circuit.
    wait(1500ms)
    expect tab.is_visible("She's down.")
    tab.press("b")
  } else {
    expect outcome(tab) == ("Down on circuit 3", "10 of 54", 0)
    tab.click("Back a circuit")
  }

  expect is_waiting_for(tab, 3) and plumes(tab) == 3
  expect_the_day_of_a_held_key(tab)
  tab.click("Islands")
  expect scores(tab, "For the nest") == (1, ["10 loads"])
}

fn for_the_eyrie_until(tick: Int) -> BrowserTab {
  tab = open_on_the_nest(goal: :eyrie)
  take_off_gliding(tab)
  fly(tab, 0, tick, presses: beats_short_of_the_eyrie)
  tab
}

test "the fields and the way home go back with her" {
  set_time_limit(600s)
  tab = for_the_eyrie_until(1300)
  expect fields(tab) == ["10 of 24", "0 of 20", "12 due", "Keep dry"]
  tab.press("b")
  expect fields(tab) == ["1 of 24", "9 due", "0 of 20", "Keep dry"]
  expect way_home(tab) == ["Updraft due"] and tab.texts(css(".goal")) == ["For the eyrie"]
  tab.press("b")
  expect fields(tab) == ["0 of 24", "0 of 20", "Keep dry"] and way_home(tab) == ["None yet"]
}

test "short of the eyrie, she flies the last circuit again, and the best of both days is saved" {
  set_time_limit(600s)
  tab = for_the_eyrie_until(2880)
  expect outcome(tab) == ("Short of the eyrie", "54 of 54", 2)
  expect tab.is_visible("2 strong updrafts at dusk.")
  tab.click("Back a circuit")
  expect is_waiting_for(tab, 4) and strength(tab) == 6
  expect fields(tab) == ["12 of 24", "10 due", "12 of 20", "10 due", "Keep dry"]

  fly(tab, 2160, 2880, presses: beats_short_of_the_eyrie + [2160, 2848])
  expect outcome(tab) == ("Home by dusk", "52 of 54", 2)
  expect tab.texts(css(".key li"))[..2] == [
    "26 beats lifted 72 units of water.",
    "37 beats lifted only her. Another 6 lifted nothing, in thin air.",
  ]
  tab.click("Islands")
  expect scores(tab, "For the eyrie") == (2, ["54 loads"])
    and scores(tab, "For the nest") == (0, [])
}

// The fall that leads to the recording saves the hay's 10 loads.
test "going back in a recording hands her over, and only a day flown from dawn is saved" {
  set_time_limit(600s)
  tab = open_on_the_nest()
  watch_the_recording(tab)
  wait(50s)
  for circuit in [3, 2] {
    tab.press("b")
    expect is_waiting_for(tab, circuit) and tab.has_text(css(".prompt"), "no score is saved")
  }

  // The recording would get her home, and a single press doesn't.
  tab.press("space")
  expect outcome(tab).0 == "Down on circuit 2" and outcome(tab).1 != "10 of 54"
  expect tab.is_visible("Pippin Isle, for the nest, partly as recorded")
  expect tab.stored(:local, "scores") == `{"best":{"pippin":{"stars":0,"loads":10}}}`

  for _ in 0..2 { tab.press("b") }
  expect is_waiting_for(tab, 1)
  tab.set_frame_rate(10)
  raise_a_storm(tab)
  tab.set_frame_rate(4)
  expect outcome(tab) == ("Down on circuit 1", "20 of 54", 0)
  expect tab.is_visible("Pippin Isle, for the nest")
  tab.click("Islands")
  expect scores(tab, "For the nest") == (0, ["20 loads"])
}
