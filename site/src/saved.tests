// The scores that are kept between visits.
import test_tabs { becomes_true, css, wait }
import ./player {
  fall_after_one_storm, hold, open_on_the_nest, open_title, raise_a_storm, report_within, scores,
}

with test_tabs

test "Fly it yourself leaves the recording behind, and a worse flight lowers no score" {
  set_time_limit(120s)
  tab = fall_after_one_storm()
  tab.click("Watch a perfect flight")
  wait(7s)
  expect tab.count(css(".due")) == 1
  tab.click("Fly it yourself")
  expect tab.count(css(".due")) == 0
  tab.press("space")
  expect report_within(30s, tab) == "Down on circuit 1"
  expect tab.texts(css(".total")) == ["10 of 54 loads harvested"]
  tab.reload()
  expect tab.texts(css("nav small")) == ["20 loads"]
}

// Neither lifts any water, so the loads are the hay's: one field of it on the first island, and two
// on the third.
test "two tabs that fly at once each save a score, under their own island" {
  set_time_limit(120s)
  tabs = [open_on_the_nest(), open_on_the_nest(island: "Contrary Isle")]
  for tab in tabs {
    tab.set_frame_rate(4)
    tab.press("space")
  }

  expect becomes_true(30s, () => tabs.all(tab => tab.is_visible("Down on circuit 1")))
  for tab in tabs {
    tab.reload()
    expect tab.count(css("nav small")) == 2
    expect tab.texts(css("nav button:nth-child(1) small")) == ["10 loads"]
    expect tab.texts(css("nav button:nth-child(3) small")) == ["20 loads"]
  }
}

test "a player who follows the hints gets home, and the stars are there on the next visit" {
  set_time_limit(300s)
  tab = open_on_the_nest()
  tab.set_frame_rate(5)
  tab.press("space")
  var is_holding = false, prompt = ""
  while not prompt.starts_with("Home!") {
    wait(400ms)
    prompt = tab.texts(css(".prompt")).join("")
    expect not prompt.starts_with("She's down.")
    should_hold = prompt.starts_with("Beat now!") or prompt.starts_with("Hold to beat")
    if should_hold and not is_holding { tab.key_down("space") }
    if is_holding and not should_hold { tab.key_up("space") }
    is_holding = should_hold
  }

  expect report_within(15s, tab) == "Home by dusk"
  stars = tab.count(css(".earned"))
  (loads, _) = tab.texts(css(".total"))[0].cut(' ')
  expect stars >= 2 and tab.texts(css(".report .primary")) == ["Next island"]
  tab.reload()
  expect tab.texts(css("nav small")) == ["{loads} loads"] and tab.count(css("nav .earned")) == stars
}

test "a flight keeps its score, with the rain still to come, if the player doesn't wait for it" {
  set_time_limit(120s)
  tab = open_on_the_nest()
  raise_a_storm(tab)
  tab.set_frame_rate(4)
  expect becomes_true(20s, () => tab.is_visible("She's down."))
  expect tab.texts(css(".fields li:nth-child(1) span")) == ["0 of 24", "10 due"]
  tab.press("r")
  tab.reload()
  expect tab.texts(css("nav small")) == ["20 loads"]
}

test "on the last island, a new best of stars keeps the old loads, and an unknown island's score" {
  set_time_limit(300s)
  atlantis = `"atlantis":{"stars":2,"loads":7}`
  tab = open_title()
  tab.store(:local, "scores", `{"best":{` + atlantis + `,"dry_teeth":{"stars":0,"loads":45}}}`)
  tab.reload()
  tab.set_frame_rate(4)
  tab.click(css("nav button", showing: "Dry Teeth"))
  hold(tab, 96s)
  expect report_within(15s, tab) == "Home by dusk"
  expect tab.texts(css(".total")) == ["30 of 70 loads harvested"]
  expect not tab.is_visible("Next island") and tab.texts(css(".report .primary")) == ["Fly again"]

  tab.click("Islands")
  expect scores(tab, "For the nest") == (1, ["45 loads"])
  expect tab.texts(css("nav button:has(.earned) strong")) == ["Dry Teeth"]
  expect tab.stored(:local, "scores")
    == `{"best":{` + atlantis + `,"dry_teeth":{"stars":1,"loads":45}}}`
}
