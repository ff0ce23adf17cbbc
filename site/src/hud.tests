import test_tabs { becomes_true, css, wait }
import ./player { hold, open_on_the_nest, raise_a_storm, strength }

with test_tabs

test "on the nest, the gauges show the island as it is at dawn" {
  tab = open_on_the_nest()
  expect tab.texts(css("hgroup > *")) == ["Pippin Isle", "Circuit 1 of 4", "Breeze behind her"]
  expect tab.texts(css(".fields strong")) == ["Pippin Vale", "Plum Hollow", "Home Mead"]
  expect tab.texts(css(".fields .state")) == ["0 of 24", "0 of 20", "Keep dry"]
  expect strength(tab) == 10 and tab.count(css(".plumes .lit")) == 3
  expect tab.is_visible("Press Space or tap to take off")
}

test "each beat costs a mark of strength, and gliding gives them back" {
  tab = open_on_the_nest()
  hold(tab, 1800ms)
  expect strength(tab) == 6 and tab.name_of(css(".strength")) == "Strength for 6 beats"
  wait(1700ms)
  expect strength(tab) == 8
}

test "a storm's rain is due as soon as it's raised, and only on the orchard downwind" {
  tab = open_on_the_nest()
  raise_a_storm(tab)
  expect tab.texts(css(".fields li:nth-child(1) .due")) == ["10 due"]
  expect tab.count(css(".due")) == 1
  expect tab.texts(css(".fields .state")) == ["0 of 24", "0 of 20", "Keep dry"]
  expect tab.is_visible("A storm is brewing. The drops show where it will rain.")
}

test "touching the ground costs a plume" {
  tab = open_on_the_nest()
  tab.press("space")
  wait(5300ms)
  expect tab.count(css(".plumes .lit")) == 3
  wait(600ms)
  expect tab.count(css(".plumes .lit")) == 2 and tab.name_of(css(".plumes")) == "2 plumes left"
}

test "the wind is named by its strength and its side" {
  expect [-14, 30].map(wind => wind_words(wind)) == ["Breeze against her", "Gale behind her"]
}

test "muting is remembered, and M turns the sound back on" {
  tab = open_on_the_nest()
  tab.click("Mute")
  tab.reload()
  tab.click("Fly Pippin Isle")
  expect tab.attribute("Mute", "aria-pressed") == "true"
  tab.press("m")
  expect tab.attribute("Mute", "aria-pressed") == "false"
}

test "as a storm of 10 rains, what's due goes down by as much as what has landed goes up" {
  set_time_limit(120s)
  tab = open_on_the_nest()
  raise_a_storm(tab)
  tab.set_frame_rate(4)
  vale = css(".fields li:nth-child(1) span")
  expect becomes_true(30s, () => tab.texts(vale)[0] != "0 of 24")
  shown = tab.texts(vale)
  expect [1, 2, 3, 4, 5, 6, 7].any(landed => shown == ["{landed} of 24", "{10 - landed} due"])
}

test "on a phone that's held sideways, the gauges stay below the valleys that she flies over" {
  tab = open_on_the_nest(island: "Dry Teeth")
  tab.resize(667, 320)

  // The valley floor beneath her is drawn 232 pixels down.
  expect tab.bounding_box(css(".hud footer")).y > 232.0
}
