// Choosing between the nest and the eyrie, and keeping their scores apart.
import test_tabs { BrowserTab, becomes_true, css, wait }
import ./player {
  fall_to_the_report, open_on_the_nest, open_title, raise_a_storm, report_within, scores,
}

with test_tabs

const old_scores = `{"best":{"pippin":{"stars":3,"loads":54}}}`

fn chosen(tab: BrowserTab) -> List<Text> { tab.texts(css(".goals [aria-pressed=true]")) }

test "the page opens on the nest, even if the eyrie was chosen last time" {
  tab = open_title()
  expect chosen(tab) == ["For the nest"]
  tab.click("For the eyrie")
  expect chosen(tab) == ["For the eyrie"]
  tab.reload()
  expect chosen(tab) == ["For the nest"]
}

test "the choice outlasts the flight behind the title" {
  set_time_limit(120s)
  tab = open_title()
  tab.set_frame_rate(4)
  tab.click("For the eyrie")
  wait(80s)
  expect chosen(tab) == ["For the eyrie"] and tab.stored_keys(:local) == []
}

test "starting over keeps the choice, and so does going back to the islands" {
  tab = open_on_the_nest(goal: :eyrie)
  tab.press("r")
  expect tab.texts(css(".goal")) == ["For the eyrie"]
  tab.click("Pause")
  tab.click("Start over")
  expect tab.texts(css(".goal")) == ["For the eyrie"]
  tab.click("Pause")
  tab.click("Islands")
  expect chosen(tab) == ["For the eyrie"]
  tab.click("For the nest")
  tab.click("Fly Pippin Isle")
  expect tab.texts(css(".goal")) == ["For the nest"]
}

test "the report names the choice, and each way on from it keeps that" {
  set_time_limit(120s)
  button = each("Fly again", "Next island", "Watch a perfect flight")
  tab = open_on_the_nest(goal: :eyrie)
  fall_to_the_report(tab)
  expect tab.is_visible("Pippin Isle, for the eyrie") and tab.is_visible("Up to the eyrie")
  tab.click(button)
  expect tab.texts(css(".goal")) == ["For the eyrie"]
}

test "scores from before the eyrie are the nest's, and no flight for the eyrie changes them" {
  set_time_limit(600s)
  tab = open_title()
  tab.store(:local, "scores", old_scores)
  tab.reload()
  expect scores(tab, "For the nest") == (3, ["54 loads"])
    and scores(tab, "For the eyrie") == (0, [])

  tab.click("Fly Pippin Isle")
  tab.set_frame_rate(4)
  tab.key_down("space")
  wait(95s)
  expect becomes_true(3s, () => tab.is_visible("She's short of the eyrie."))
  tab.key_up("space")
  expect report_within(15s, tab) == "Short of the eyrie"
  expect tab.texts(css(".total")) == ["10 of 54 loads harvested"] and tab.count(css(".earned")) == 0

  tab.click("Watch a perfect flight")
  wait(96s)
  expect report_within(15s, tab) == "Home by dusk"
  expect tab.is_visible("Pippin Isle, for the eyrie, as recorded")
  expect tab.texts(css(".total")) == ["54 of 54 loads harvested"] and tab.count(css(".earned")) == 3

  tab.reload()
  expect scores(tab, "For the eyrie") == (0, ["10 loads"])
  expect scores(tab, "For the nest") == (3, ["54 loads"])
  expect tab.stored(:local, "scores") == old_scores
}

test "two tabs that fly one island at once, each for its own goal, save their scores apart" {
  set_time_limit(120s)
  tabs = [open_on_the_nest(), open_on_the_nest(goal: :eyrie)]
  raise_a_storm(tabs[0])
  tabs[1].press("space")
  for tab in tabs { tab.set_frame_rate(4) }
  expect becomes_true(30s, () => tabs.all(tab => tab.is_visible("Down on circuit 1")))
  expect tabs[0].is_visible("Pippin Isle, for the nest") and tabs[0].is_visible("Back to the nest")
  for tab in tabs {
    tab.click("Islands")
    expect scores(tab, "For the nest") == (0, ["20 loads"])
    expect scores(tab, "For the eyrie") == (0, ["10 loads"])
  }
}
