#!/usr/bin/env python3
"""Checks that the buttons can be reached when the browser's font size is large."""
import sys

from chromium import Tab, becomes_true, matches

failures = []


def is_in_sight(selector, at):
    """Whether all of a match is in the window, with nothing over its top or its bottom."""
    return tab.run(f"""(each => {{
      const {{ left, top, right, bottom }} = each.getBoundingClientRect();
      const shows = y => each.contains(document.elementFromPoint((left + right) / 2, y));
      return left >= 0 && top >= 0 && right <= innerWidth && bottom <= innerHeight
        && shows(top + 1) && shows(bottom - 1);
    }})({matches(selector)}[{at}])""")


def bring_into_sight(selector, at, scroll, within):
    """Scrolls toward a match, as a person would, and says whether that brought it into sight."""
    area = tab.boxes(within)[0]
    height = area[3] - area[1]
    for _ in range(20):
        if is_in_sight(selector, at):
            return True
        is_below = tab.boxes(selector)[at][1] > area[1] + height / 4
        scroll(area, height / 3 if is_below else -height / 3)
    return False


def choosing_dry_teeth(width, height, font_size, scroll, choose):
    where = f"at {width} by {height} with a font size of {font_size}"
    tab.resize(width, height)
    tab.set_font_size(font_size)
    tab.open_title()
    if not bring_into_sight("nav button", 4, scroll, within=".title"):
        return failures.append(f"{where}, Dry Teeth can't be brought into sight")
    if not bring_into_sight("h1", 0, scroll, within=".title"):
        failures.append(f"{where}, scrolling back doesn't show the game's name")

    bring_into_sight("nav button", 4, scroll, within=".title")
    choose(tab.button("Dry Teeth"))
    on_its_nest = ["Dry Teeth", "Press Space or tap to take off"]
    if not becomes_true(lambda: tab.texts("h1, .prompt strong") == on_its_nest):
        failures.append(f"{where}, Dry Teeth can't be chosen")


with Tab() as tab:
    choosing_dry_teeth(320, 568, 20, tab.drag, tab.tap)
    choosing_dry_teeth(390, 800, 24, tab.drag, tab.tap)
    choosing_dry_teeth(568, 300, 24, tab.wheel, tab.click)

sys.exit("\n".join(failures) or 0)
