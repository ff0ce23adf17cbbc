#!/usr/bin/env python3
"""Checks that the map and its key, which each list their colors, have the same ones."""
import re
from pathlib import Path

source = Path("site/src")
of_the_key = dict(re.findall(r"--(\w+): (#\w+);", (source / "report.css").read_text()))

code = (source / "scene/chart.stet").read_text() + (source / "scene/guides.stet").read_text()
constants = dict(re.findall(r'const (\w+) = "(#\w+)"', code))
of_the_map = {name: constants[name] for name in ["paper", "ink", "water", "effort", "approach"]}
of_the_map["updraft"] = constants["violet"]

assert of_the_key == of_the_map, f"the key has {of_the_key}, and the map has {of_the_map}"
