# Wings That Make Weather

A game in a web page, written in Stet. SPEC.md has the brief.
