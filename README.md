# Wings That Make Weather

A one-button game. An enormous bird circles an island four times, and her wingbeats raise storms.
Water the orchards, keep the hay dry, and leave her a way back to the nest. At dusk the island turns
into a map of every beat that she made and every drop that fell. There are five islands.

It's a web page written in Stet, and drawn on a 2D canvas. Stet's pages are experimental, and this
one has been tried only in Chromium.

    stet run --watch    # serves it at http://127.0.0.1:8080, and needs Node 22.15 or later
    stet test           # runs the tests, some of them in Chromium
    stet prove          # proves the claims
    stet release        # writes the site to site/dist

## How to play

**Hold Space to beat her wings, and let go to glide.** The up arrow, the mouse and a finger work
too. P pauses, R starts over and M mutes.

- A downstroke over a lake or a marsh lifts 4 units of water from down in the mist, or 2 from above
  it. It needs at least 4 units of mist beneath it, and the mist doesn't come back that day.
- Clouds drift with the wind, light ones faster, and merge when they touch. A cloud of 10 is a storm.
  It brews for 18 seconds, and then drops a unit a second from its middle. Drops on the ground show
  where they will land if she doesn't beat again.
- The air rises under a cloud that's three seconds old, and sinks under one that's raining.
- She has strength for ten beats. Gliding gives it back, twice as fast in an updraft and not at all
  in a downdraft. The third scrape on the ground ends her flight, and a dotted line shows where a
  glide would take her.
- A unit of rain ripens one load of fruit until an orchard has had enough, or spoils one of a
  hayfield's ten loads. Storms rain themselves out after she lands, and that rain counts.
- There's a star for getting home, one for four fifths of the loads and one for all of them. The
  best for each island is kept in the browser.

## The rules that it keeps

These are proved, for any island and any play:

- **Clouds form only where a wingbeat meets enough moisture.** A beat lifts water exactly when the
  strip beneath it has enough mist, and otherwise leaves the weather as it was. Dry ground never has
  mist. All the water that's in a cloud or has landed was lifted by her beats.
- **Water is counted in whole units, and is kept.** Mist, clouds and landed rain always add up to
  the mist that there was at dawn. A merged cloud holds the water of both, and no two clouds are
  left touching.
- **Each field is judged by the rain that landed on it.** A drop lands on the strip under its cloud.
  A field's rain is the sum over its own strips, and no two fields share a strip. More rain never
  hurts an orchard or helps hay. An orchard is perfect just when it has had what it wants, and hay
  just when it has had none.
- She is never below the ground, and she begins a beat only when asked and when she can pay for it.
- Adding a score never lowers one that was saved.

These are only tested:

- That each downstroke is passed to the weather, and how much it lifts.
- How clouds drift, how near they have to be to touch, when they rain, and what their drafts do to
  her. So is the height of the ground. The claims above take those as the code works them out.
- That the day always ends, that the forecast comes true, and which stars a flight earns.
- That each island can be won. The tests fly a recorded three-star flight on each, which the page
  can also play back. A search that isn't in this project found those flights, so a change to the
  rules or to an island needs new ones.
- The page. Its tests use the keys, the mouse and touch, read back the gauges, the report and the
  saved scores, and check pixels of the bird, a cloud and the map's beats and rain.

The rest of the picture has only been looked at. The tests run the sound's code, but nobody has
listened to it.

## The code

| In site/src | |
|-|-|
| rules/ | The game, in whole numbers, with no vars or views. Begin with weather.stet and flight.stet |
| scene/ | The picture, which only reads a flight. Begin with scene.stet |
| game.stet, saved.stet | The page's state |
| app.stet and the other views | The controls, the title, the gauges and the report |

It uses Stet's look, icons, dialog, tooltips, shortcuts and data table. The beat keys don't go
through the shortcuts, which hear a press and not a hold, and the help names its three shortcuts in
a sentence and not on their sheet. The hints aren't toasts, since each has to go the moment that it
stops being true.
