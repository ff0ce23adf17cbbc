# Wings That Make Weather

A one-button game. An enormous bird circles an island four times, and her wingbeats raise storms.
Water the orchards, keep the hay dry, and leave her a way back to the nest. At dusk the island turns
into a map of every beat that she made and every drop that fell. There are five islands, and each
can be flown for the nest or for the eyrie.

It's a web page written in Stet, and drawn on a 2D canvas. Stet's pages are experimental, and this
one has been tried only in Chromium.

    stet run --watch    # serves it at http://127.0.0.1:8080, and needs Node 22.15 or later
    stet test           # runs the tests, some of them in Chromium
    stet test --scripts # checks the title's picture, high contrast and large text too, with Python 3
    stet prove          # proves the claims
    stet release        # writes the site to site/dist

## How to play

**Hold Space to beat her wings, and let go to glide.** The up arrow, the mouse and a finger work
too. P pauses, B goes back a circuit, R starts over and M mutes. However she comes to be on the nest
at dawn, only a fresh press sets her going, and never a key that's still down from before. Every
button answers a tap just once, whether or not another finger is down, and that tap asks for no beat.

- A downstroke over a lake or a marsh lifts 4 units of water from down in the mist, or 2 from above
  it. It needs at least 4 units of mist beneath it, and the mist doesn't come back that day.
- If she's under a cloud, the water goes to that cloud, whether it's fair, brewing or raining. She's
  under it wherever its draft would reach, its very edge included, even if it's too young to have a
  draft. Under no cloud, the water goes to the one in reach that a beat formed or grew last, or
  starts a new one if none is in reach.
- Clouds drift with the wind, light ones faster, and merge when they touch. A cloud of 10 is a storm.
  It brews for 18 seconds, and then drops a unit a second from its middle. Drops on the ground show
  where they will land if she doesn't beat again.
- Each cloud shows a count of its water. For a second after a beat lifts some, or until the next
  that does, the count of the cloud that got it stays in sight. It waits at the screen's edge if the
  cloud has left, and moves down from under a hint, the heading or a button.
- The air rises under a cloud that's three seconds old, and sinks under one that's raining.
- She has strength for ten beats. Gliding gives it back, twice as fast in an updraft and not at all
  in a downdraft. The third scrape on the ground ends her flight, and a dotted line shows where a
  glide would take her. For a second and a half after a scrape, another doesn't count. If the third
  comes in the very tick that she reaches the nest at dusk, she is home.
- A unit of rain ripens one load of fruit until an orchard has had enough, or spoils one of a
  hayfield's ten loads. Storms rain themselves out after she lands, and that rain counts.
- There's a star for getting home, one for four fifths of the loads and one for all of them. The
  best for each island is kept in the browser as soon as she's down, with the rain that's to come.

The report stays at its top until you scroll it, with the wheel, a finger or a fresh press of a key.
A key that's still down from before never moves it.

In high contrast, which is the browser's forced colors, the gauges take the theme's colors. The beats
and plumes that she has left are filled in, and the rest are outlined. A field's bar is solid for its
loads, and striped for what's due. The marks in the map's key keep the map's own colors.

When large text makes the title taller than the window, the wheel or a finger scrolls it. It has no
scroll bar, since that would take width from its buttons.

For someone who has asked for less motion, the title's picture is wholly still, and lightning is
drawn on no screen. A flight otherwise moves as ever. The setting is followed without a reload.

## Flying for the eyrie

On the title, choose to fly for the nest or for the eyrie. The page opens on the nest, and the choice
stays until it's changed there. The heading and the report say which it is. Everything above holds
for both, and what follows is for the eyrie alone.

- **The eyrie** is at a height of 7600, on a spire beside the nest that she can't hit.
- **Thin air** begins at 6000, at a dashed line. She's in it for a tick if she's that high as the tick
  begins. Only a *strong* updraft reaches her there, which is that of a cloud of 8 or more, so a
  smaller cloud's rising marks stop at the line. Downdrafts are as ever.
- In thin air a downstroke gives her no lift unless she's in a strong updraft, and looks feeble. It
  still costs strength and lifts water. The dotted line follows these rules.
- **She's home** just when she finishes her fourth circuit at 7600 or higher. Any lower, even on a
  third scrape, she comes down at the nest, "Short of the eyrie". That loses the star for getting
  home, and nothing else.
- **The approach** is the last six strips of her last circuit, both ends included. It's marked in
  violet all day, up to the eyrie's height.
- Supposing that she lifts no more water, each cloud that will have a strong updraft at dusk is
  outlined where it will be then. The **Way home** gauge reads "Updraft due" if by dusk she'll have
  been under a strong updraft in the approach, at any height, and otherwise "None yet". It doesn't
  promise that she'll climb in time. Once she's grounded, only one that she has already met counts.
  Rarely, she may be thrown home while it reads "None yet".
- The eyrie's three hints come on every island, though the others come only on the first. One follows
  a beat in thin air that lifted neither her nor any water. In the last quarter of each circuit
  another says if there's no way home yet, and on the last circuit the third says to climb if there is.
- The harvest map shows the approach, and where the strong updrafts were at dusk.
- Each island has its own best score and its own perfect flight for the eyrie. The title shows the
  scores of the choice, and those that were saved before there was an eyrie are the nest's.

These must always hold:

- On the five islands she never reaches the eyrie without a strong updraft from a cloud that she raised.
- The gauge and the outlines come true, unless she lifts more water or is grounded.
- None of this changes a flight for the nest, and neither kind of flight changes the other's scores.

## Going back a circuit

Choose **Back a circuit** in the pause dialog or on the report, or press B wherever R works, which is
everywhere but the title and the dialogs. Holding B goes back only once.

- It returns to the start of the circuit that she's on, or that she finished or came down on: dawn,
  or the end of tick 720, 1440 or 2160. The tick that ends a circuit belongs to that circuit.
- The island and the choice of nest or eyrie stay. She, the weather, the fields and the gauges are as
  they were at that moment, and the picture shows nothing that came after it.
- Everything then waits, and the heading names the circuit that's about to be flown. A fresh press
  sets her going and asks for a beat, as at take-off. A key that was already down doesn't.
- Going back while she waits goes back one more circuit. At dawn it's the same as starting over.
- It's free, as often as you like, and the finished day earns its stars and loads as usual. The report
  and the map show only the flying that was kept. A best score that was already saved stays saved.
- Going back in a recording hands her over to you. While any of the recording's circuits are kept,
  the report says "partly as recorded", and the day's score is shown but not saved.

These must always hold:

- After going back, the day goes exactly as one that was flown straight through with the same beats.
- None of this changes a flight in which the player never goes back.

## The rules that it keeps

A *tick* is a thirtieth of a second, and a *strip* is one of the 72 equal parts of a circuit. A cloud
is *in reach* of a beat if it's near enough to take that beat's water.

These are proved, for any play, and for any island unless they say otherwise:

- **Clouds form only where a wingbeat meets enough moisture.** A downstroke lifts 4 units or 2 just
  when the strip beneath her has enough mist, and dry ground never has any. Nothing else that she does
  changes the weather. All the water that's in a cloud or has landed was lifted by her beats.
- **Water that she lifts under a cloud ends up in that cloud,** or in the one that it merges into.
  Under no cloud, it goes to the one in reach that a beat formed or grew last. With none in reach, it
  starts a new cloud at the very place of the beat.
- **A cloud moves only by drifting, merging or being fed.** It drifts downwind, no faster than the
  wind. One that a beat feeds ends up near the beat: within six and a half strips for each cloud that
  went into it.
- **Clouds merge just when they touch,** two at a time, until none are left touching. The merged cloud
  holds the water of both, and lies between them, where their weights balance.
- A fair cloud starts to brew by itself just when it holds 10 units or more. A cloud that doesn't
  merge gets older with every tick.
- **Water is counted in whole units, and is kept.** Mist, clouds and landed rain always add up to
  the mist that there was at dawn.
- **Each field is judged by the rain that landed on it.** A drop lands on the strip under its cloud's
  middle. A field gets the rain of its own strips, and no two fields share one. An orchard starts with
  no loads, and each unit ripens one until it has had what it wants. Hay starts with ten, and each
  unit spoils one until there are none.
- **She is home just when she has flown all four circuits,** and is then at the nest. For the eyrie
  she must also finish at 7600 or higher, and is otherwise short of it. Before that, she is grounded
  just when she has lost her three plumes, and stays so. Hitting the ground costs a plume, unless she
  has only just lost one.
- She is never below the ground. She begins a beat just when she's asked, is between beats and has
  the strength for it.
- The air sinks under a raining cloud, rises under any other that's old enough, and is still
  everywhere else. Thin air is the one exception.
- **In thin air, only the updraft of a cloud of 8 or more reaches her,** and a downstroke lifts her
  just when she's in one. Downdrafts are as ever. Below 6000, and in any flight for the nest, every
  draft reaches her and every downstroke lifts her.
- **On the five islands she never reaches the eyrie unless a strong updraft has met her in thin air**
  at some time that day.
- **An updraft is due just when she'll have passed under a strong one in the approach by dusk,** unless
  she lifts more water or is grounded. That doesn't say whether she'll get home. The clouds to outline
  are just those that will have a strong updraft at dusk if she lifts no more, and the map is given
  those that did.
- **The forecast of rain comes true** if she lifts no more water, and stays the same until she does.
- **After going back, the day is exactly one that's flown straight from dawn with the beats that were
  kept,** however often she goes back. She returns to the start of her circuit, or of the one before
  if she's waiting, with every beat up to there, on the same island and for the same goal. She's then
  over the nest, still flying, and never further along than she was.
- **The day always ends,** with her home, short or grounded and no storm left.
- A flight earns each star exactly when it should: one if she's home, one for at least four fifths of
  the loads, and one if every orchard has had enough and all the hay none.
- The map is given every downstroke, at its own place and on its own circuit. The report is given the
  right counts of beats, of water lifted, of rain on orchards, on hay and elsewhere, and of water
  still in the sky.
- A score counts the whole day's rain, even what's still to fall when she comes down. An island's best
  score keeps the most stars and the most loads of any score that's added to it, and no more. Adding
  one changes no other island's.

Where the proofs stop:

- They cover the rules, and not the page. It isn't proved that the page draws, shows and saves what
  the rules give it. The compiler checks only that it saves nothing except by adding a score or muting.
- They say nothing of a tick that panics, which is to say stops on a fault in the code. The tests fly
  whole days on generated islands, in any wind, and have met none.
- When three or more clouds touch at once, they don't say which two merge first.
- Merging should never make a cloud younger, which could take away its updraft. That's proved of the
  step that joins two clouds, but not that the weather then keeps the age that this step gives.
- They take the tuning as the code has it, and it's only tested: how much mist is enough and how high
  it lies, a cloud's exact width and speed, how far a beat reaches, how long a cloud takes to get its
  updraft or to brew, how often a storm drops a unit, how soon a second scrape counts, and how fast
  she climbs, sinks and rests.

These too are only tested:

- Which ground is on each strip, how high it is, and where the nest is.
- That a glide follows its dotted line, that rain is drawn where it lands, the hints, and the cues
  for sounds.
- That each island can be won. The tests fly a recorded three-star flight on each, for the nest and
  for the eyrie, which the page can also play back. A search that isn't in this project found those
  flights, so a change to the rules or to an island needs new ones.
- That a flight for the nest goes as it did before there was an eyrie. Its recordings drop the same
  rain on every strip.
- That the page keeps the choice of goal, and keeps each goal's scores apart, also with two tabs open.
  That it renews the way home and shows it in the gauge, and that no gauge is clipped on the fifteen
  sizes of screen. Pixels are checked for thin air's line, the approach and an outline, and for the
  approach and dusk's updrafts on the map. The tests also check the figures that place her on the
  eyrie, shrink a feeble stroke and stop a small cloud's marks.
- The page: that it passes on the keys, the mouse and touch, runs the day to its end, renews the
  forecast, and saves the player's own flight as it ends, under its own island, and never a
  recording. Its tests read back the gauges, the report and the saved scores, and check pixels of
  the bird, a cloud and the map's beats and rain. They check too that a held key can't end a pause,
  and that on fifteen sizes of screen the gauges and hints leave her in sight, along with the count
  of the cloud that she has just fed.
- Going back on the page: that B and the two buttons do it, that everything waits, and that the
  heading, the gauges, the picture and the report follow. That a day which is partly a recording
  isn't saved. That on the fifteen sizes of screen the prompt leaves her in sight, and the report's
  headline, loads and buttons are all in sight, with a mouse or a touch screen.
- That a key which is still down from before never sets her going, by thirteen ways to the nest at
  dawn, and never moves the report, for each key that scrolls or moves the focus.
- That the flight's buttons answer a tap just once, whenever another finger lands, slides or lifts,
  and that the other screens' buttons answer a second finger. The touch screen is an emulated one.
- That in high contrast, as Chromium emulates its light and dark themes, the gauges' pixels say what
  their words do, and the key's marks have the map's colors.
- That with a font size of 24, every button can be brought wholly into sight on the fifteen sizes of
  screen, and that a title which fits doesn't scroll.
- That less motion stills the title and stops the lightning, and that neither it nor the screen's
  size changes the weather or the score.
- That the title's subtitle stands out from whatever passes behind it.

The rest of the picture has only been looked at. The tests run the sound's code, but nobody has
listened to it.

## The code

| In site/src | |
|-|-|
| rules/ | The game, in whole numbers, with no vars or views. Begin with weather.stet and flight.stet. logbook.stet goes back a circuit. unaided.stet is only a proof, and its figures follow from her tuning |
| scene/ | The picture, which only reads a flight. Begin with scene.stet |
| game.stet, saved.stet | The page's state |
| app.stet and the other views | The controls, the title, the gauges and the report |
| fingers.stet | Taps on a button while another finger is down |

A page test can't force colors or set a font size, so two scripts in test/ drive the built site in
Chromium themselves, by way of test/chromium.py.

It uses Stet's look, icons, dialog, tooltips, shortcuts and data table. The beat keys don't go
through the shortcuts, which hear a press and not a hold, and the help names its four shortcuts in
a sentence and not on their sheet. The hints aren't toasts, since each has to go the moment that it
stops being true.
