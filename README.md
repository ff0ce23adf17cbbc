# Wings That Make Weather

This is a one-button game. An enormous bird circles an island four times, and her wingbeats raise
storms. Water the orchards, keep the hay dry, and leave her a way home. At dusk the island turns into
a map of every beat that she made and every drop that fell. There are five islands. Each can be flown
for the nest, or for the eyrie high above it, which is harder.

It's a web page written in Stet, and drawn on a 2D canvas. Stet's pages are experimental, and this
one has been tried only in Chromium.

## How to play

Run `stet run --watch` in this folder, and open http://127.0.0.1:8080. That needs Node 22.15 or later.

**Hold Space to beat her wings, and let go to glide.** The up arrow, the mouse's left button and a
finger work too. P or Escape pauses, B goes back a circuit, R starts over and M mutes.

A first flight takes under two minutes:

1. Click **Fly Pippin Isle**. She waits on the nest.
2. Tap Space to take off, and let her glide down to the lake.
3. After three seconds the hint says "Beat now!". Hold Space until it says "A storm is brewing." The
   gauge for Pippin Vale, the orchard downwind, now shows that rain is due.
4. From then on, hold Space whenever the hint says "Beat now!" or "Hold to beat", and otherwise let go.
5. After four circuits the report says "Home by dusk", with at least two of the three stars.

### Limits that you may meet

- P, B, R and M need a keyboard that types those letters.
- A double click on a button that puts her on the nest can set her going.
- "Updraft due" can show for an updraft that comes too late to use. Rarely, she's thrown up to the
  eyrie while the same gauge reads "None yet".
- On a screen of 320 by 568, "Fly it yourself" can cover the end of an island's name.

## The rules that must always hold

A *tick* is a thirtieth of a second, and a *strip* is one of the 72 equal parts of a circuit. A cloud
is *in reach* of a beat if it's near enough to take that beat's water. She's *under* a cloud wherever
its draft would reach, its very edge included, even if it's too young to have a draft.

1. **Clouds form only where a wingbeat meets enough moisture.** A downstroke lifts water just when
   the strip beneath her has enough mist, and only lakes and marshes have any. It lifts 4 units from
   down in the mist, or 2 from above it. Nothing else that she does changes the weather.
2. **Water that she lifts under a cloud goes to that cloud,** whether it's fair, brewing or raining.
   Under no cloud, it goes to the one in reach that a beat formed or grew last. With none in reach, it
   starts a new cloud at the very place of the beat.
3. **A cloud moves only by drifting, merging or being fed.** It drifts downwind, no faster than the
   wind. One that's fed ends up within six and a half strips of the beat, for each cloud that went
   into it.
4. **Clouds merge just when they touch,** two at a time, until none are left touching. The merged
   cloud holds the water of both, and lies between them, where their weights balance.
5. **A fair cloud starts to brew into a storm by itself just when it holds 10 units or more.** A cloud
   that doesn't merge gets older with every tick.
6. **Water is counted in whole units, and is kept.** Mist, clouds and landed rain always add up to the
   mist that there was at dawn. Her beats lifted all that has left the mist, and none goes back.
7. **The air sinks under a raining cloud,** rises under any other that's old enough, and is otherwise
   still. Thin air is the one exception.
8. **Thin air begins at a height of 6000, and only in a flight for the eyrie.** She's in it for a tick
   if she's that high as the tick begins. Downdrafts reach her there, but an updraft does only if
   it's *strong*, which is that of a cloud of 8 or more. A downstroke there lifts her just when she's
   in a strong updraft. Out of thin air, every downstroke lifts her.
9. **She begins a beat just when she's asked,** is between beats and has the strength for it.
10. **She is never below the ground.** Scraping it costs one of her three plumes, unless she has only
    just lost one. Short of her last circuit's end, she's grounded for good just when she has none.
11. **She is home just when she has flown all four circuits,** even if her third scrape comes in that
    very tick, and she's then at the nest. For the eyrie she must also finish at 7600 or higher. Any
    lower, she's "Short of the eyrie".
12. **On the five islands she never reaches the eyrie** unless, at some time that day, the strong
    updraft of a cloud that she raised has met her in thin air.
13. **The day always ends,** with her home, short or grounded and no storm left. Storms rain
    themselves out after she's down.
14. **Each field is judged by the rain that landed on it.** A drop lands on the strip under its
    cloud's middle, and no two fields share a strip. An orchard starts with no loads, and each unit
    ripens one until it has had what it wants. Hay starts with ten, and each unit spoils one until
    there are none.
15. **A flight earns each star exactly when it should:** one if she's home, one for at least four
    fifths of the loads, and one if every orchard has had enough and all the hay none.
16. **A score counts the whole day's rain,** even what's still to fall when she comes down. An island's
    best score keeps the most stars and the most loads of any score that's added to it, and no more.
    Adding one changes no other island's.
17. **The forecast of rain comes true** if she lifts no more water, and stays the same until she does.
18. **The way home comes true,** unless she lifts more water or is grounded. The *approach* is the last
    six strips of her last circuit, both ends included. An updraft is *due* just when she'll have
    passed under a strong one there by dusk, at any height. Once she's grounded, only one that she has
    already met counts. The clouds to outline are just those that will have a strong updraft at dusk.
19. **Going back returns her to the start of her circuit,** or of the one before if she's already
    waiting. She's then over the nest, still flying and never further along than she was, on the same
    island and for the same goal. Every beat up to there is kept. However often she goes back, the day
    is exactly one that's flown straight from dawn with the beats that were kept.
20. **The map and the report are true to the day.** The map is given every downstroke, at its own
    place and on its own circuit, and the strong updrafts that there were at dusk. The report is given
    the right counts of beats, of water lifted, of rain on orchards, on hay and elsewhere, and of
    water still in the sky.
21. **A flight for one goal never changes the other goal's scores.**

## The other rules

### Weather and flight

- A beat needs at least 4 units of mist beneath it.
- Light clouds drift faster than heavy ones. A cloud is old enough for an updraft after three seconds,
  and a merged one is as old as the older of the two.
- A storm brews for 18 seconds, and then drops a unit a second. Drops on the ground show the forecast.
- Each cloud shows a count of its water. For a second after a beat lifts some, or until the next that
  does, the count of the cloud that got it stays in sight. It waits at the screen's edge if the cloud
  has left, and moves down from under a hint, the heading or a button.
- She has strength for ten beats. Gliding gives it back, twice as fast in an updraft and not at all in
  a downdraft. A dotted line shows where a glide would take her.
- For a second and a half after a scrape, another doesn't count.
- Hints on flying come only on the first island. If several apply, the one that's shown is the highest
  in the table in site/src/rules/coach.stet.

### The eyrie

- The goal is chosen on the title. The page opens on the nest, and the choice stays until it's changed
  there. The heading and the report say which it is.
- The eyrie is on a spire beside the nest, which she can't hit. If she's short of it, she comes down
  at the nest, and loses only the star for getting home.
- A dashed line marks thin air, and the rising marks of a cloud that isn't strong stop there. A beat
  that doesn't lift her looks feeble, but still costs strength and lifts water.
- The approach is marked in violet all day, up to the eyrie's height, and on the map. Each outline is
  drawn where its cloud will be at dusk. The **Way home** gauge reads "Updraft due" or "None yet".
- The eyrie's three hints come on every island. One follows a beat in thin air that lifted neither her
  nor any water. In the last quarter of each circuit another says if there's no way home yet, and on
  the last circuit the third says to climb if there is.

### Going back a circuit

- **Back a circuit** is in the pause dialog and on the report. B and R work everywhere but on the title
  and in the dialogs.
- A circuit starts at dawn, or at the end of tick 720, 1440 or 2160. The tick that ends a circuit
  belongs to that circuit. Once she's down, her circuit is the one that she finished or came down on.
  Going back to dawn is the same as starting over.
- The gauges, the picture, the report and the map show only the flying that was kept.
- Everything then waits, as it does at dawn, and the heading names the circuit that's about to be
  flown. A fresh press sets her going, and asks for a beat.
- It's free, as often as you like, and the finished day earns its stars and loads as usual.

### Scores and recordings

- Each island has a best score for each goal, which is kept in the browser as soon as she's down, and
  stays if she then goes back. The title shows those of the chosen goal. Scores that were saved before
  there was an eyrie are the nest's.
- The report offers a recording of a perfect flight, for that island and goal. Its score isn't saved.
- Going back in a recording hands her over to you. While any of the recording's circuits are kept, the
  report says "partly as recorded", and the day's score is shown but not saved.

### Keys, touch and the browser's settings

- A key that's still down from before never sets her going, works a shortcut again, ends a pause or
  moves the report. In flight, a beat key that was held through a pause beats at its next repeat.
- Leaving the window while she's flying pauses her.
- The report stays at its top until you scroll it, with the wheel, a finger or a fresh press of a key.
- Every button answers a tap just once, whether or not another finger is down, and that tap asks for
  no beat.
- In high contrast, which is the browser's forced colors, the gauges take the theme's colors. The beats
  and plumes that she has left are filled in, and the rest are outlined. A field's bar is solid for its
  loads, and striped for what's due. The marks in the map's key keep the map's own colors.
- When large text makes the title taller than the window, the wheel or a finger scrolls it. It has no
  scroll bar, since that would take width from its buttons.
- For someone who has asked for less motion, the title's picture is wholly still, and lightning is
  drawn on no screen. A flight still moves. The setting is followed without a reload.

## What is proved, and what is only tested

**Rules 1 to 20 are proved** of the code in site/src/rules, for any play, and all but rule 12 for any
island. The proofs stop here:

- They don't cover the page, so it isn't proved that it draws, shows and saves what the rules give it.
  The compiler checks only that it saves nothing except by adding a score or muting.
- They say nothing of a tick that panics, which is to say stops on a fault in the code. The tests fly
  whole days on generated islands, in any wind, and have met none.
- When three or more clouds touch at once, they don't say which two merge first. That merging never
  makes a cloud younger is proved of the step that joins two, and only tested of the weather.
- They take the tuning as the code has it. That means how much mist is enough and how high it lies, a
  cloud's width and speed, a beat's reach, the times of updrafts, storms and scrapes, and how fast she
  climbs, sinks and rests.

**These things are only tested:**

- Tests without a page check the tuning, the islands' ground, heights and nests, the hints, the dotted
  line, the cues for sounds, and that rain is drawn where it lands.
- Each island can be won, since the tests fly all ten recordings. A search that isn't in this project
  found those flights, so a change to the rules or to an island needs new ones.
- The page is played in Chromium, with keys, a mouse and an emulated touch screen. The tests read back
  the gauges, the report and the saved scores, also with two tabs open, and that's how rule 21 is
  checked. They cover going back, held keys, second fingers and less motion.
- On fifteen sizes of screen, the gauges are whole, and they and the hints leave her and the fed
  cloud's count in sight. The report's headline, loads and buttons are in sight too.
- Pixels are checked for the bird, a cloud, the eyrie's guides, the map's marks and the title's
  subtitle, and for the gauges in emulated high contrast. With a font size of 24, every button can be
  brought into sight.

The rest of the picture has only been looked at. The tests run the sound's code, but nobody has
listened to it.

## The code

    stet test           # runs the tests, some of them in Chromium
    stet test --scripts # runs the scripts in test/ too, which need Python 3
    stet prove          # proves the claims
    stet release        # writes the site to site/dist

| In site/src | What it holds |
|-|-|
| rules/ | This is the game, in whole numbers, with no vars or views. Begin with weather.stet and flight.stet. logbook.stet knows her circuit and whether she's waiting, and goes back. unaided.stet is only the proof of rule 12, and says what to do after retuning her. |
| scene/ | This is the picture, which only reads a flight. Begin with scene.stet. |
| game.stet, saved.stet | These hold the page's state. |
| app.stet and the other views | These are the controls, the title, the gauges and the report. |
| held_keys.stet, fingers.stet | These deal with a key that's still down, and with a tap while another finger is down. |
| player.tests | This has the helpers that the page tests share. |

A page test can't force colors or set a font size, so two of the scripts drive the built site in
Chromium themselves, by way of test/chromium.py.

The page uses Stet's look, icons, dialog, tooltips, shortcuts and data table. The beat keys don't go
through the shortcuts, which hear a press and not a hold, and the help names its four shortcuts in
a sentence and not on their sheet. The hints aren't toasts, since each has to go the moment that it
stops being true.
