# Reviews

## 2027-01-09, of 7c77b6d

One small bug, in how the report is shown. I found no wrong count or score, no lost save and no panic.

### What I tried

All of it was on the built page, in Chromium. I didn't listen to the sound.

- 360 days of random play to their end, on the five islands and for both goals, going back 786 times
  from the flight, the pause dialog, the evening and the report. The gauges, the reports and the saved
  scores all agreed with a separate model of the rules.
- Storage that's full, blocked or cut short. Held keys, Caps Lock, two mouse buttons, touch, a double
  click, dark mode, and windows down to one pixel.
- The gaps that README.md names. Three clouds never merged at once in some 40,000 flights of the
  model, so I didn't see that on the page.

### Bug: a beat key that's still held scrolls the report's headline and loads out of sight

- **Input:** In a window of 640 by 400, fly Pippin Isle for the nest. Hold Space from take-off until
  the report has appeared, with the key repeating as a keyboard's does.
- **Right answer:** The report shows "Home by dusk" and "10 of 54 loads harvested" along with its
  buttons. TICKET.md asks for that on all fifteen sizes of screen, and its cases 1 and 3 hold the key
  to the end. The player hasn't asked to scroll.
- **What it did:** The report scrolled itself to the bottom. It showed the fields, the map's key and
  the buttons, but not the headline, the loads or the stars. Scrolling up brings them back.
- **How widely:** One repeat of the key hides the headline on 13 of the fifteen sizes, which is all
  but 700 by 600 and 1280 by 600. It's hidden at 1280 by 600 too after holding Space all day for the
  eyrie on Haymaker's Rest.

### For the owner to decide

1. **A day that's taken over from a recording earns stars that aren't kept.** Watch Pippin Isle's
   perfect flight for the nest, press B on circuit 4, and begin beats at 2160, 2280, 2330, 2380, 2455,
   2470, 2610, 2660, 2830, 2845 and 2860. The report shows three stars and 54 loads, and the title
   still shows none and 10. The prompt warns of that while she waits, but the report says only
   "partly as recorded". README.md already asks whether it should count.
2. **"Updraft due" can show for an updraft that's no use.** For the eyrie on Contrary Isle, begin beats
   at 0, 96, 145, 167, 220, 235, 250, 281, 405, 422, 462, 560, 590, 635, 654, 705, 759, 818, 855, 940,
   955, 970, 985, 1058, 1100, 1132, 1238, 1353, 1369, 1395, 1475, 1517, 1594, 1621, 1638, 1663, 1700,
   1717, 1836, 1895, 2010, 2061, 2095, 2186, 2244, 2334, 2390, 2411, 2426 and 2446. The gauge reads
   "Updraft due", but the updraft meets her for just one tick of the approach. In the model, a search
   of the last 220 ticks, lifting no more water, got her no higher than about 6500 of the 7600 that
   she needs. That's within README.md's rule, and it came up in 12 of 2,662 flights with an updraft
   due. I also saw the reverse, home on "None yet", which TICKET.md accepts.
3. **A double click on "Back a circuit" skips the wait.** In the pause dialog, the first click goes
   back and the second sets her flying. Going back again costs nothing.
4. **Pause ignores a second finger** while the first is beating, with emulated touch. It works once
   the first is lifted.

## 2027-01-09, a second review, of 204475f

One more small bug, in going back to dawn. I found no wrong count or score, no lost save and no
panic. The program hasn't changed since the review above, so what that found is still open.

### What I tried

I looked where the first review didn't. All but the last item was on the built page, in Chromium.

- The map. I pressed the keys for all ten perfect flights, and each map drew just the beats and the
  drops that its report counts.
- The sound of two days, rendered and measured but not heard. It doesn't clip or run on, and a muted
  day makes none.
- The title, the pause dialog and a recording's gauges on the fifteen sizes, with a mouse and with
  touch. Large text, high contrast, a Russian keyboard, and where the focus goes after a pause.
- Leaving in mid-flight and coming back by the browser's Back, after another tab had saved a score.
  She was paused, and both scores were kept. So was a saved score for an unknown island.
- A day on the real clock, which took 96 seconds, and days begun at 24, 60 and 144 frames a second.
  The title left running for 32 minutes of game time, and 300 pauses and restarts.
- README.md's gaps about merging, in a scratch test of the rules. The ten perfect flights have three
  merges, and none made a cloud younger. Three clouds that touched at once gave the same cloud in
  either order.

### Bug: after going back to dawn, a key that was already down sets her flying

- **Input:** Fly Pippin Isle for the nest, and hold Space throughout, with the key repeating as a
  keyboard's does. After ten seconds, click Pause and then "Back a circuit" with the mouse. This is
  TICKET.md's case 1, a circuit earlier.
- **Right answer:** She waits on the nest. TICKET.md lists dawn among the places that she returns to,
  and says "Everything then waits". README.md adds that a fresh press sets her going, and "A key that
  was already down doesn't."
- **What it did:** She took off at the key's next repeat, and went on beating. Three seconds later she
  was over the first lake, with strength for three beats.
- **How widely:** With Space or the up arrow, when going back from as late as tick 720. From tick 721
  she waits, as she should. "Start over" takes off in the same way, so if "At dawn it's the same as
  starting over" is meant to allow this, it's README.md's sentence that is wrong.

### For the owner to decide

1. **In high contrast, the plumes gauge always shows three.** With forced colors emulated, as for
   Windows' contrast themes, take off on Pippin Isle and glide until she has scraped twice. The two
   lost plumes are as black as the one that's left. The strength gauge is barely visible too, and the
   map's key loses its marks.
2. **With large text on a small screen, the last islands are off the title, which doesn't scroll.**
   Set the browser's font size to 20, in a window of 320 by 568 or 568 by 300, or to 24 at 640 by 400.
   Dry Teeth is below the edge, and the wheel doesn't bring it up. Tab does, and "Next island" still
   leads there.
3. **P doesn't pause on a Russian keyboard,** where that key types "з". Escape pauses too, but neither
   README.md nor the help says so.
4. **"Fly it yourself" covers the end of "Haymaker's"** in the heading, during that island's recording
   on a touch screen of 320 by 568.
