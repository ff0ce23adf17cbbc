# Reviews

## 2027-01-09, of 7c77b6d

One small bug, in how the report is shown. I found no wrong count or score, no lost save and no panic.

### What I tried

All of it was on the built page, in Chromium. I didn't listen to the sound.

- 360 days of random play to their end, on the five islands and for both goals, going back 786 times
  from the flight, the pause dialog, the evening and the report. The gauges, the reports and the saved
  scores all agreed with a separate model of the rules.
- Storage that's full, blocked or cut short. Held keys, Caps Lock, two mouse buttons, touch, a double
  click, dark mode, and windows down to one pixel.
- The gaps that README.md names. Three clouds never merged at once in some 40,000 flights of the
  model, so I didn't see that on the page.

### Bug: a beat key that's still held scrolls the report's headline and loads out of sight

- **Input:** In a window of 640 by 400, fly Pippin Isle for the nest. Hold Space from take-off until
  the report has appeared, with the key repeating as a keyboard's does.
- **Right answer:** The report shows "Home by dusk" and "10 of 54 loads harvested" along with its
  buttons. TICKET.md asks for that on all fifteen sizes of screen, and its cases 1 and 3 hold the key
  to the end. The player hasn't asked to scroll.
- **What it did:** The report scrolled itself to the bottom. It showed the fields, the map's key and
  the buttons, but not the headline, the loads or the stars. Scrolling up brings them back.
- **How widely:** One repeat of the key hides the headline on 13 of the fifteen sizes, which is all
  but 700 by 600 and 1280 by 600. It's hidden at 1280 by 600 too after holding Space all day for the
  eyrie on Haymaker's Rest.

### For the owner to decide

1. **A day that's taken over from a recording earns stars that aren't kept.** Watch Pippin Isle's
   perfect flight for the nest, press B on circuit 4, and begin beats at 2160, 2280, 2330, 2380, 2455,
   2470, 2610, 2660, 2830, 2845 and 2860. The report shows three stars and 54 loads, and the title
   still shows none and 10. The prompt warns of that while she waits, but the report says only
   "partly as recorded". README.md already asks whether it should count.
2. **"Updraft due" can show for an updraft that's no use.** For the eyrie on Contrary Isle, begin beats
   at 0, 96, 145, 167, 220, 235, 250, 281, 405, 422, 462, 560, 590, 635, 654, 705, 759, 818, 855, 940,
   955, 970, 985, 1058, 1100, 1132, 1238, 1353, 1369, 1395, 1475, 1517, 1594, 1621, 1638, 1663, 1700,
   1717, 1836, 1895, 2010, 2061, 2095, 2186, 2244, 2334, 2390, 2411, 2426 and 2446. The gauge reads
   "Updraft due", but the updraft meets her for just one tick of the approach. In the model, a search
   of the last 220 ticks, lifting no more water, got her no higher than about 6500 of the 7600 that
   she needs. That's within README.md's rule, and it came up in 12 of 2,662 flights with an updraft
   due. I also saw the reverse, home on "None yet", which TICKET.md accepts.
3. **A double click on "Back a circuit" skips the wait.** In the pause dialog, the first click goes
   back and the second sets her flying. Going back again costs nothing.
4. **Pause ignores a second finger** while the first is beating, with emulated touch. It works once
   the first is lifted.
