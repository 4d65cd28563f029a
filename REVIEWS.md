# Reviews

## 2027-01-09, at 377632f, after the "Smooth" ticket

**No bug found.** I tried the built page in Chromium, at widths from 390 to 1920 pixels.

- I made about 1,700 random choices, many before the last had finished: smoothing, runs, cells,
  presets, the tour and changes of rat. In over 500 states of the first three rats, the page agreed
  with a separate model, written from the firing times and the route. That covered the sum, its three
  charts, the top rates, the score's miss and percent, the two lines and the count. The model reads
  each run with the other runs' maps.
- The smoothed maps' pixels follow the rates, and are blank just where the rat never ran. Smoothing
  moves no lamp or lane, and a second press puts every canvas back as it was.
- I also tried the count at each step of zoom, odd typed times, 0 to 3 cells, maps from one run,
  sorting each column, a table that shrinks while scrolled, the keyboard, touch, 40 quick presses of
  "Smooth", rats 1 to 25, going offline, and a browser with no workers.
- With everything used, the first eight rats have at least 90% of their replays found, and under 1%
  of their sweeps wrong, smoothed or not. I didn't try sound, or another browser.

### For the owner to decide

1. **The picked place is easily lost on the way to "Ignore".** Pick Eastward and 175 to 180 cm. Move
   the mouse straight from "Smooth" to "Ignore" on the card, and it crosses the charts, so the sum is
   now for 125 to 130 cm. On a phone, a swipe that starts on a chart scrolls the page and picks a place
   too. Ignoring itself leaves the pick alone, as the ticket asks. Likewise, a swipe that starts on the
   strip of the whole hour moves the plots, in my try from 16:21 to 9:23.
2. **One nudge of "Cells to listen to" throws away a hand-picked set of cells.** Press "Ignore its
   cells", which ignores 13, and then the right arrow on that slider. Now cells 29 to
   40 are ignored instead. README.md says so, but the page gives no warning and has no undo.
3. **With few runs, smoothing can make the score worse.** Peer's runs 1 to 3 give a miss of 32 cm and
   132 sweeps, and smoothed they give 35 cm and 72. The help says that smoothing blurs a peak, but not
   that it can cost sweeps, so a student may take this for a fault.
