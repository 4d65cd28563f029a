# Reviews

## 2027-01-09, at 377632f, after the "Smooth" ticket

**No bug found.** I tried the built page in Chromium, at widths from 390 to 1920 pixels.

- I made about 1,700 random choices, many before the last had finished: smoothing, runs, cells,
  presets, the tour and changes of rat. In over 500 states of the first three rats, the page agreed
  with a separate model, written from the firing times and the route. That covered the sum, its three
  charts, the top rates, the score's miss and percent, the two lines and the count. The model reads
  each run with the other runs' maps.
- The smoothed maps' pixels follow the rates, and are blank just where the rat never ran. Smoothing
  moves no lamp or lane, and a second press puts every canvas back as it was.
- I also tried the count at each step of zoom, odd typed times, 0 to 3 cells, maps from one run,
  sorting each column, a table that shrinks while scrolled, the keyboard, touch, 40 quick presses of
  "Smooth", rats 1 to 25, going offline, and a browser with no workers.
- With everything used, the first eight rats have at least 90% of their replays found, and under 1%
  of their sweeps wrong, smoothed or not. I didn't try sound, or another browser.

### For the owner to decide

1. **The picked place is easily lost on the way to "Ignore".** Pick Eastward and 175 to 180 cm. Move
   the mouse straight from "Smooth" to "Ignore" on the card, and it crosses the charts, so the sum is
   now for 125 to 130 cm. On a phone, a swipe that starts on a chart scrolls the page and picks a place
   too. Ignoring itself leaves the pick alone, as the ticket asks. Likewise, a swipe that starts on the
   strip of the whole hour moves the plots, in my try from 16:21 to 9:23.
2. **One nudge of "Cells to listen to" throws away a hand-picked set of cells.** Press "Ignore its
   cells", which ignores 13, and then the right arrow on that slider. Now cells 29 to
   40 are ignored instead. README.md says so, but the page gives no warning and has no undo.
3. **With few runs, smoothing can make the score worse.** Peer's runs 1 to 3 give a miss of 32 cm and
   132 sweeps, and smoothed they give 35 cm and 72. The help says that smoothing blurs a peak, but not
   that it can cost sweeps, so a student may take this for a fault.

## 2027-01-09, at d1cfa6d, a second look

**Two small bugs, both in the drawing.** I found no wrong figure. I looked where the review above
didn't, in the built page in Chromium, with its animations on.

- Sound, through a real audio context, from 18 times slower to 60 times faster. It never clipped (the
  peak was 0.89), and it stops when it's turned off.
- The keys as Norwegian, French and American keyboards send them, with Caps Lock, inside the help and
  after the focused button is disabled. Also Tab between the typed times, the end of the hour, quick
  presses of the next and previous sweep, and drags that end outside or with the other button down.
- 25 real drags of the runs' slider, some slow enough for a result to arrive midway, since the last
  review's script had trouble there. The slider, its words and the readout's count of runs agreed.
- "Use everything" and then at once "Another rat", going back to the page while a rat is on its way,
  a reload, the browser's zoom from 25% to 200%, a width of 320 pixels, and 90 rats in one tab. The
  page didn't slow down, and its JavaScript heap didn't keep growing.
- Rats 1 to 300, by calling the rules directly, with everything used and no smoothing. Every place
  cell's favorite is within 10 cm of the invented one and has the right direction, and no other cell
  has one. At most 2% of the sweeps are wrong, and the tour's sweep is always a real replay.

I didn't try another browser or a screen reader.

### Bugs

1. **An ignored cell's lamp looks lit where two lamps are on one spot.**
   - Input: press "Another rat", for Solveig. Choose cell 25 and press "Ignore". Type 15:59.722 in
     "From", leave the field and press G.
   - Right answer: cell 25's lamp is seen to be hollow and dark. README.md says that an ignored cell's
     lamp "is hollow and never lights", and the help says that the lit lamps are the cells that had a say.
   - What it did: there's one lamp to be seen at 218 cm. It has cell 25's broken ring, and it's filled
     and glowing. The light is cell 33's, whose lamp is on just the same spot, so a student would think
     that the ignored cell still has a say. The reading itself isn't affected.
   - With everything used, rats 2, 6 and 9 of the first ten have such a pair. With fewer runs it's
     usual: Askeladd has two pairs after "Before the gate opened", and three lamps on one spot after
     "Just the first run".
2. **With the browser zoomed out to 33% or 25%, the lanes are empty.**
   - Input: on a screen of ordinary density, open the page and set the browser's own zoom to 33%.
   - Right answer: a tick for each firing, as at 50%. The count between the cursors is 573 there.
   - What it did: not one pixel of the forty lanes is drawn, though the plot of the rat's place is. A
     reload doesn't help, and the ticks come back at 50%. Few people will zoom out so far.

### For the owner to decide

1. **With very few runs, a cell that fires everywhere can be given a favorite place.** For Askeladd,
   "Just the first run" puts cell 2 at 188 cm and cell 31 at 98 cm, though neither has a place. Cell 2
   is the one that the ticket uses as having none. It's chance, and may be a fair lesson, but the card
   shows no doubt about the place. README.md's tested rule, that the favorites are the invented ones,
   doesn't say that it needs many runs.
