# Cells That Mark Places

Some cells in a rat's brain fire only when the rat is at a particular place. This page lets students
see that for themselves. It invents an hour of firings from forty cells while a rat runs up and down
a three-meter track, maps where each cell fires, and then reads the rat's place back from the
firings alone. It's written in Stet, and runs in the browser with no server.

## Try it

    stet run --watch

1. Open http://127.0.0.1:8080, and scroll to "How well can the place be read?". With all forty
   cells, the place that's read misses the true one by 3 cm on average.
2. Press "Ignore its cells". That leaves out the 13 cells whose favorite places are in the marked
   stretch, from 100 to 200 cm. The average miss rises to 15 cm, and the lines under the button show
   that the reading fails just where those cells were needed:

       In the stretch: 26 cm average miss, 99% read
       Elsewhere: 4 cm average miss, 100% read

3. Press "Everything" to bring them all back.

Then follow the tour's six stops along the top, or press Play. Drag the plots to move, and
double-click, pinch or Ctrl-scroll to zoom, from the whole hour down to a tenth of a second. Click
to place the playhead, and on a cell's lane of firings to choose that cell. Drag the gold cursors,
or type two times, to count the firings between them. "How it works" has the method and the keys.

## Words

- A **run** is a trip along the track, and all other time is a **rest**.
- A **bin** is 5 cm of the track. A cell's **map** has its rate of firing in each bin and direction,
  and its **favorite** is the place where that stands out.
- The **decoder** reads the place from the cells that it **hears**. A **step** is the short time
  that goes into one reading, and a **miss** is how far that reading is from the rat. The **score**
  sums up the misses of all the runs.
- A **burst** is a moment of a rest when many cells fire together. It's a **sweep** if the place
  that's read races along the track.
- A **lamp** is a cell's dot under the track, which lights when the cell has a say in the reading.

## What's proved, and what's only tested

    stet prove             # proves the claims
    stet test --scripts    # runs the tests, which takes some minutes and needs Chromium and Python
    stet release           # proves and tests, and then writes the site to site/dist

It's proved that rates allow for the time spent at each place, that no run is read with its own
maps, and that the count is exact. Below, a sentence that ends in "(proved)" holds for every
recording and choice, with smoothing or without. The other rules are only tested.

The proofs are about the figures, and not the screen. All that's drawn, worded or sounded is only
tested, and so is that each control passes on the right cell, place or time. So is the decoder's
arithmetic, against Bayes' rule worked by hand and against the invented rat.

It's also proved that inventing an hour never panics, and nor does analyzing one, which always ends.
In the rest of the page's code no index, sum or range can fail, but for three counters that go up by
one. The proofs stop at Stet's widgets and the browser, suppose that memory doesn't run out, and
rest on Stet's experimental model of a page.

## The rules

The rules in bold must always hold, and the sentences after each say what's proved of it. The first
three are the brief's own.

**Rates allow for the time spent at each place, and unvisited places stay blank.** The maps hold
exactly the time and the firings of the chosen runs, placed by the camera's latest frame, and a rate
is firings divided by time (proved). A bin is blank just when the rat was never there in those runs,
and is then never the decoder's answer (proved). So a place where it only rested is blank.

**A run is never decoded with maps built from that same run.** It's read with the maps of the other
chosen runs, which would be the same whatever had happened in it (proved). The compiler doesn't let
the decoder see the rat's route, which only decides where runs begin and end.

**The count between the cursors is exact at every zoom.** It's the number of firings from the first
cursor up to, but not including, the second (proved). Only their own controls, going to a run or a
sweep, and most stops of the tour move the cursors. The compiler checks who calls the function that
sets them, and since code could get round that, it's tested through every kind of zoom too.

### Runs and rests

- The runs are just the times when the rat keeps up 5 cm a second one way, for as long as it does,
  and gets at least 30 cm, with speed measured over the 200 ms round each frame (proved). They're
  tested to be its real trips.
- Runs and rests fill the hour, bursts and quiet periods fill each rest, and steps fill each of
  those, with no overlap (proved). A step is 200 ms in a run, 500 ms in a quiet period and 20 ms in
  a burst.
- A gate shuts the last 90 cm for the first 15 minutes, and a narrow bridge slows the rat. The count
  of runs for "Before the gate opened" is of just those that were over by then (proved).

### Favorites, lanes and lamps

- If places tie for a cell's favorite, an eastward one comes first, and then the westmost. A
  favorite has a direction just when the rat has passed within a bin of it both ways (proved).
- While the maps on show are from fewer than ten runs, the chosen cell's card, if it gives a
  favorite, adds "From so few runs, this may be chance." The favorite is found in the usual way.
- Every order of the lanes has each cell once, and "By place" goes from east to west (proved).
- A cell's lamp is under its favorite place. Lamps that share a place hang one below another, in the
  order of their cells. No two are given the same row there (proved). The picture grows to hold
  them, and from 320 to 1920 pixels wide no lamp overlaps another, the words or the controls.
- Sound gives a note to each firing of a cell with a favorite, or in the spotlight to the chosen
  cell's alone. A cell with no favorite has no lamp, though it has a say if it's heard.

### Readings and sweeps

- **The cells name a place only if it's likelier than every other.** The decoder checks each step
  for a tie, so a reading's bin has the highest chance alone (proved). A step has no reading if no
  heard cell fired, no place was visited, all visited places and directions tie, or two bins tie for
  likeliest. Otherwise it's read (proved). Chances within one part in a billion tie, and a bin's two
  directions may tie.
- The decoder goes by which cells fired, and not by how fast they all did, so the same maps serve
  for runs and sweeps, and one cell alone never gives a reading.
- Readings are in order, a lookup by time finds the right one, and no sweep is in a run (proved).
- A sweep's ends are those of a line that's fitted through its readings. Where the rat has only gone
  one way, a reading has no vote on whether its sweep is forward or reverse. With no votes, or a
  tie, it's "forward or reverse".

### Misses

- **Every step of every run, in the maps or not, is in exactly one bar of "Average miss along the
  track" and one of the two lines under it.** It counts where the rat was at its middle, and none is
  lost or counted twice (proved).
- Each of those, and the score, gives the average miss of its steps that were read, and has none
  just when none was (proved). Pairing a step with its reading is only tested, as are each run's
  miss and the percent read, which is of the steps' time and is rounded down.
- A place with no step is hatched. A place or a run whose steps all went unread has a dashed mark of
  the chart's full height.

### Ignoring cells

- **An ignored cell has no say.** A step is read the same whatever the ignored cells fired, then or
  at any other time, and every heard cell's firings count (proved).
- Only the decoder ignores a cell, so its map and favorite stay (proved). So do its firings, its
  sound and its place among the lanes. It still counts between the cursors and in finding bursts, so
  it can change how a rest is cut into steps. Its lane is dimmed and has a cross, and its lamp is
  hollow and never lights.
- "Ignore" on a cell's card, the key I and its "Heard" box each ignore it or hear it again. That
  changes no other cell (proved).
- The stretch includes its west end but not its east, and its cells are just those with a favorite
  in it (proved). "Ignore its cells" adds them, by the maps on show, and is disabled if there are
  none to add. Moving the stretch or the runs changes no cell.
- "Cells to listen to" shows how many are heard, and moving it to N hears just the first N. The
  three presets under it, such as "Everything", and the tour's "Use everything" ask for all forty
  (proved).
- The controls change at once, and the lanes, lamps and figures follow together when they're ready.

### Smoothing

- **A student can get a smoothed rate from the plain sums.** While "Smooth" is pressed, a bin's rate
  is the firings in it and its neighbors, in the same direction, divided by the seconds spent in
  them (proved). A bin at an end has one neighbor, an unvisited neighbor adds nothing, and an
  unvisited bin stays blank (proved).
- The maps, the card, the notebook's top rate and the decoder all use those rates. The decoder is
  given smoothed maps just when they're on show, and no favorite or direction changes (proved).
- "Smooth" changes no other choice, and the presets, "Use everything" and the choices of cells leave
  it alone (proved). Nothing else changes it but a new rat, and the tour doesn't warn of it.
- The button changes at once, and the maps, the figures and the word "smoothed" follow together.

### The pointer and swipes

- A swipe up or down only scrolls, wherever it starts, and a passing pointer chooses nothing.
- On a slider, a chart, the strip of the hour or the plots, a finger or a pen does nothing until it
  lifts, which is a tap, or has gone over 15 pixels and more across than up or down, which is a
  drag. On the cursors' bar it's followed at once, and the cursors go back if the page scrolls.
- A finger's press is never taken for a drag before it has gone further across than up or down, or
  after it's taken for a swipe (proved).
- In "How cell N's map is made", a place is picked by its slider, or by a click, a tap or a drag on
  a chart. The place and direction stay until another cell, other runs or a new rat send them back
  to the cell's favorite.

### The view and the tour

- The view stays inside the hour (proved), and the playhead goes no later than 59:59.999. G pauses
  at the first cursor, and centers the view on it if it's off the screen.
- Going to a run or a sweep moves the cursors to its ends, even if they were typed.
- The lanes, the maps and the readings are drawn at each of the browser's zooms, from 25% to 500%.
- The tour keeps the student's runs, cells and chosen cell. Pressing the open stop, by a click,
  Enter or Space, sets it up again. "One cell" says so if the chosen cell has no favorite.
- A warning is called for just when a run isn't in the maps on show or a cell is ignored (proved).
  Every stop then begins with it. "Use everything" restores them and then sets up the open stop,
  unless less has been asked for in the meantime.

### Rats

- The maps, readings and score on show always belong to the rat on show (proved).
- The rats are the same for everyone and come in the same order. No two have one name, so the ninth
  is Askeladd 2.
- "Another rat" and "Previous rat" count from the rat that was last asked for, and ask for all its
  runs and cells, unsmoothed (proved). The page ends up with the last rat and choices that were
  asked for. That rat starts afresh, even if it was on show, with the stretch at 100 to 200 cm.
- Choices go only to the rat on show, and only while no other is on its way (proved). Meanwhile the
  controls for runs, cells, the stretch and smoothing are disabled, as is "Use everything", and I
  does nothing.

## Known limits

- Stet's pages are experimental. This one has been tried only in Chromium, and touch only in its
  emulation. Nothing is saved, and the page is always dark.
- The favorites match the invented ones with all the runs of the first twelve rats. With fewer runs,
  a cell can get one by chance, and ten is no guarantee: Askeladd's runs 21 to 60 give cell 2 a
  false one.
- With everything used and no smoothing, at least 85% of the first three rats' invented sweeps are
  found, and at most 2% of those found are false or of the wrong kind. A few later rats have
  slightly more wrong, and with less to go on far fewer are found. With few runs, smoothing can make
  the score worse.
- A nudge of "Cells to listen to" replaces a hand-picked set of cells, with no undo.
- A trackpad's turn that's more sideways than down pans the plots.

## The code

All of it is in `site/src`. `invent/` makes up the hour, and `rules/` analyzes it from the route and
the firing times alone. `screen/` works out what's shown and what a press means. Those have no vars
or views. `state/` has what the person has chosen, and `views/` draws it. A new control is safe from
swipes if it's built on `views/sliders.stet` or `views/areas.stet`.

Tests sit beside what they test, and what reaches across the page is in `ignoring.tests`,
`smoothing.tests`, `rats.tests` and `swipes.tests`. Their helpers are in `browsing.tests`. The slow
models of the decoder, the bursts and the score are kept apart from the code that they check. The
scripts in `test/` drive Chromium for what a page test can't do: sound, Ctrl-scroll, and going over
the whole page or every pixel.

The page uses Stet's look, icons, tabs, dialog, tooltips, shortcuts, range slider, data table and
gestures. It leaves out extra/zoomable, which scales a finished picture both ways, since these plots
zoom only in time and are drawn afresh. The cursors aren't a range slider, since they stand on the
plots' own axis and may be off the screen. It leaves out extra/panes because each map has to stay
level with its lane.
