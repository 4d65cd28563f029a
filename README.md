# Cells That Mark Places

Some cells in a rat's brain fire only when the rat is at a particular place. This page invents an
hour of firings from forty cells while a rat runs up and down a three-meter track. It then does what
a lab would: it separates runs from rests, maps each cell by place and direction, sorts the cells so
that sequences appear, and reads the rat's place back from the firings alone. That includes the
quick sweeps along the track that the cells make while the rat sits still.

It's written in Stet, and runs in the browser with no server. Stet's pages are experimental, and this
one has been tried only in Chromium.

    stet run --watch       # serves it at http://127.0.0.1:8080
    stet prove             # proves the claims
    stet test --scripts    # runs the tests, which takes a few minutes and needs Chromium and Python
    stet release           # writes the site to site/dist

## Using it

- Follow the six stops along the top, or press Play. Pressing the open stop, by a click, Enter or
  Space, sets it up again. Sound gives a note to the firings of each cell that has a favorite place,
  or in the spotlight to the chosen cell's alone.
- Drag the plots to move, and double-click, pinch or Ctrl-scroll to zoom, from the whole hour down to
  a tenth of a second. Click to place the playhead, and on a lane to choose its cell.
- Drag the gold handles, or type two times, to count the firings between them. G pauses with the
  playhead at the first, and centers the view on that moment if it's off the screen.
- Further down, see how a map is worked out, give the decoder fewer runs or cells, and browse the
  cells, runs and sweeps. "How it works" has the method and the keys.
- Press "Smooth", in "How cell N's map is made", to work every rate out over 15 cm. It shows most
  with few runs.
- Have the decoder ignore a cell by "Ignore" on its card, the key I or its "Heard" box in the
  notebook. Or choose a stretch of the track and press "Ignore its cells". "Average miss along the
  track" and the two lines under it show where the reading then fails.

## The rules, and how they're checked

The proofs are about the figures, and not about the screen. All that's drawn or worded is only
tested, by page tests that read back figures, shapes and pixels. So is that each control acts, and
passes on the right cell, place or time. The decoder's arithmetic is only tested too, against Bayes'
rule worked by hand and against the invented rat. Each rule below is proved with smoothing and
without.

**Rates allow for the time spent at each place, and unvisited places stay blank.** It's proved that
the maps hold exactly the time and the firings of the chosen runs, by 5 cm bin and direction, with
the rat's place taken from the camera's latest frame. A rate is proved to be firings divided by time.
A place is proved to have no rate just when the rat was never there in those runs, and such a place
is never the decoder's answer. (`rules/tally.stet`, `rules/maps.stet`, `rules/study.stet`)

**A student can get a smoothed rate from the plain sums.** It's proved that a smoothed sum adds up
the plain sums of its bin and of those on either side, in the same direction, and that the map's rate
is that sum's answer. Without smoothing, the sum is the bin's own. It's also proved that smoothing
changes no favorite place or direction, and that the decoder is given smoothed maps just when the
maps on show are smoothed. That the decoder then uses the smoothed rates is only tested, as are the
top rate and the rounding. (`rules/maps.stet`, `rules/favorites.stet`, `rules/study.stet`)

**A run is never decoded with maps built from that same run.** It's proved that each run is read with
the maps of the other chosen runs, whichever cells are heard. Those maps are proved to be the same
wherever the rat had been in that run, and whichever cells had fired. The compiler doesn't let the
decoder look at the rat's route, so it has only the maps, the firings and the times to read.
(`rules/study.stet`, `rules/maps.stet`, `rules/decoder.stet`)

**An ignored cell has no say.** It's proved that a step, in a run or a rest, is read the same whatever
the ignored cells fired, then or at any other time. They still help to find bursts, so they can change
how a rest is cut into steps. It's also proved that every heard cell's firings are counted, and that
the maps and favorites don't depend on which cells are heard. (`rules/decoder.stet`,
`rules/hearing.stet`, `rules/study.stet`)

**Every step of every run is in exactly one bar of "Average miss along the track", and in exactly one
of the two lines under it.** It's proved that a step counts where the rat was at its middle, and that
none is lost or counted twice. Each bar and line is proved to have the average miss of its steps that
were read, and to have none just when none was read. That a step is paired with its own reading is
only tested, as is the percent. (`rules/misses.stet`, `rules/stretch.stet`)

**The cells name a place only if it's likelier than every other.** A step has no reading if every
visited place and direction is equally likely, or if two or more 5 cm bins tie for likeliest. Chances
within one part in a billion of each other tie, and such a step counts as one in which no cell fired.
The decoder checks each step for a tie. It's proved that a reading's bin has a higher chance than
every other, and that a step in which a heard cell fired is read unless there's a tie or no place was
visited. The width of a tie is only tested, and so is that one cell alone never gives a reading.
(`rules/decoder.stet`)

**The count between the cursors is exact at every zoom.** The count is proved to be the number of
firings, heard or ignored, from the first cursor up to, but not including, the second. Reading a typed
time is only tested. The compiler checks that the cursors are set only by their own controls, by
going to a run or a sweep, and by the tour, and never by zooming, panning, G, I, the stretch or the
"Heard" boxes. That check covers the one function that sets them, and code could be written to get
round it. So it's also tested that the cursors and the count stay put through every kind of zoom, all
the way in and out. (`state/cursors.stet`, `state/placement.stet`, `app.stet`, `rules/train.stet`)

These are proved too:

- The runs are all the stretches that fit the definition below, and no others. Runs and rests fill
  the hour, bursts and quiet stretches fill each rest, and steps fill each of those, with no overlap.
- Readings are in order and never overlap, and looking one up by its time finds the right one. No
  sweep is found in a run.
- The maps and readings on show always belong to the rat on show. (`state/experiment.stet`)
- Choices of runs and cells go only to the rat on show, and only while no other is on its way.
- "Another rat" and "Previous rat" count from the rat that was last asked for, and ask for all its
  runs and cells, with no smoothing.
- The count of runs for "Before the gate opened" is of just those that were over by then. That the
  button then chooses those runs is only tested.
- Ignoring one cell, or hearing it again, changes no other cell. The three presets ask for all forty
  cells. The cells that are found for a stretch are just those with a favorite in it. The number
  that's shown as heard is only tested.
- "Smooth" changes no other choice. The presets, "Use everything" and the choices of cells leave
  smoothing as it was. That the runs' slider and the tour's stops do so too is only tested.
- The tour's warning is called for just when some run isn't in the maps on show, or some cell is
  ignored.
- A cell's favorite has a direction just when the rat has passed within a bin of it both ways.
- No two lamps are given the same row under one place. That the rows are drawn far enough apart is
  only tested.
- A finger's press isn't taken for a drag until it has gone further across than up or down, and once
  it's taken for a swipe, no move changes that. That the controls go by this is only tested.
- Every order of the lanes has each cell once, "By place" goes from east to west, and the view stays
  inside the hour.
- Inventing an hour never panics, and nor does analyzing one, which also always ends. In the rest of
  the page's own code, no index, sum or range can fail, but for three counters that go up by one: of
  the rats, of their arrivals, and of a canvas's resizes.

The proofs stop at Stet's widgets and the browser, which could still panic, and they suppose that
memory doesn't run out. Those about the page's state rest on Stet's experimental model of a page.

These are only tested:

- The runs are the rat's real trips.
- The favorite places and directions match the invented ones, but only with many runs. That's tested
  with all the runs of the first twelve rats. With fewer, a cell that fires everywhere can be given a
  favorite by chance.
- At least 85% of the invented replays are found as sweeps, and at most 2% of the sweeps are false or
  of the wrong kind. That's for the first three rats, with all their runs and cells and no smoothing.
  A few later rats have slightly more wrong, and with less to go on far fewer are found.
- The bursts and the score's average miss agree with slow versions.
- The page ends up with the rat and the choices that were last asked for, and each rat starts afresh.
- The picked place and direction stay when smoothing changes, or cells are ignored or heard again.
- Scrolling the page, or passing the pointer over it, changes nothing that's been chosen.
  `test/swipes.py` and `test/hover.py` try that all the way down the page.
- From 320 to 1920 pixels wide, no lamp overlaps another, the words or the controls.
- A card doubts its favorite just when the maps on show are from fewer than ten runs.
- The lanes, the maps and the readings are drawn at each of the browser's zooms, from 25% to 500%.
- "Use everything" sets the open stop up again, and G puts the playhead and the view where it should.
- The sound has the right pitch and loudness, and can be turned off. `test/sound.py` records it.

## What the brief left open

- A run keeps up 5 cm a second in one direction for at least 30 cm, and lasts for as long as it does.
  Speed is measured over the 200 ms round each frame. Only runs go into the maps, so a place that the
  rat only rested at is blank.
- While "Smooth" is pressed, a bin's rate is the firings in it and in the bins on either side, in the
  same direction, divided by the seconds spent in the three. A bin at an end of the track has one
  neighbor, and a neighbor that wasn't visited adds nothing. A bin that wasn't visited itself stays
  blank in every map and chart, and is never the decoder's answer, whatever its neighbors hold.
- Smoothed rates are used for all the maps, the cell's card, the notebook's top rate and the decoder.
  Favorites, their directions and the lanes' order are as without smoothing. Only "Smooth" and a new
  rat change it, and the tour doesn't warn of it. The button changes at once, and the maps, the
  figures and the word "smoothed" follow together when the new readings are ready.
- The place and direction that are picked in "How cell N's map is made" stay when smoothing changes,
  and when cells are ignored or heard again. Another cell, other runs or a new rat send them back to
  the cell's favorite.
- A place is picked by its slider, or by a click, a tap or a drag on one of the three charts. A pointer
  that only passes over the page chooses nothing.
- A swipe up or down only scrolls, wherever it starts. So on a slider, a chart, the strip of the hour
  or the plots, a finger or a pen does nothing until it lifts, which is a tap, or has gone over 15
  pixels and more across than up or down, which is a drag. On the cursors' bar they follow at once,
  and go back if the page scrolls.
- A gate shuts the last 90 cm for the first 15 minutes, and a narrow bridge slows the rat. They're
  there so that the first rule has something to show.
- The decoder goes by which cells fired, and not by how fast they all did, so the same maps serve for
  runs and for sweeps. It reads 200 ms at a time in a run, 500 ms in a rest and 20 ms in a burst, and
  says nothing where no heard cell fired or places tie. The camera only decides where runs begin and
  end.
- A bin's two directions may tie and still give a reading. A sweep's ends aren't readings, but the
  ends of a line that's fitted through them.
- Where the rat has only gone one way, a cell's direction is unknown, and a reading has no vote on
  whether its sweep is forward or reverse. With no votes, or a tie, a sweep is "forward or reverse".
- Each cell is heard or ignored, and only the decoder ignores one. Its firings, map, favorite, lane
  order and sound stay, and it still counts between the cursors and in finding bursts. Its lane is
  dimmed and has a cross in the margin, and its lamp is hollow and never lights.
- A cell's lamp is under its favorite place. Lamps that share a place hang one below another, in the
  order of their cells, and the picture of the track grows to hold them.
- "Cells to listen to" shows how many are heard, and moving it to N hears just the first N. The three
  presets and "Use everything" hear them all. The controls change at once, and the lanes, lamps and
  figures follow together when the new readings are ready.
- The stretch includes its west end but not its east, so it's empty if they meet. "Ignore its cells"
  adds those whose favorite place in the maps on show is in it, and is disabled if there are none to
  add. Moving the stretch or the runs changes nothing about which cells are heard.
- Each step of every run, in the maps or not, belongs to the 5 cm where the rat truly was at its
  middle. A bar or a line gives the average miss of its steps that were read, and a line's percent is
  of its steps' time, rounded down. A place with no step is hatched. A place or a run whose steps all
  went unread has a dashed mark of the chart's full height.
- While the maps on show are from fewer than ten runs, the card of any cell that has a favorite adds
  "From so few runs, this may be chance." Favorites are found in the same way however few the runs.
  Ten is no guarantee: Askeladd's runs 21 to 60 have only just passed the gate, and give cell 2 a
  false favorite there.
- If places tie for a cell's favorite, an eastward one comes first, and then the westmost. A cell with
  no favorite is silent unless it's spotlit. It has no lamp, though it has a say if it's heard.
- Going to a run or a sweep moves the cursors to its ends, and so do most stops of the tour, even if
  they were typed. Zooming, panning and placing the playhead never move them. The playhead goes no
  later than 59:59.999.
- The tour keeps the student's runs, cells and chosen cell. While the plots are from fewer than all
  the runs or cells, every stop begins with a warning. "Use everything" restores them all, and once
  they're ready sets up the stop that's open, unless less has been asked for in the meantime. "One
  cell" says so if the chosen cell has no favorite.
- The rats are the same for everyone and come in the same order, so a class can compare answers. No
  two have one name, so the ninth is Askeladd 2. "Another rat" and "Previous rat" count from the rat
  that was last asked for, and the one that they end on starts afresh, even if it was on show, with
  all cells heard, no smoothing and the stretch at 100 to 200 cm. The choices of runs, cells and
  stretch, "Smooth" and "Use everything" are disabled while a rat is on its way, and I does nothing.
- Nothing is saved, and the page is always dark.

## The code

All of it is in `site/src`. `invent/` makes up the hour. `rules/` analyzes it, is given only the
route and the firing times, and has no vars or views. `state/` has what the person has chosen, and
`views/` draws it. Tests sit beside what they test. The scripts in `test/` drive Chromium themselves,
since a page test can't hear, its wheel doesn't carry the Ctrl key, and it's too slow to go over the
whole page or every pixel.

The page uses Stet's look, icons, tabs, dialog, tooltips, shortcuts, range slider, data table and
gestures. It leaves out extra/zoomable, which scales a finished picture both ways, since these plots
zoom only in time, by up to 36,000 times, and are drawn afresh. The cursors aren't a range slider,
since they have to stand on the plots' own axis and may be off the screen. It leaves out extra/panes
because each map has to stay level with its lane.
