# Cells That Mark Places

Some cells in a rat's brain fire only when the rat is at a particular place. This page invents an
hour of firings from forty cells while a rat runs up and down a three-meter track. It then does what
a lab would: it separates runs from rests, maps each cell by place and direction, sorts the cells so
that sequences appear, and reads the rat's place back from the firings alone. That includes the
quick sweeps along the track that the cells make while the rat sits still.

It's written in Stet, and runs in the browser with no server. Stet's pages are experimental, and this
one has been tried only in Chromium.

    stet run --watch    # serves it at http://127.0.0.1:8080
    stet prove          # proves the claims
    stet test           # runs the tests, which takes a few minutes and needs Chromium
    stet release        # writes the site to site/dist

## Using it

- Follow the six stops along the top, or press Play. Sound gives each firing a note.
- Drag the plots to move, and double-click, pinch or Ctrl-scroll to zoom, from the whole hour down to
  a tenth of a second. Click to place the playhead, and on a lane to choose its cell.
- Drag the gold handles, or type two times, to count the firings between them.
- Further down, see how a map is worked out, give the decoder fewer runs or cells, and browse the
  cells, runs and sweeps. "How it works" has the method and the keys.

## The rules, and how they're checked

**Rates allow for the time spent at each place, and unvisited places stay blank.** It's proved that
the maps hold exactly the milliseconds and the firings of their runs, by 5 cm bin and direction, that
a rate is the one divided by the other, and that there's no rate just where the rat never was in
those runs. Nor is such a place ever the decoder's answer. Looking up the rat's place at a given time
is only tested. (`rules/tally.stet`, `rules/maps.stet`)

**A run is never decoded with maps built from that same run.** There's one function that decodes,
and each of its callers is proved to give it maps with no run that touches the time being read. It's
also proved that taking a run out leaves exactly the counts of the others. The decoder's arithmetic
is only tested, against Bayes' rule worked by hand and against the invented rat.
(`rules/decoder.stet`)

**A place that the cells say is likelier than every other.** A step has no reading if every visited
place and direction is as likely as every other, or if two or more 5 cm bins tie for likeliest.
Chances within one part in a billion of each other tie. Such a step counts everywhere as one in which
no cell fired. The decoder compares cells with one another, so one cell alone never gives a reading.
The decoder checks each step for a tie, and it's proved that no reading can be made, there or
elsewhere, unless its bin has a higher chance than every other. The rest is only tested, mostly against
a slow decoder: how wide a tie is, that one cell says nothing, and that every other step is read, so
long as a cell that's listened to fired and the maps have a visited place.
(`rules/decoder.stet`)

**The count between the cursors is exact at every zoom.** It's proved to be the number of firings
from the first cursor up to, but not including, the second. The function that counts is never given
the zoom. That the page passes it the cursors and shows its answer is tested, at each step of the
zoom buttons. (`rules/train.stet`)

It's proved too that the runs and rests fill the hour and never overlap, that every order of the lanes
has each cell once, that "By place" goes from east to west, and that the view stays inside the hour.
The proofs cover calls that return, and don't say that nothing panics.

These are only tested, against what was invented: that the runs are the rat's real trips, that the
favorite places and directions are right, and that at least 85% of the replays are found as sweeps,
with at most 2% of the sweeps being false. All that's drawn is only tested, by page tests that read
back figures, shapes and pixels. No test listens to the sound or turns the wheel with Ctrl held.

## What the brief left open

- A run keeps up 5 cm a second in one direction for at least 30 cm. Only runs go into the maps, so a
  place that the rat only rested at is blank. The maps aren't smoothed, so a student can check any bar.
- A gate shuts the last 90 cm for the first 15 minutes, and a narrow bridge slows the rat. They're
  there so that the first rule has something to show.
- The decoder goes by which cells fired, and not by how fast they all did, so the same maps serve for
  runs and for sweeps. It reads 200 ms at a time in a run, 500 ms in a rest and 20 ms in a burst, and
  says nothing where no cell fired or places tie. The camera only decides where runs begin and end.
- A bin's two directions may tie and still give a reading. A sweep's ends aren't readings, but the
  ends of a line that's fitted through them.
- Listening to fewer cells affects only the decoder. Bursts are still found from all forty.
- Going to a run or a sweep moves the cursors to its ends, and so do most stops of the tour. Zooming
  and panning never move them.
- The rats are the same for everyone and come in the same order, so a class can compare answers.
  Nothing is saved, and the page is always dark.

## The code

All of it is in `site/src`. `invent/` makes up the hour. `rules/` analyzes it, is given only the
route and the firing times, and has no vars or views. `state/` has what the person has chosen, and
`views/` draws it. Tests sit beside what they test.

The page uses Stet's look, icons, tabs, dialog, tooltips, shortcuts, range slider, data table and
gestures. It leaves out extra/zoomable, which scales a finished picture both ways, since these plots
zoom only in time, by up to 36,000 times, and are drawn afresh. The cursors aren't a range slider,
since they have to stand on the plots' own axis and may be off the screen. It leaves out extra/panes
because each map has to stay level with its lane.
