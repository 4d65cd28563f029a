import icons { Icon }
import widgets/dialog
import widgets/shortcuts
import ../rules/runs { shortest_run, slowest_run }
import ../rules/study { burst_step, quiet_step, run_step }
import ../rules/track { bin_length }
import ../screen/words { centimeters }
import ../state/commands

pub view Help(on.close) {
  <dialog.Dialog class="help" aria-labelledby="help-title" on.close={on.close()}>
    <header>
      <h2 id="help-title">"How it works"</h2>
      <button class="ghost icon" aria-label="Close" on.click={on.close()}>
        <Icon name={icons.x}/>
      </button>
    </header>
    <div class="parts">
      <Method/>
      <div>
        <h3>"The pointer"</h3>
        <p>
          "Drag the plots to move, and click to place the playhead. To zoom, double-click, pinch, or "
          "hold Ctrl and scroll. Drag along the bar with gold handles to set the cursors."
        </p>
        <h3>"The keys"</h3>
        <shortcuts.Sheet commands={commands.all}/>
      </div>
    </div>
  </dialog.Dialog>
}

view Method() {
  <div>
    <h3>"The recording"</h3>
    <p>
      "It's all invented, after the place cells of a real rat's hippocampus. The analysis is given "
      "only what a lab would have: where the rat was, and when each cell fired."
    </p>
    <h3>"Runs and maps"</h3>
    <p>
      "A run keeps up {centimeters(slowest_run)} a second for {centimeters(shortest_run)} or more, and "
      "all else is rest. A map divides a cell's firings by the time spent, in each "
      "{centimeters(bin_length)} of each direction. Only runs count. A place that they never reach is "
      "hatched, since not looking isn't the same as finding nothing."
    </p>
    <h3>"Smoothing"</h3>
    <p>
      "With few runs a map is ragged, so labs smooth theirs. While Smooth is pressed, each rate is "
      "worked out over {centimeters(3 * bin_length)}: the firings in a bin and in those on either side, in the same "
      "direction, are added up and divided by the seconds spent in the three. That evens out luck, but "
      "blurs a sharp peak. The maps, the top rates and the decoder all use those rates. Favorite places "
      "don't change, and a place that was never visited stays hatched."
    </p>
    <h3>"Reading the place back"</h3>
    <p>
      "The decoder asks where the maps make it likeliest that just these cells would fire. It asks every "
      "{run_step} ms in a run, {quiet_step} ms in a rest and {burst_step} ms in a burst of firing. Brighter "
      "means likelier, and with only a stray firing to go on it can be far out. A run is never read "
      "with maps that it helped to build, which would be grading its own homework. On the track, the "
      "outlined rat is the answer, and the lit lamps are the cells that had a say in the reading. "
      "A cell with no favorite has no lamp, though it has a say if it's heard."
    </p>
    <p>
      "The cells say nothing if none fired, if every visited place and direction is as likely as every "
      "other, or if two or more {centimeters(bin_length)} bins tie for likeliest. Chances within one part in a "
      "billion of each other tie. The decoder compares cells with one another, so one cell alone never "
      "gives a reading."
    </p>
    <h3>"Ignoring cells"</h3>
    <p>
      "To test what a cell tells the decoder, press Ignore on its card. An ignored cell has no say in "
      "any reading. Only the decoder ignores it, so it keeps its firings, its map and its sound, and "
      "still counts between the cursors and in finding bursts. Its lane is dimmed and has a cross in "
      "the margin, and its lamp is hollow."
    </p>
    <p>
      "Better still, choose a stretch of the track, ignore its cells, and see where the reading fails. "
      "Each step of a run counts at the place where the rat truly was, halfway through it."
    </p>
    <h3>"Sweeps"</h3>
    <p>
      "A sweep is a burst in which the place that's read travels steadily along the track. A forward "
      "sweep plays a run in its own order, and a reverse sweep plays one backward. Telling them apart "
      "takes maps of both directions."
    </p>
    <h3>"The cursors"</h3>
    <p>
      "The count comes from the firing times, and never from the picture. A firing at the first "
      "cursor's millisecond counts, and one at the second's doesn't."
    </p>
  </div>
}
