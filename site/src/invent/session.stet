must not panic

import random
import ../rules/recording { Recording }
import ./cells { Cell, invent_cells }
import ./firing { invent_firings }
import ./ripples { Ripple, invent_ripples }
import ./walk { invent_walk }

// An invented hour. The analysis is given only `recording`, and the rest is what it ought to find.
pub data Session { recording: Recording, cells: List<Cell>, ripples: List<Ripple> }

// The same seed always gives the same hour.
pub fn invent_session(seed: Int) -> Session {
  claim result.recording.cells.size == 40

  var rng = random.new(seed)
  walk = invent_walk(edit rng)
  cells = invent_cells(edit rng)
  ripples = invent_ripples(edit rng, walk)
  trains = cells.map(cell => invent_firings(edit rng, cell, walk, ripples))
  Session { recording: Recording { route: walk.route, cells: trains }, cells, ripples }
}
