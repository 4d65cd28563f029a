// Tables of the cells, the runs and the sweeps. A press on a row shows it in the plots.
import extra/data_table { column }
import widgets/tabs
import ../rules/recording { CellIndex }
import ../rules/span { Span }
import ../screen/listings { cell_rows, run_rows, sweep_rows }
import ../screen/words { centimeters, clock, duration }
import ../state/cursors
import ../state/lab
import ../state/lineup
import ../state/visits
import ./hues { color_of_cell }

table Listing | label: Str {
  cells       | "Cells"
  runs        | "Runs"
  sweeps      | "Sweeps"
}

pub view Notebook() {
  var listing = Listing.cells

  <section class="panel notebook" aria-labelledby="notebook-title">
    <header>
      <h2 id="notebook-title">"The lab notebook"</h2>
      <tabs.Tabs
        id="listings"
        aria-label="Tables"
        items={Listing.all}
        selected={@listing}
        on.select={@listing = value}
      >
        view label(item) { {item.label} }
      </tabs.Tabs>
    </header>
    <tabs.Panel id="listings">
      match @listing {
        :cells => <Cells/>
        :runs => <Runs/>
        :sweeps => <Sweeps/>
      }
    </tabs.Panel>
  </section>
}

const cell_columns = [
  column("number", "Cell"),
  column("is_heard", "Heard"),
  column("direction", "Direction"),
  column("favorite", "Favorite place", numeric: true),
  column("top_rate", "Top rate", numeric: true),
  column("in_hour", "Firings in the hour", numeric: true),
  column("between_cursors", "Between the cursors", numeric: true),
]

view Cells() {
  live rows = cell_rows(lab.recording, lab.study, lab.wanted_hearing, cursors.between)
  live table = data_table.table(@rows, row => "{row.number}", cell_columns, is_paged: false)

  fn show(cell: CellIndex) {
    lineup.choose(cell)
    lineup.set_spotlight(true)
    visits.reveal_plots()
  }

  <data_table.Table table={@table} label="Cells" cards={false} class="rows">
    view cell(row, field) {
      match field {
        "number" => <button class="plain row-link" on.click={show(row.number - 1)}>
          <i style.background-color="{color_of_cell(lab.study.favorites[row.number - 1])}"></i>
          "Cell {row.number}"
        </button>
        "is_heard" => <Heard cell={row.number - 1} is_heard={row.is_heard}/>
        "direction" => "{row.direction}"
        "favorite" => "{row.favorite.map(centimeters) else "none"}"
        "top_rate" => "{row.top_rate.to_fixed(1)}/s"
        "in_hour" => "{row.in_hour.with_commas()}"
        else => "{row.between_cursors.with_commas()}"
      }
    }
  </data_table.Table>
}

view Heard(cell: CellIndex, is_heard: Bool) {
  claim never uses cursors.place

  <label class="heard">
    <input
      type="checkbox"
      aria-label="Cell {cell + 1} is heard"
      checked={is_heard}
      disabled={lab.is_awaiting_rat}
      on.change={lab.toggle_cell(cell)}
    />
  </label>
}

const run_columns = [
  column("number", "Run"),
  column("direction", "Direction"),
  column("start", "Starts", numeric: true),
  column("length", "Lasts", numeric: true),
  column("distance", "Distance", numeric: true),
  column("firings", "Firings", numeric: true),
  column("miss", "Average miss", numeric: true),
]

view Runs() {
  live rows = run_rows(lab.recording, lab.score)
  live table = data_table.table(@rows, row => "{row.number}", run_columns, is_paged: false)

  <data_table.Table table={@table} label="Runs" cards={false} class="rows">
    view cell(row, field) {
      match field {
        "number" => <Visit label="Run {row.number}" span={row.span()}/>
        "direction" => "{row.direction}"
        "start" => "{clock(row.start)}"
        "length" => "{duration(row.length)}"
        "distance" => "{centimeters(row.distance)}"
        "firings" => "{row.firings.with_commas()}"
        else => "{row.miss.map(centimeters) else "not read"}"
      }
    }
  </data_table.Table>
}

const sweep_columns = [
  column("number", "Sweep"),
  column("kind", "Kind"),
  column("start", "Starts", numeric: true),
  column("length", "Lasts", numeric: true),
  column("from", "Sets out at", numeric: true),
  column("to", "Ends at", numeric: true),
  column("speed", "Speed", numeric: true),
]

view Sweeps() {
  live rows = sweep_rows(lab.study)
  live table = data_table.table(@rows, row => "{row.number}", sweep_columns, is_paged: false)

  <data_table.Table
    table={@table}
    label="Sweeps"
    cards={false}
    class="rows"
    empty="No sweep can be made out with these runs and cells."
  >
    view cell(row, field) {
      match field {
        "number" => <Visit label="Sweep {row.number}" span={row.span()}/>
        "kind" => "{row.kind}"
        "start" => "{clock(row.start)}"
        "length" => "{duration(row.length)}"
        "from" => "{centimeters(row.from)}"
        "to" => "{centimeters(row.to)}"
        else => "{row.speed.to_fixed(1)} m/s"
      }
    }
  </data_table.Table>
}

view Visit(label: Str, span: Span) {
  <button class="plain row-link" on.click={visits.visit_from_below(span)}>{label}</button>
}
