// A short lesson. Each stop sets up the page to show one thing, and then leaves the person to it.
import ../rules/span { Span, second }
import ../screen/highlights { Lap, clear_sweep, clear_lap, middle_cell }
import ../screen/viewport { Viewport }
import ./camera
import ./cursors
import ./lab
import ./lineup
import ./player
import ./visits

pub table Stop | label: Str {
  lap          | "A lap"
  unsorted     | "Unsorted"
  one_cell     | "One cell"
  reading      | "Reading back"
  sweep        | "A sweep"
  hour         | "The hour"
}

table caption_of(stop: Stop, has_favorite: Bool) -> Str {
  :lap      | _     => "Each lane is one nerve cell, and each tick is one firing. As the rat runs out and back, the cells fire in turn, each at its own favorite place. Press Play to watch."
  :unsorted | _     => "This is how the electrodes deliver the same lap, with the cells in no order at all. Sort the lanes by place, and the sequences come back."
  :one_cell | true  => "Each dot is a firing of one cell, drawn where the rat was. Lap after lap they fall at the same place. Click another lane to try another cell."
  :one_cell | false => "Each dot is a firing of one cell, drawn where the rat was. These maps show no favorite place for it. Click another lane to try another cell."
  :reading  | _     => "The white line is the rat. The colors are where its cells alone say it is, using maps that leave this run out. On the track, that's the outlined rat."
  :sweep    | _     => "The rat sits still, yet in a fraction of a second its cells race through the track, over ten times as fast as it runs. This is slow motion."
  :hour     | _     => "Every firing of the hour. The top lanes are nearly silent until the gate opens at 15:00 and lets the rat reach their places. Double-click to zoom in."
}

pub var stop = Stop.lap

pub live caption = caption_of(@stop, has_favorite: lab.study.favorites[lineup.chosen] is not none)

live lap = clear_lap(lab.study, lab.route) else {
  Lap { out: Span { from: 0, to: 10 * second }, back: Span { from: 20 * second, to: 30 * second } }
}

live lap_view = Viewport.centered(F64(@lap.span().middle()), 1.2 * F64(@lap.span().length()))

task begin_with_each_rat {
  run while lab.is_ready
  restart on lab.arrivals

  camera.jump(@lap_view)
  lineup.choose(middle_cell(lab.study) else 0)
  go_to(:lap)
}

// A stop picks its lap or its sweep from the study, so it's set up once the new one is ready. It
// isn't if the person has asked for less again in the meantime.
pub action use_everything() {
  restart if running

  lab.choose_everything()
  await until not lab.is_working
  if lab.uses_everything { go_to(@stop) }
}

pub fn go_to(stop: Stop) {
  @stop = stop
  player.pause()
  lineup.sort(if stop == :unsorted { :recorded } else { :by_place })
  lineup.set_spotlight(stop == :one_cell)
  match stop {
    :lap | :unsorted => {
      camera.glide(@lap_view)
      cursors.place(@lap.out)
      player.seek(@lap.out.from + @lap.out.length() * 2 / 3)
    }
    :one_cell => camera.glide(Viewport(@lap_view.from, 180_000.0))
    :reading => visits.visit(@lap.out)
    :sweep => if clear_sweep(lab.study, @lap.out.from) is some(sweep) { visits.visit(sweep.span) }
    :hour => camera.show_hour()
  }
}
