// The strip above the lanes that marks the runs, the rests and the sweeps.
import ../rules/span { Span }
import ../state/camera
import ../state/lab

pub view Band() {
  live shown = camera.viewport.span()

  <div class="band">
    for i, rest in lab.study.rests key i {
      // A rest is only a label, so one that's too narrow for that isn't drawn.
      if width_of(rest) > 5.0 { <LabeledSpan class="rest" span={rest} label="rest"/> }
    }
    for i, run in lab.study.runs key i {
      if run.span.overlaps(@shown) {
        <LabeledSpan class="run" span={run.span} label="run {i + 1} {run.heading.arrow}"/>
      }
    }
    for i, sweep in lab.study.sweeps key i {
      if sweep.span.overlaps(@shown) {
        <LabeledSpan class="sweep" span={sweep.span} label="sweep {i + 1}"/>
      }
    }
  </div>
}

view LabeledSpan(span: Span, label: Str, ...div) {
  <div style.left="{max(camera.percent(span.from), 0.0)}%" style.width="{width_of(span)}%" ...>
    <span>{label}</span>
  </div>
}

// How much of the screen the span covers, in percent.
fn width_of(span: Span) -> F64 {
  min(camera.percent(span.to), 100.0) - max(camera.percent(span.from), 0.0)
}
