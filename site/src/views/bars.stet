// A bar chart. Where there's no value it's hatched, unless that's because nothing could be read.
import colors { Color }

// Each bar is 1 wide, the drawing is 100 high, and `top` is the value that fills that height.
// `unread` has the positions of the bars for which nothing was read.
pub view Bars(values: [F64?], top: F64, color: Color, label: Str, unread: List<Int> = []) {
  <div class="bars hatched">
    <svg viewBox="0 0 {values.size} 100" preserveAspectRatio="none" role="img" aria-label={label}>
      for i, known in values key i {
        value = known else continue
        height = if top > 0.0 { 100.0 * value / top } else { 0.0 }
        <rect class="known" x={i} width="1" height="100"/>
        <rect class="bar" x={i} y={100.0 - height} width="1" height={height} fill="{color}"/>
      }
      for i in unread {
        <rect class="known" x={i} width="1" height="100"/>
        <path class="unread" d="M{i}.5 0 v100"/>
      }
    </svg>
  </div>
}

// Names the mark, in a chart's key.
pub view UnreadKey() {
  <span class="key"><i></i>"nothing read"</span>
}
