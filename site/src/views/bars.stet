// A bar for each bin of the track. A bin with no value is hatched.
import colors { Color }
import ../rules/track { bin_count }

// The drawing is `bin_count` wide and 100 high, and `top` is the value that fills that height.
pub view Bars(values: [F64?], top: F64, color: Color, label: Str) {
  <div class="bars hatched">
    <svg viewBox="0 0 {bin_count} 100" preserveAspectRatio="none" role="img" aria-label={label}>
      for bin, known in values key bin {
        value = known else continue
        height = if top > 0.0 { 100.0 * value / top } else { 0.0 }
        <rect class="visited" x={bin} width="1" height="100"/>
        <rect class="bar" x={bin} y={100.0 - height} width="1" height={height} fill="{color}"/>
      }
    </svg>
  </div>
}
