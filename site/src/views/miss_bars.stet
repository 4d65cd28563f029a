// The bars of the two charts of misses.
import colors { rgb }
import ../rules/misses { Summary }
import ../rules/track { Distance }
import ./bars { Bars }

// The miss that fills a chart's height. The scale never gets so fine that small misses look large.
pub fn top_for(bars: [Summary]) -> Distance {
  max(bars.filter_map(bar => bar.miss).max() else 0, 200)
}

pub view MissBars(bars: List<Summary>, label: Str) {
  <Bars
    values={bars.map(bar => bar.miss.map(miss => F64(miss)))}
    unread={List.filled_by(bars.size, i => i).filter(i => bars[i].is_unread())}
    top={F64(top_for(bars))}
    color={rgb(111, 158, 232)}
    label={label}
  />
}
