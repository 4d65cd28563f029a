// The bars of the two charts of misses.
import colors { rgb }
import ../rules/track { Distance }
import ./bars { Bars }

// The miss that fills a chart's height. The scale never gets so fine that small misses look large.
pub fn top_for(misses: [Distance?]) -> Distance {
  max(misses.filter_map(miss => miss).max() else 0, 200)
}

pub view MissBars(misses: List<Distance?>, unread: List<Int>, label: Str) {
  <Bars
    values={misses.map(known => known.map(miss => F64(miss)))}
    unread={unread}
    top={F64(top_for(misses))}
    color={rgb(111, 158, 232)}
    label={label}
  />
}
