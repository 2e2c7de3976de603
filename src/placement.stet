// Turns bands, which say how wide each feature's limits are, into the limits themselves.
import ./drawing { Dimension, reference }
import ./length { Bounds, Length, Limits, is_whole, round_down }
import ./spans { Span }

// Whether the dimension is met even when its features are at opposite ends of their limits.
pub spec fn is_guaranteed(dimension: Dimension, limits: [Limits]) -> Bool {
  dimension.limits.covers(
    limits[dimension.to].low - limits[dimension.from].high,
    limits[dimension.to].high - limits[dimension.from].low,
  )
}

// Whether these are limits in whole micrometers that guarantee the dimensions, and have at least
// these bands.
pub spec fn is_layout(limits: [Limits], dimensions: [Dimension], bands: [Int]) -> Bool {
  limits.size == bands.size
    and every at, one in limits {
      is_whole(one.low) and is_whole(one.high) and one.high - one.low >= bands[at]
    }
    and every dimension in dimensions {
      dimension.from < limits.size
        and dimension.to < limits.size
        and is_guaranteed(dimension, limits)
    }
}

// For each dimension, how far apart its features' low limits may be if they have these bands.
pub fn spans_for(dimensions: [Dimension], bands: [Length]) -> List<Span> {
  // The spans ask no more than they have to.
  claim result.size == dimensions.size
  claim every limits: List<Limits> {
    if is_layout(limits, dimensions, bands) {
      every span in result { span.allows(limits.map(one => one.low)) }
    }
  }

  dimensions.map(dimension => span_for(dimension, bands))
}

fn span_for(dimension: Dimension, bands: [Length]) -> Span {
  Dimension { from, to, .. } = dimension
  allowed = dimension.limits.rounded_inward()
  limits = Bounds {
    low: allowed.low.map(low => low + bands[from]),
    high: allowed.high.map(high => high - bands[to]),
  }

  Span { from, to, limits }
}

// Puts each band halfway between the lowest and the highest place where it could be. The bands have
// to fit, and every feature needs a chain that limits each of its sides.
pub fn place(dimensions: [Dimension], bands: [Length]) -> List<Limits> {
  require bands.size > 0
  proved require every band in bands { is_whole(band) }
  claim result.size == bands.size and result[reference].low == 0
  claim every at, limits in result {
    is_whole(limits.low) and limits.high == limits.low + bands[at]
  }

  claim every dimension in dimensions { is_guaranteed(dimension, result) }

  // The lowest places fit together, and so do the highest, so their averages do. Rounding those all
  // the same way can't take a distance past a whole micrometer.
  extremes = spans.extremes(spans_for(dimensions, bands), bands.size)
  List.filled_by(bands.size, at => {
    low = round_down((extremes[at].low + extremes[at].high).floor_div(2))
    Limits { low, high: low + bands[at] }
  })
}
