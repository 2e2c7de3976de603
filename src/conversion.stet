// Converts one axis of a drawing into limits from its reference edge.
import ./drawing { Axis, Dimension, reference }
import ./length { Length, Limits, Side, is_whole }
import ./nominals { Nominal }
import ./placement { is_guaranteed }
import ./problems { Problem }
import ./sharing

// `nominals` and `limits` have an item for each of the axis's features.
pub type Conversion {
  pub readonly axis: Axis,
  pub readonly nominals: List<Nominal>,
  pub readonly limits: List<Limits>,
}
  claim @limits.size == @axis.features.size
  claim every feature in 0..@axis.features.size { @axis.has_chain_to(feature) }
  claim every feature in 0..@axis.features.size, side: Side { @axis.is_limited(feature, side) }
  claim @limits[reference].low == 0 and @limits[reference].high == 0
  claim every limits in @limits { is_whole(limits.low) and is_whole(limits.high) }
  claim every at, limits in @limits { limits.high - limits.low >= @axis.features[at].hold }
  claim every dimension in @axis.dimensions { is_guaranteed(dimension, @limits) }

  // No band could be wider, unless another were narrower.
  claim every feature in 1..@limits.size {
    sharing.is_full(feature, @axis.dimensions, @limits.map(limits => limits.high - limits.low))
  }

pub data Refusal { problems: List<Problem> }

pub fn convert(axis: Axis) -> Conversion {
  claim if succeeds { result.axis == axis }

  claim if fails Refusal { problems: found } {
    found.size > 0 and every problem in found { problem.is_true_of(axis) }
  }

  // A refusal names just the features that have no chain, whatever else it reports.
  claim if fails Refusal { problems: found } {
    every feature in 0..axis.features.size {
      found.has(:unchained(feature)) == not axis.has_chain_to(feature)
    }
  }

  // The same goes for each side of the others that no chain limits.
  claim if fails Refusal { problems: found } {
    every feature in 0..axis.features.size, side: Side {
      found.has(:unlimited(feature, side))
        == (axis.has_chain_to(feature) and not axis.is_limited(feature, side))
    }
  }

  found = problems.find(axis)
  if not found.is_empty() { fail Refusal { problems: found } }

  bands = sharing.share(axis.dimensions, axis.narrowest_bands())
  limits = placement.place(axis.dimensions, bands)
  Conversion { axis, nominals: nominals.add_up(axis), limits }
}

// The sizes that a dimension can have on parts that are within the new limits.
pub fn Conversion.accepted(self, dimension: Dimension) -> Limits {
  from = @limits[dimension.from]
  to = @limits[dimension.to]
  Limits { low: to.low - from.high, high: to.high - from.low }
}

// A part is the true position of each feature, which needn't be a whole micrometer.
pub proof fn accepted_parts_meet_the_drawing(conversion: Conversion, part: [Length]) {
  require part.size == conversion.limits.size
  require every at, limits in conversion.limits { limits.allows(part[at]) }

  claim conversion.axis.is_met_by(part)
}

// Other limits can't give a feature a wider band, unless they give some feature a narrower one.
pub proof fn no_tolerance_is_wasted(conversion: Conversion, other: [Limits]) {
  require accepts_only_good_parts(other, conversion.axis)
  require every at, one in conversion.limits {
    other[at].high - other[at].low >= one.high - one.low
  }

  claim every at in 1..other.size {
    other[at].high - other[at].low == conversion.limits[at].high - conversion.limits[at].low
  }

  dimensions_are_guaranteed(other, conversion.axis)
}

// If any limits at all would keep the rules, the drawing isn't refused.
pub proof fn workable_drawings_are_not_refused(axis: Axis, limits: [Limits]) {
  require every feature in 0..axis.features.size { axis.has_chain_to(feature) }
  require every feature in 0..axis.features.size, side: Side { axis.is_limited(feature, side) }
  require accepts_only_good_parts(limits, axis)
  require every at, one in limits { one.high - one.low >= axis.features[at].hold }

  claim not convert(axis) fails Refusal { .. }

  dimensions_are_guaranteed(limits, axis)

  // A part that's at all its low limits meets the drawing, so no loop conflicts.
  prove axis.is_met_by(limits.map(one => one.low))
}

// Whether these are limits in whole micrometers, and every part within them meets the drawing.
pub spec fn accepts_only_good_parts(limits: [Limits], axis: Axis) -> Bool {
  limits.size == axis.features.size
    and every one in limits {
      is_whole(one.low) and is_whole(one.high) and one.low <= one.high
    }
    and every part: List<Length> {
      if part.size == limits.size and every at, one in limits { one.allows(part[at]) } {
        axis.is_met_by(part)
      }
    }
}

// The worst parts for a dimension have one of its features at its high limit, and the rest low.
proof fn dimensions_are_guaranteed(limits: [Limits], axis: Axis) {
  require accepts_only_good_parts(limits, axis)

  claim every dimension in axis.dimensions { is_guaranteed(dimension, limits) } by {
    lows = limits.map(one => one.low)
    prove axis.is_met_by(lows.with_item_at(dimension.from, limits[dimension.from].high))
    prove axis.is_met_by(lows.with_item_at(dimension.to, limits[dimension.to].high))
  }
}
