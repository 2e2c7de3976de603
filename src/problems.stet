// Finds and describes what keeps an axis from having limits.
import ./chains
import ./drawing { Axis, Dimension, reference }
import ./length { Length, Limits, Side, show }
import ./placement { is_layout }
import ./spans { Span }

pub type Problem =
  | unchained(feature: Size)
  | unlimited(feature: Size, side: Side)  // It has chains, but each is open on that side.
  | conflict(List<Leg>)  // No part could meet all the dimensions of this loop.
  | too_tight(List<Leg>)  // A part could, but limits that ensure it are too narrow for the shop.

// One dimension of a loop. A dimension that's too tight by itself is a loop out and back.
pub data Leg { dimension: Dimension, is_forward: Bool }

// Whether the limits are whole micrometers that the shop can hold, and guarantee every dimension.
pub spec fn is_workable(limits: [Limits], axis: Axis) -> Bool {
  is_layout(limits, axis.dimensions, axis.features.map(feature => feature.hold))
}

// Whether the axis really has this problem.
pub spec fn Problem.is_true_of(self, axis: Axis) -> Bool {
  match self {
    :unchained(feature) => feature < axis.features.size and not axis.has_chain_to(feature)
    :unlimited(feature, side) => feature < axis.features.size and not axis.is_limited(feature, side)
    :conflict(_) => every part: List<Length> {
      if part.size == axis.features.size { not axis.is_met_by(part) }
    }
    :too_tight(_) => every limits: List<Limits> { not is_workable(limits, axis) }
  }
}

pub fn find(axis: Axis) -> List<Problem> {
  claim every problem in result { problem.is_true_of(axis) }
  claim every feature in 0..axis.features.size {
    result.has(:unchained(feature)) == not axis.has_chain_to(feature)
  }

  claim every feature in 0..axis.features.size, side: Side {
    result.has(:unlimited(feature, side))
      == (axis.has_chain_to(feature) and not axis.is_limited(feature, side))
  }

  var found = missing_chains(axis)
  count = axis.features.size
  var rest = axis.dimensions
  while take_loop(edit rest, rest.map(dimension => dimension.span()), count) is some(legs) {
    found.push(:conflict(legs))
  }

  // These come before longer loops, so that each is reported, and with the simplest cause.
  bands = axis.narrowest_bands()
  for dimension in axis.dimensions {
    if is_too_tight(dimension, bands) {
      found.push(:too_tight([
        Leg { dimension, is_forward: true },
        Leg { dimension, is_forward: false },
      ]))
    }
  }

  rest.retain(dimension => not is_too_tight(dimension, bands))
  while take_loop(edit rest, placement.spans_for(rest, bands), count) is some(legs) {
    invariant every dimension in rest { axis.dimensions.has(dimension) }

    prove every limits: List<Limits> { not is_workable(limits, axis) }
    found.push(:too_tight(legs))
  }

  found
}

fn missing_chains(axis: Axis) -> List<Problem> {
  claim every problem in result { problem.is_true_of(axis) }
  claim every feature in 0..axis.features.size {
    result.has(:unchained(feature)) == not axis.has_chain_to(feature)
  }

  claim every feature in 0..axis.features.size, side: Side {
    result.has(:unlimited(feature, side))
      == (axis.has_chain_to(feature) and not axis.is_limited(feature, side))
  }

  var found = List<Problem>()
  chained = chains.are_chained(axis)
  (from_below, from_above) = (chains.are_limited(axis, :low), chains.are_limited(axis, :high))
  for feature, is_chained in chained {
    invariant every at in 0..chained.size {
      is_checked = at < feature and chained[at]
      found.has(:unlimited(at, :low)) == (is_checked and not from_below[at])
        and found.has(:unlimited(at, :high)) == (is_checked and not from_above[at])
    }

    if is_chained {
      if not from_below[feature] { found.push(:unlimited(feature, :low)) }
      if not from_above[feature] { found.push(:unlimited(feature, :high)) }
    } else {
      found.push(:unchained(feature))
    }
  }

  found
}

fn is_too_tight(dimension: Dimension, bands: [Length]) -> Bool {
  dimension.limits.rounded_inward().band() is some(room)
    and room < bands[dimension.from] + bands[dimension.to]
}

// Finds a loop that can't close, given a span for each dimension. It removes the loop's last line,
// so that the next call finds another.
fn take_loop(
  edit dimensions: List<Dimension>,
  their_spans: [Span],
  feature_count: Size,
) -> List<Leg>? {
  claim every dimension in dimensions { (old dimensions).has(dimension) }
  claim if result is not none {
    every positions: List<Length> {
      any span in their_spans { not span.allows(positions) }
    }
  }

  :contradiction(moves) = spans.settle(their_spans, List.filled(feature_count, 0)) else return none
  legs = moves
    .map(move => Leg { dimension: dimensions[move.span], is_forward: move.is_forward })
    .sorted_by(leg => leg.dimension.line)
  last_line = legs[legs.size - 1].dimension.line
  dimensions.retain(dimension => dimension.line != last_line)
  legs
}

// Returns a headline, and then any details on indented lines.
pub fn Problem.describe(self, axis: Axis) -> Text {
  details = match self {
    :unchained(feature) => describe_no_chain(axis, feature)
    :unlimited(feature, side) => {
      "{describe_no_chain(axis, feature)} that limits how {side.name} it may be"
    }
    :conflict(legs) => {
      gap = -reaches(legs).sum()
      "these dimensions conflict, by {show(gap)} mm at best{describe_legs(axis, legs)}"
    }
    :too_tight(legs) => describe_tight_work(axis, legs)
  }

  "axis {axis.name}: {details}"
}

fn describe_no_chain(axis: Axis, feature: Size) -> Text {
  "{axis.features[feature].name} has no chain of dimensions to {axis.features[reference].name}"
}

// How far up the axis each leg may go.
fn reaches(legs: [Leg]) -> List<Length> {
  legs.map(leg => {
    leg.dimension.span().reach(leg.is_forward)
      else panic("a loop that can't close has no open side")
  })
}

fn describe_legs(axis: Axis, legs: [Leg]) -> Text {
  var text = ""
  for leg in legs {
    bound = leg.dimension.limits.describe(if leg.is_forward { :high } else { :low })
    text.add("\n  line {leg.dimension.line}: {axis.label(leg.dimension)} is {bound}")
  }

  text
}

// The bands of a loop's features have to fit, all together, in the slack that the loop has.
fn describe_tight_work(axis: Axis, legs: [Leg]) -> Text {
  ends = legs.map(leg => leg.dimension.span().end(leg.is_forward))
  features = ends.filter(feature => feature != reference).sorted()
  names = features.map(feature => axis.features[feature].name).join(", ")
  needs = features.map(feature => length.round_up(axis.features[feature].hold))
  var needed = needs.map(need => show(need)).join(" + ")
  if needs.size > 1 { needed.add(" = {show(needs.sum())}") }

  slack = reaches(legs).sum(reach => length.round_down(reach))
  room = if slack < 0 { "no whole micrometer" } else { "{show(slack)} mm of band" }
  "tighter work than the shop can hold is needed for {names}{describe_legs(axis, legs)}"
    + "\n  that leaves {room}, and the shop needs {needed} mm"
}
