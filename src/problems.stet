// Finds and describes what keeps an axis from having limits.
import ./chains
import ./drawing { Axis, Dimension, reference }
import ./length { Length, Limits, Side, show }
import ./placement { is_layout }
import ./spans { Move, Span }

pub type Problem =
  | unchained(feature: Size)
  | unlimited(feature: Size, side: Side)  // It has chains, but each is open on that side.
  | conflict(Loop)  // No part could meet all the dimensions of this loop.
  | too_tight(Loop)  // A part could, but limits that ensure it are too narrow for the shop.

// Each move's `span` is an index in `dimensions`, and both lists are in line order. A dimension
// that's too tight by itself is a loop out and back.
pub data Loop { dimensions: List<Dimension>, moves: List<Move> }

// Whether the limits are whole micrometers that the shop can hold, and guarantee every dimension.
pub spec fn is_workable(limits: [Limits], axis: Axis) -> Bool {
  is_layout(limits, axis.dimensions, axis.features.map(feature => feature.hold))
}

// Whether the axis really has this problem.
pub spec fn Problem.is_true_of(self, axis: Axis) -> Bool {
  match self {
    :unchained(feature) => feature < axis.features.size and not axis.has_chain_to(feature)
    :unlimited(feature, side) => feature < axis.features.size and not axis.is_limited(feature, side)
    :conflict(_) => every part: List<Length> {
      if part.size == axis.features.size { not axis.is_met_by(part) }
    }
    :too_tight(_) => every limits: List<Limits> { not is_workable(limits, axis) }
  }
}

pub fn find(axis: Axis) -> List<Problem> {
  claim every problem in result { problem.is_true_of(axis) }
  claim every feature in 0..axis.features.size {
    result.has(:unchained(feature)) == not axis.has_chain_to(feature)
  }

  claim every feature in 0..axis.features.size, side: Side {
    result.has(:unlimited(feature, side))
      == (axis.has_chain_to(feature) and not axis.is_limited(feature, side))
  }

  var found = missing_chains(axis)
  count = axis.features.size
  var rest = axis.dimensions
  while take_loop(edit rest, rest.map(dimension => dimension.span()), count) is some(taken) {
    found.push(:conflict(taken))
  }

  // These come before longer loops, so that each is reported, and with the simplest cause.
  bands = axis.narrowest_bands()
  for dimension in axis.dimensions {
    if is_too_tight(dimension, bands) { found.push(:too_tight(out_and_back(dimension))) }
  }

  rest.retain(dimension => not is_too_tight(dimension, bands))
  while take_loop(edit rest, placement.spans_for(rest, bands), count) is some(taken) {
    invariant every dimension in rest { axis.dimensions.has(dimension) }

    prove every limits: List<Limits> { not is_workable(limits, axis) }
    found.push(:too_tight(taken))
  }

  found
}

fn missing_chains(axis: Axis) -> List<Problem> {
  claim every problem in result { problem.is_true_of(axis) }
  claim every feature in 0..axis.features.size {
    result.has(:unchained(feature)) == not axis.has_chain_to(feature)
  }

  claim every feature in 0..axis.features.size, side: Side {
    result.has(:unlimited(feature, side))
      == (axis.has_chain_to(feature) and not axis.is_limited(feature, side))
  }

  var found = List<Problem>()
  chained = chains.are_chained(axis)
  (from_below, from_above) = (chains.are_limited(axis, :low), chains.are_limited(axis, :high))
  for feature, is_chained in chained {
    invariant every at in 0..chained.size {
      is_checked = at < feature and chained[at]
      found.has(:unlimited(at, :low)) == (is_checked and not from_below[at])
        and found.has(:unlimited(at, :high)) == (is_checked and not from_above[at])
    }

    if is_chained {
      if not from_below[feature] { found.push(:unlimited(feature, :low)) }
      if not from_above[feature] { found.push(:unlimited(feature, :high)) }
    } else {
      found.push(:unchained(feature))
    }
  }

  found
}

fn is_too_tight(dimension: Dimension, bands: [Length]) -> Bool {
  dimension.limits.rounded_inward().band() is some(room)
    and room < bands[dimension.from] + bands[dimension.to]
}

fn out_and_back(dimension: Dimension) -> Loop {
  Loop {
    dimensions: [dimension],
    moves: [Move { span: 0, is_forward: true }, Move { span: 0, is_forward: false }],
  }
}

// Finds a loop that can't close, given a span for each dimension. It removes the loop's last line,
// so that the next call finds another.
fn take_loop(edit dimensions: List<Dimension>, their_spans: [Span], feature_count: Size) -> Loop? {
  claim every dimension in dimensions { (old dimensions).has(dimension) }
  claim if result is not none {
    every positions: List<Length> {
      any span in their_spans { not span.allows(positions) }
    }
  }

  :contradiction(moves) = spans.settle(their_spans, List.filled(feature_count, 0)) else return none
  in_order = moves.sorted_by(move => dimensions[move.span].line)
  taken = Loop {
    dimensions: in_order.map(move => dimensions[move.span]),
    moves: List.filled_by(in_order.size, at => Move { ..in_order[at], span: at }),
  }

  last_line = taken.dimensions[in_order.size - 1].line
  dimensions.retain(dimension => dimension.line != last_line)
  taken
}

// Returns a headline, and then any details on indented lines.
pub fn Problem.describe(self, axis: Axis) -> Text {
  details = match self {
    :unchained(feature) => describe_no_chain(axis, feature)
    :unlimited(feature, side) => {
      "{describe_no_chain(axis, feature)} that limits how {side.name} it may be"
    }
    :conflict(found) => {
      gap = -found.reaches().sum()
      "these dimensions conflict, by {show(gap)} mm at best{describe_lines(axis, found)}"
    }
    :too_tight(found) => describe_tight_work(axis, found)
  }

  "axis {axis.name}: {details}"
}

fn describe_no_chain(axis: Axis, feature: Size) -> Text {
  "{axis.features[feature].name} has no chain of dimensions to {axis.features[reference].name}"
}

fn Loop.spans(self) -> List<Span> { @dimensions.map(dimension => dimension.span()) }

// How far up the axis each move may go.
fn Loop.reaches(self) -> List<Length> {
  their_spans = @spans()
  @moves.map(move => move.reach(their_spans) else panic("a loop that can't close has no open side"))
}

fn describe_lines(axis: Axis, found: Loop) -> Text {
  var text = ""
  for move in found.moves {
    dimension = found.dimensions[move.span]
    bound = dimension.limits.describe(if move.is_forward { :high } else { :low })
    text.add("\n  line {dimension.line}: {axis.label(dimension)} is {bound}")
  }

  text
}

// The bands of a loop's features have to fit, all together, in the slack that the loop has.
fn describe_tight_work(axis: Axis, found: Loop) -> Text {
  their_spans = found.spans()
  features = found.moves.map(move => move.end(their_spans)).filter(end => end != reference).sorted()
  names = features.map(feature => axis.features[feature].name).join(", ")
  needs = features.map(feature => length.round_up(axis.features[feature].hold))
  var needed = needs.map(need => show(need)).join(" + ")
  if needs.size > 1 { needed.add(" = {show(needs.sum())}") }

  slack = found.reaches().sum(reach => length.round_down(reach))
  room = if slack < 0 { "no whole micrometer" } else { "{show(slack)} mm of band" }
  "tighter work than the shop can hold is needed for {names}{describe_lines(axis, found)}"
    + "\n  that leaves {room}, and the shop needs {needed} mm"
}
