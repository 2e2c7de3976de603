// What a drawing says, and what it means for a part to meet it.
import ./length { Bounds, Length, Side }
import ./spans { Span }

// Every axis lists its reference edge as its first feature.
pub const reference = 0

pub data Feature {
  name: Text,
  hold: Length,  // The narrowest band that the shop can hold. It's 0 for the reference edge.
}

// Feature `to` lies further along the axis than feature `from`, by a distance within `limits`.
// A `min` or a `max` has only one of those, and no nominal size.
pub data Dimension { line: Int, from: Size, to: Size, nominal: Length?, limits: Bounds }
  where from != to

pub data Axis { name: Text, features: List<Feature>, dimensions: List<Dimension> }
  where features.size > 0,
    features[reference].hold == 0,
    every feature in features { feature.hold >= 0 },
    every dimension in dimensions {
      dimension.from < features.size and dimension.to < features.size
    }

// A part is the true position of each feature.
pub spec fn Axis.is_met_by(self, part: [Length]) -> Bool {
  every dimension in @dimensions {
    dimension.limits.allows(part[dimension.to] - part[dimension.from])
  }
}

// Whether the feature can be reached from the reference edge, along dimensions in either direction.
pub spec fn Axis.has_chain_to(self, feature: Size) -> Bool {
  any steps: Size { @reaches(feature, steps, none) }
}

// Whether some chain from the reference edge limits how low, or how high, the feature can be.
pub spec fn Axis.is_limited(self, feature: Size, side: Side) -> Bool {
  any steps: Size { @reaches(feature, steps, side) }
}

pub spec fn Axis.reaches(self, feature: Size, steps: Int, side: Side?) -> Bool {
  if steps <= 0 { return feature == reference }
  any dimension in @dimensions {
    dimension.leads_to(feature, side)
      and ((feature == dimension.to and @reaches(dimension.from, steps - 1, side))
        or (feature == dimension.from and @reaches(dimension.to, steps - 1, side)))
  }
}

// Names a dimension as its line in the drawing does.
pub fn Axis.label(self, dimension: Dimension) -> Text {
  "{@features[dimension.from].name} to {@features[dimension.to].name}"
}

// For each feature, the dimensions that name it, in the drawing's order.
pub fn Axis.dimensions_by_feature(self) -> List<List<Dimension>> {
  claim result.size == @features.size
  claim every feature, dimensions in result {
    dimensions == @dimensions.filter(one => one.from == feature or one.to == feature)
  }

  var touching = List.filled(@features.size, List<Dimension>())
  for index, dimension in @dimensions {
    invariant every feature, dimensions in touching {
      dimensions == @dimensions[..index].filter(one => one.from == feature or one.to == feature)
    }

    touching[dimension.from].push(dimension)
    touching[dimension.to].push(dimension)
  }

  touching
}

pub fn Dimension.other_end(self, feature: Size) -> Size {
  if feature == @to { @from } else { @to }
}

// Which of the dimension's limits is approached when one of its features moves to `side`.
pub fn Dimension.side_of(self, feature: Size, side: Side) -> Side {
  if (feature == @to) == (side == :high) { :high } else { :low }
}

// Whether a chain that limits `side` can run along the dimension to this end of it. With no side,
// any dimension will do.
pub fn Dimension.leads_to(self, feature: Size, side: Side?) -> Bool {
  limited = side else return true
  @limits.at(@side_of(feature, limited)) is not none
}

// The narrowest bands in whole micrometers that the shop can hold.
pub fn Axis.narrowest_bands(self) -> List<Length> {
  @features.map(feature => length.round_up(feature.hold))
}

pub fn Dimension.span(self) -> Span { Span { from: @from, to: @to, limits: @limits } }
