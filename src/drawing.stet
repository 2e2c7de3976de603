// What a drawing says, and what it means for a part to meet it.
import ./length { Bounds, Length }
import ./spans { Span }

// Every axis lists its reference edge as its first feature.
pub const reference = 0

pub data Feature {
  name: Text,
  hold: Length,  // The narrowest band that the shop can hold. It's 0 for the reference edge.
}

// Feature `to` lies further along the axis than feature `from`, by a distance within `limits`.
// A `min` or a `max` has only one of those, and no nominal size.
pub data Dimension { line: Int, from: Size, to: Size, nominal: Length?, limits: Bounds }
  where from != to

pub data Axis { name: Text, features: List<Feature>, dimensions: List<Dimension> }
  where features.size > 0,
    features[reference].hold == 0,
    every feature in features { feature.hold >= 0 },
    every dimension in dimensions {
      dimension.from < features.size and dimension.to < features.size
    }

// A part is the true position of each feature.
pub spec fn Axis.is_met_by(self, part: [Length]) -> Bool {
  every dimension in @dimensions {
    dimension.limits.allows(part[dimension.to] - part[dimension.from])
  }
}

// Whether the feature can be reached from the reference edge, along dimensions in either direction.
pub spec fn Axis.has_chain_to(self, feature: Size) -> Bool {
  any steps: Size { @reaches(feature, steps) }
}

pub spec fn Axis.reaches(self, feature: Size, steps: Int) -> Bool {
  if steps <= 0 { return feature == reference }
  any dimension in @dimensions {
    (feature == dimension.to and @reaches(dimension.from, steps - 1))
      or (feature == dimension.from and @reaches(dimension.to, steps - 1))
  }
}

// Names a dimension as its line in the drawing does.
pub fn Axis.label(self, dimension: Dimension) -> Text {
  "{@features[dimension.from].name} to {@features[dimension.to].name}"
}

pub fn Dimension.other_end(self, feature: Size) -> Size {
  if feature == @to { @from } else { @to }
}

// The narrowest bands in whole micrometers that the shop can hold.
pub fn Axis.narrowest_bands(self) -> List<Length> {
  @features.map(feature => length.round_up(feature.hold))
}

pub fn Dimension.span(self) -> Span {
  Span { from: @from, to: @to, least: @limits.low, most: @limits.high }
}
