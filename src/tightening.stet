// Works out which limits are tighter than the drawing, and why.
import ./conversion { Conversion }
import ./drawing { Dimension }
import ./length { Length, Limits, Side, micrometer }
import ./spans

pub type Cause =
  | rounding
  // With the other feature at its own limit, a micrometer more would break this dimension.
  | shares(Dimension)

pub data Change { side: Side, amount: Length, cause: Cause }

// `by_drawing` is where the feature can be, on parts that meet every dimension.
pub data Tightening { feature: Size, by_drawing: Limits, changes: List<Change> }

// Leaves out the features whose limits are just the drawing's.
pub fn find(converted: Conversion) -> List<Tightening> {
  axis = converted.axis
  drawn = axis.dimensions.map(dimension => dimension.span())
  var found = List<Tightening>()
  for feature, by_drawing in spans.extremes(drawn, axis.features.size) {
    changes = Side.all.filter_map(side => change(converted, feature, by_drawing, side))
    if not changes.is_empty() { found.push(Tightening { feature, by_drawing, changes }) }
  }

  found
}

fn change(converted: Conversion, feature: Size, by_drawing: Limits, side: Side) -> Change? {
  limits = converted.limits[feature]
  amount = if side == :low { limits.low - by_drawing.low } else { by_drawing.high - limits.high }
  if amount == 0 { return none }
  if amount < micrometer { return Change { side, amount, cause: :rounding } }

  dimension = converted.axis.dimensions.first_where(dimension => {
    (feature == dimension.from or feature == dimension.to)
      and dimension.limits.margin(converted.accepted(dimension), dimension.side_of(feature, side))
        is some(margin)
      and margin < micrometer
  }) else panic("sharing widens every limit until a dimension stops it")

  Change { side, amount, cause: :shares(dimension) }
}
