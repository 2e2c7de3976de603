// Adds up a drawing's nominal sizes, and finds the loops in which they disagree.
import ./drawing { Axis, Dimension, reference }
import ./length { Length }

// Where a feature nominally is. Features that are joined by nominal sizes make a group, and each is
// measured from its group's first feature, `origin`.
pub data Nominal { origin: Size, offset: Length }

// Only the reference edge's group has nominal positions.
pub fn Nominal.position(self) -> Length? {
  if @origin == reference { @offset } else { none }
}

// Adds up the nominal sizes along each feature's shortest chain of them. Of equally short ones, it
// takes the first that it meets, trying each feature's dimensions in the drawing's order.
pub fn add_up(axis: Axis) -> List<Nominal> {
  touching = axis.dimensions_by_feature()
  var found = List<Nominal?>.filled(axis.features.size, none), waiting = Deque<(Size, Length)>()
  for origin in 0..found.size {
    if found[origin] is not none { continue }
    found[origin] = Nominal { origin, offset: 0 }
    waiting.push_back((origin, 0))
    while waiting.pop_front() is some((feature, so_far)) {
      for dimension in touching[feature] {
        size = dimension.nominal else continue
        next = dimension.other_end(feature)
        if found[next] is not none { continue }
        offset = if next == dimension.to { so_far + size } else { so_far - size }
        found[next] = Nominal { origin, offset }
        waiting.push_back((next, offset))
      }
    }
  }

  found.map(nominal => nominal else panic("each feature joins a group, or begins one"))
}

// A dimension whose nominal size differs from the distance that the chains give its features.
pub data Mismatch { dimension: Dimension, nominal: Length, by_chains: Length }

pub fn mismatches(axis: Axis, found: [Nominal]) -> List<Mismatch> {
  axis.dimensions.filter_map(dimension => {
    nominal = try dimension.nominal
    by_chains = found[dimension.to].offset - found[dimension.from].offset
    if by_chains == nominal { none } else { Mismatch { dimension, nominal, by_chains } }
  })
}
