// Follows the chains of dimensions out from the reference edge.
import ./drawing { Axis, Dimension, reference }
import ./length { Length }

// The end of a feature's shortest chain: the sum of its nominal sizes, and how many there are.
pub data Chain { nominal: Length, depth: Size }

// Returns each feature's chain, or none if it has none. Of equally short ones, it takes the first
// that it meets, trying each feature's dimensions in the drawing's order.
pub fn follow(axis: Axis) -> List<Chain?> {
  var touching = List.filled(axis.features.size, List<Dimension>())
  for dimension in axis.dimensions {
    touching[dimension.from].push(dimension)
    touching[dimension.to].push(dimension)
  }

  var chains = List<Chain?>.filled(axis.features.size, none), waiting = Deque<(Size, Chain)>()
  start = Chain { nominal: 0, depth: 0 }
  chains[reference] = start
  waiting.push_back((reference, start))
  while waiting.pop_front() is some((feature, chain)) {
    for dimension in touching[feature] {
      next = dimension.other_end(feature)
      if chains[next] is not none { continue }
      step = if next == dimension.to { dimension.nominal } else { -dimension.nominal }
      longer = Chain { nominal: chain.nominal + step, depth: chain.depth + 1 }
      chains[next] = longer
      waiting.push_back((next, longer))
    }
  }

  chains
}

// A dimension whose nominal size differs from the distance that the chains give its features.
pub data Mismatch { dimension: Dimension, by_chains: Length }

pub fn mismatches(axis: Axis, nominals: [Length]) -> List<Mismatch> {
  axis.dimensions
    .map(dimension => {
      Mismatch { dimension, by_chains: nominals[dimension.to] - nominals[dimension.from] }
    })
    .filter(mismatch => mismatch.by_chains != mismatch.dimension.nominal)
}

// Returns the dimensions in order out from the reference edge, which is the quickest order to solve
// them in. Any that have no chain come first.
pub fn outward(axis: Axis, chains: [Chain?]) -> List<Dimension> {
  axis.dimensions.sorted_by(dimension => {
    (chains[dimension.from]?.depth else 0) + (chains[dimension.to]?.depth else 0)
  })
}
