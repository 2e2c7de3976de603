// Follows the chains of dimensions out from the reference edge.
import ./drawing { Axis, Dimension, reference }
import ./length { Length, Side }

// The end of a feature's shortest chain, which has `depth` dimensions.
pub data Chain { depth: Size }

// Returns each feature's chain, or none if it has none. Given a side, it takes only the chains that
// limit that side of a feature's position.
pub fn follow(axis: Axis, side: Side? = none) -> List<Chain?> {
  claim result.size == axis.features.size
  claim every feature, chain in result {
    (chain is not none) == any steps: Size { axis.reaches(feature, steps, side) }
  }

  claim result[reference] is not none
  claim every at, chain in result {
    chain is none or is_followed(axis.dimensions, result, at, side)
  }

  touching = axis.dimensions_by_feature()
  var chains = List<Chain?>.filled(axis.features.size, none), waiting = Deque<(Size, Chain)>()
  start = Chain { depth: 0 }
  chains[reference] = start
  waiting.push_back((reference, start))
  while waiting.pop_front() is some((feature, chain)) {
    // Every chain that's found is real, and has been followed further or is waiting to be.
    invariant are_real(axis, chains, side)
    invariant every (at, found) in waiting { at < chains.size and chains[at] == found }
    invariant every at, found in chains {
      found is none
        or is_followed(axis.dimensions, chains, at, side)
        or any one in waiting { one.0 == at }
    }

    for index, dimension in touching[feature] {
      invariant are_real(axis, chains, side) and chains[feature] == chain
      invariant every at, found in chains {
        found is none
          or at == feature
          or is_followed(axis.dimensions, chains, at, side)
          or any one in waiting { one.0 == at }
      }

      invariant is_followed(touching[feature][..index], chains, feature, side)

      next = dimension.other_end(feature)
      if chains[next] is not none or not dimension.leads_to(next, side) { continue }
      longer = Chain { depth: chain.depth + 1 }
      chains[next] = longer
      waiting.push_back((next, longer))
    }
  }

  prove every feature in 0..chains.size {
    every steps: Size {
      if axis.reaches(feature, steps, side) { chains[feature] is not none }
    }
  } by {
    none_is_missed(axis, chains, feature, steps, side)
  }

  chains
}

// A side with no chain really is open. Take a part that meets the drawing, and move all such
// features any distance that way. It still meets the drawing, though its reference edge hasn't
// moved.
pub proof fn open_sides_have_no_limit(
  axis: Axis,
  side: Side,
  part: [Length],
  moved: [Length],
  distance: Length,
) {
  require part.size == axis.features.size, moved.size == part.size, axis.is_met_by(part)
  require if side == :high { distance >= 0 } else { distance <= 0 }
  require every at, chain in follow(axis, side) {
    moved[at] == if chain is none { part[at] + distance } else { part[at] }
  }

  claim axis.is_met_by(moved) and moved[reference] == part[reference]
}

// Whether the reference edge has its chain, and the drawing has every chain that was found.
spec fn are_real(axis: Axis, chains: [Chain?], side: Side?) -> Bool {
  chains.size == axis.features.size
    and chains[reference] is not none
    and every feature, chain in chains {
      if chain is some(found) { axis.reaches(feature, found.depth, side) }
    }
}

// Whether there's a chain at the other end of each of these dimensions that leads on from the
// feature.
spec fn is_followed(dimensions: [Dimension], chains: [Chain?], feature: Int, side: Side?) -> Bool {
  every one in dimensions {
    (if one.from == feature and one.leads_to(one.to, side) { chains[one.to] is not none })
      and (if one.to == feature and one.leads_to(one.from, side) { chains[one.from] is not none })
  }
}

proof fn none_is_missed(axis: Axis, chains: [Chain?], feature: Size, steps: Int, side: Side?) {
  require are_real(axis, chains, side), feature < chains.size
  require every at, chain in chains {
    chain is none or is_followed(axis.dimensions, chains, at, side)
  }

  decreases steps

  claim if axis.reaches(feature, steps, side) { chains[feature] is not none }

  if steps > 0 {
    prove every one in axis.dimensions {
      (if axis.reaches(one.from, steps - 1, side) and one.leads_to(one.to, side) {
        chains[one.to] is not none
      })
        and (if axis.reaches(one.to, steps - 1, side) and one.leads_to(one.from, side) {
          chains[one.from] is not none
        })
    } by {
      none_is_missed(axis, chains, one.from, steps - 1, side)
      none_is_missed(axis, chains, one.to, steps - 1, side)
    }
  }
}
