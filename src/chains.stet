// Follows the chains of dimensions out from the reference edge.
import ./drawing { Axis, Dimension, reference }
import ./length { Length, Side }

// For each feature, whether any chain joins it to the reference edge.
pub fn are_chained(axis: Axis) -> List<Bool> {
  claim result.size == axis.features.size
  claim every feature, is_chained in result { is_chained == axis.has_chain_to(feature) }

  follow(axis, none)
}

// For each feature, whether a chain limits that side of its position.
pub fn are_limited(axis: Axis, side: Side) -> List<Bool> {
  claim result.size == axis.features.size
  claim every feature, is_limited in result { is_limited == axis.is_limited(feature, side) }

  follow(axis, side)
}

// Says which features are reached by the chains that limit `side`, or with no side, by any chain.
fn follow(axis: Axis, side: Side?) -> List<Bool> {
  claim result.size == axis.features.size
  claim every feature, is_reached in result {
    is_reached == any steps: Size { axis.reaches(feature, steps, side) }
  }

  claim result[reference]
  claim every at, is_reached in result {
    if is_reached { is_followed(axis.dimensions, result, at, side) }
  }

  touching = axis.dimensions_by_feature()
  var reached = List.filled(axis.features.size, false), found: List<Size> = [reference], done = 0
  reached[reference] = true

  // Only the proof needs these: how many dimensions are in the chain to each of `found`.
  spec var depths: List<Size> = [0]
  while found.get(done) is some(feature) {
    // Every chain that's found is real.
    invariant are_real(axis, reached, found, depths, side) and done >= 0

    // The first `done` of them have been followed further, so at the end they all have.
    invariant every at in 0..done {
      at < found.size and is_followed(axis.dimensions, reached, found[at], side)
    }

    for index, dimension in touching[feature] {
      invariant are_real(axis, reached, found, depths, side)
        and done < found.size
        and found[done] == feature
      invariant every at in 0..done { is_followed(axis.dimensions, reached, found[at], side) }
      invariant is_followed(touching[feature][..index], reached, feature, side)

      next = dimension.other_end(feature)
      if reached[next] or not dimension.leads_to(next, side) { continue }
      reached[next] = true
      found.push(next)
      spec depths = depths + [depths[done] + 1]
    }

    done += 1
  }

  prove every feature in 0..reached.size {
    every steps: Size {
      if axis.reaches(feature, steps, side) { reached[feature] }
    }
  } by {
    none_is_missed(axis, reached, feature, steps, side)
  }

  reached
}

// A side with no chain really is open. Take a part that meets the drawing, and move all such
// features any distance that way. It still meets the drawing, though its reference edge hasn't
// moved.
pub proof fn open_sides_have_no_limit(
  axis: Axis,
  side: Side,
  part: [Length],
  moved: [Length],
  distance: Length,
) {
  require part.size == axis.features.size, moved.size == part.size, axis.is_met_by(part)
  require if side == :high { distance >= 0 } else { distance <= 0 }
  require every at, is_limited in are_limited(axis, side) {
    moved[at] == if is_limited { part[at] } else { part[at] + distance }
  }

  claim axis.is_met_by(moved) and moved[reference] == part[reference]
}

// Whether `found` lists just the features that are reached, and the drawing has a chain to each.
spec fn are_real(axis: Axis, reached: [Bool], found: [Size], depths: [Size], side: Side?) -> Bool {
  reached.size == axis.features.size
    and depths.size == found.size
    and reached[reference]
    and every feature, is_reached in reached {
      if is_reached { found.has(feature) }
    }
    and every at, feature in found {
      feature < reached.size
        and reached[feature]
        and depths[at] <= at
        and axis.reaches(feature, depths[at], side)
    }
}

// Whether there's a chain at the other end of each of these dimensions that leads on from the
// feature.
spec fn is_followed(dimensions: [Dimension], reached: [Bool], feature: Int, side: Side?) -> Bool {
  every one in dimensions {
    (if one.from == feature and one.leads_to(one.to, side) { reached[one.to] })
      and (if one.to == feature and one.leads_to(one.from, side) { reached[one.from] })
  }
}

proof fn none_is_missed(axis: Axis, reached: [Bool], feature: Size, steps: Int, side: Side?) {
  require reached.size == axis.features.size, reached[reference], feature < reached.size
  require every at, is_reached in reached {
    if is_reached { is_followed(axis.dimensions, reached, at, side) }
  }

  decreases steps

  claim if axis.reaches(feature, steps, side) { reached[feature] }

  if steps > 0 {
    prove every one in axis.dimensions {
      (if axis.reaches(one.from, steps - 1, side) and one.leads_to(one.to, side) {
        reached[one.to]
      })
        and (if axis.reaches(one.to, steps - 1, side) and one.leads_to(one.from, side) {
          reached[one.from]
        })
    } by {
      none_is_missed(axis, reached, one.from, steps - 1, side)
      none_is_missed(axis, reached, one.to, steps - 1, side)
    }
  }
}
