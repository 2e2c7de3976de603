// Divides the tolerances among the features.
//
// Each feature starts with the band that the shop can hold. The rest is dealt out like cards, a
// micrometer to each feature in turn, until no feature can take another. The code deals many at a
// time where it can, which gives the same result.
import ./drawing { Dimension, reference }
import ./length { Length, Limits, is_whole, micrometer }
import ./placement { is_layout }
import ./spans

// Any feature but the reference edge, which is at 0 by definition.
type Measured = Size where it != reference

// A band can be as wide as a whole chain, which may have more micrometers than an Int can count.
type Micrometers = i128 where it >= 0

// Whether each band has only gained whole micrometers, and the reference edge's has gained none.
pub spec fn is_widened(bands: [Length], earlier: [Length]) -> Bool {
  bands.size == earlier.size and every at, band in bands {
    band >= earlier[at]
      and is_whole(band - earlier[at])
      and (at != reference or band == earlier[at])
  }
}

// Whether the feature couldn't have a micrometer more, wherever the bands were put, unless another
// feature had less.
pub spec fn is_full(feature: Int, dimensions: [Dimension], bands: [Int]) -> Bool {
  0 <= feature < bands.size and every limits: List<Limits> {
    if is_layout(limits, dimensions, bands) {
      limits[feature].high - limits[feature].low < bands[feature] + micrometer
    }
  }
}

// Returns each feature's band. The `narrowest` bands have to fit, and every feature needs a chain
// that limits each of its sides.
pub fn share(dimensions: [Dimension], narrowest: [Length]) -> List<Length> {
  require narrowest.size > 0
  claim is_widened(result, narrowest)
  claim every feature in 1..result.size { is_full(feature, dimensions, result) }

  var deal = Deal { bands: copy narrowest, lows: List.filled(narrowest.size, 0) }
  var growing = List.filled_by(narrowest.size - 1, index => Measured(index + 1))
  var rounds: Micrometers = 1
  prove every feature in 1..narrowest.size { growing[feature - 1] == feature }
  while not growing.is_empty() {
    invariant is_widened(deal.bands, narrowest)
    invariant every feature in 1..narrowest.size {
      (any one in growing { one == feature }) or is_full(feature, dimensions, deal.bands)
    }

    if deal.try_to_widen(dimensions, growing, rounds) {
      rounds *= 2
    } else if rounds > 1 {
      rounds /= 2
    } else {
      growing = deal.one_round(dimensions, growing)
    }
  }

  deal.bands
}

type Deal {
  bands: List<Length>,
  lows: List<Length>,  // Where the bands last fitted, which is a good start for the next try.
}

// Widens the bands of all of these features, or of none if they wouldn't fit.
fn Deal.try_to_widen(
  edit self,
  dimensions: [Dimension],
  features: [Measured],
  micrometers: Micrometers,
) -> Bool {
  claim is_widened(@bands, old @bands)
  claim if not result and features.size == 1 and micrometers == 1 {
    is_full(features[0], dimensions, @bands)
  }

  var bands = @bands
  for index, feature in features {
    // Only a try for one feature shows that it's full, so the later passes needn't be described.
    invariant if index == 0 { bands == @bands }
    invariant if index == 1 {
      features[0] < bands.size
        and bands
          == @bands.with_item_at(features[0], @bands[features[0]] + micrometers * micrometer)
    }

    bands[feature] += micrometers * micrometer
  }

  :settled(lows) = spans.settle(placement.spans_for(dimensions, bands), @lows) else return false
  @bands = bands
  @lows = lows
  true
}

// Offers a micrometer to each feature in turn, and returns those that took it. Bands never shrink,
// so the others will never have room for one.
fn Deal.one_round(edit self, dimensions: [Dimension], features: [Measured]) -> List<Measured> {
  claim is_widened(@bands, old @bands)
  claim every feature in features { result.has(feature) or is_full(feature, dimensions, @bands) }

  if @try_to_widen(dimensions, features, 1) { return copy features }
  if features.size <= 1 { return [] }
  half = features.size / 2
  earlier = @one_round(dimensions, features[..half])
  earlier + @one_round(dimensions, features[half..])
}

proof fn stays_full(feature: Int, dimensions: [Dimension], bands: [Length], earlier: [Length]) {
  about is_full(feature, dimensions, earlier), is_widened(bands, earlier)
  claim if is_full(feature, dimensions, earlier) and is_widened(bands, earlier) {
    is_full(feature, dimensions, bands)
  }
}
