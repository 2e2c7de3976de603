// Judges a measured part against the drawing, and against the new limits.
import ./conversion { Conversion }
import ./drawing { Dimension }
import ./length { Length }
import ./part { Part, Place }

pub table Verdict | is_good: Bool {
  pass            | true
  usable          | true
  reject          | false
  incomplete      | false
}

// A dimension whose size on the part is outside the drawing's limits. `axis` is an index.
pub data Broken { axis: Size, dimension: Dimension, size: Length }

// A feature that's outside its new limits, or else has no reading.
pub data Flagged { place: Place, position: Length? }

pub data Judgement { name: Text, verdict: Verdict, broken: List<Broken>, flagged: List<Flagged> }

pub fn judge(conversions: [Conversion], measured: Part) -> Judgement {
  broken = broken_dimensions(conversions, measured)
  flagged = flagged_features(conversions, measured)
  verdict: Verdict = if not broken.is_empty() {
    :reject
  } else if flagged.any(feature => feature.position is none) {
    :incomplete
  } else if not flagged.is_empty() {
    :usable
  } else {
    :pass
  }

  Judgement { name: measured.name, verdict, broken, flagged }
}

// These are in line order, since an axis has all its lines before the next one begins.
fn broken_dimensions(conversions: [Conversion], measured: Part) -> List<Broken> {
  var broken = List<Broken>()
  for axis, converted in conversions {
    for dimension in converted.axis.dimensions {
      from = measured.position(Place { axis, feature: dimension.from }) else continue
      to = measured.position(Place { axis, feature: dimension.to }) else continue
      size = to - from
      if not dimension.limits.contains(size) { broken.push(Broken { axis, dimension, size }) }
    }
  }

  broken
}

// These are in the order of the inspection tables, which leave out the reference edges.
fn flagged_features(conversions: [Conversion], measured: Part) -> List<Flagged> {
  var flagged = List<Flagged>()
  for axis, converted in conversions {
    for feature in 1..converted.limits.size {
      place = Place { axis, feature }
      position = measured.position(place)
      if position is some(known) and converted.limits[feature].contains(known) { continue }
      flagged.push(Flagged { place, position })
    }
  }

  flagged
}
