// Judges a measured part against the drawing, and against the new limits.
import ./conversion { Conversion }
import ./drawing { Dimension }
import ./length { Length, Limits }
import ./part { Part, Place }

pub table Verdict | is_good: Bool {
  pass            | true
  usable          | true
  reject          | false
  incomplete      | false
}

// A dimension whose size on the part is outside the drawing's limits. `axis` is an index.
pub data Broken { axis: Size, dimension: Dimension, size: Length }

// A feature that's outside its new limits, or else has no reading.
pub data Flagged { place: Place, position: Length? }

pub data Judgement { name: Text, verdict: Verdict, broken: List<Broken>, flagged: List<Flagged> }

// Whether the part has every reading, and meets every dimension of the drawing.
pub spec fn is_good_part(conversions: [Conversion], measured: Part) -> Bool {
  has_every_reading(conversions, measured) and every axis, converted in conversions {
    converted.axis.is_met_by(range_list(0, converted.axis.features.size)
      .map(feature => { measured.position(Place { axis, feature }) else 0 }))
  }
}

spec fn has_every_reading(conversions: [Conversion], measured: Part) -> Bool {
  every axis, converted in conversions {
    every feature in 1..converted.axis.features.size {
      measured.position(Place { axis, feature }) is not none
    }
  }
}

// Whether both ends of the dimension are known, and they're too near or too far apart.
spec fn breaks(measured: Part, axis: Size, dimension: Dimension) -> Bool {
  measured.position(Place { axis, feature: dimension.from }) is some(from)
    and measured.position(Place { axis, feature: dimension.to }) is some(to)
    and not dimension.limits.allows(to - from)
}

// Whether the feature has a reading, and it's within the limits.
spec fn is_within(measured: Part, place: Place, limits: Limits) -> Bool {
  measured.position(place) is some(position) and limits.allows(position)
}

pub fn judge_all(conversions: [Conversion], parts: [Part]) -> List<Judgement> {
  // Each part gets the one verdict that it would get alone.
  claim result.size == parts.size
  claim every at, measured in parts { result[at] == judge(conversions, measured) }

  parts.map(measured => judge(conversions, measured))
}

fn judge(conversions: [Conversion], measured: Part) -> Judgement {
  claim result.name == measured.name

  // No bad part is let through, and no good part is turned away.
  claim (result.verdict is :pass | :usable) == is_good_part(conversions, measured)

  // The inspection tables print these same limits. Whatever is within them breaks no dimension.
  claim (result.verdict == :pass) == every axis, converted in conversions {
    every feature in 1..converted.limits.size {
      is_within(measured, Place { axis, feature }, converted.limits[feature])
    }
  }

  claim (result.verdict == :reject) == any axis, converted in conversions {
    any dimension in converted.axis.dimensions { breaks(measured, axis, dimension) }
  }

  broken = broken_dimensions(conversions, measured)
  flagged = flagged_features(conversions, measured)
  verdict: Verdict = if not broken.is_empty() {
    :reject
  } else if flagged.any(feature => feature.position is none) {
    :incomplete
  } else if not flagged.is_empty() {
    :usable
  } else {
    :pass
  }

  Judgement { name: measured.name, verdict, broken, flagged }
}

// These are in line order, since an axis has all its lines before the next one begins.
fn broken_dimensions(conversions: [Conversion], measured: Part) -> List<Broken> {
  claim (result.size > 0) == any axis, converted in conversions {
    any dimension in converted.axis.dimensions { breaks(measured, axis, dimension) }
  }

  var broken = List<Broken>()
  for axis, converted in conversions {
    for dimension in converted.axis.dimensions {
      from = measured.position(Place { axis, feature: dimension.from }) else continue
      to = measured.position(Place { axis, feature: dimension.to }) else continue
      size = to - from
      if not dimension.limits.contains(size) { broken.push(Broken { axis, dimension, size }) }
    }
  }

  broken
}

// These are in the order of the inspection tables, which leave out the reference edges.
fn flagged_features(conversions: [Conversion], measured: Part) -> List<Flagged> {
  claim result.any(one => one.position is none) == not has_every_reading(conversions, measured)
  claim result.is_empty() == every axis, converted in conversions {
    every feature in 1..converted.limits.size {
      is_within(measured, Place { axis, feature }, converted.limits[feature])
    }
  }

  var flagged = List<Flagged>()
  for axis, converted in conversions {
    for feature in 1..converted.limits.size {
      place = Place { axis, feature }
      position = measured.position(place)
      if position is some(known) and converted.limits[feature].contains(known) { continue }
      flagged.push(Flagged { place, position })
    }
  }

  flagged
}
