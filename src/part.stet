// What was measured on one part.
import ./drawing { reference }
import ./length { Length }

// A feature on an axis, by the axis's index in the drawing and the feature's index on that axis.
pub data Place { axis: Size, feature: Size }

// A row of the readings file. `position` is none if its cell was empty.
pub data Reading { line: Int, position: Length? }

pub data Part { name: Text, readings: Map<Place, Reading> = Map() }

// How far the feature is from its reference edge, if that's known.
pub fn Part.position(self, place: Place) -> Length? {
  claim if place.feature == reference {
    result == 0
  } else if @readings.has(place) {
    result == @readings[place].position
  } else {
    result is none
  }

  if place.feature == reference { return 0 }
  reading = try @readings.get(place)
  reading.position
}
