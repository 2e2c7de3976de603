// Keeps a drawing's `hold` lines, and says which of them a feature gets.
import ./input_error { Mistake }
import ./length { Length }

// What a `hold` line covers. Where it names no feature or no axis, it covers them all.
pub data Scope { feature: Text? = none, axis: Text? = none }

pub data Hold { line: Int, band: Length }

pub type Holds {
  pub readonly by_scope: Map<Scope, Hold>,  // In the order of their lines.
}

pub fn Holds.new() -> Holds { Holds { by_scope: Map() } }

pub fn Holds.add(edit self, scope: Scope, hold: Hold) {
  if @by_scope.get(scope) is some(earlier) {
    fail Mistake { message: "line {earlier.line} already gives this hold" }
  }

  @by_scope[scope] = hold
}

// The most specific line wins. Returns none if no line covers the feature.
pub fn Holds.band_for(self, feature: Str, axis: Str) -> Length? {
  for scope in [Scope { feature, axis }, Scope { feature }, Scope { axis }, Scope {}] {
    if @by_scope.get(scope) is some(hold) { return hold.band }
  }

  none
}
