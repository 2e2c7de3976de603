// Reads a drawing file into its axes, and gives each feature the band that the shop can hold.
import ./distance { Distance }
import ./drawing { Axis, Dimension, Feature, reference }
import ./holds { Hold, Holds, Scope }
import ./input_error { Invalid, Mistake }
import ./length { Length, Unit }
import ./spelling { Names, is_consistent }
import ./statement

// Each of the lists is in the file's order.
pub data Drawing { axes: List<Axis>, hold_lines: List<Int>, units_lines: List<UnitsLine> }

pub data UnitsLine { line: Int, unit: Unit }

// An axis as it's being read. Its holds aren't known yet, since they may come later in the file.
type DraftAxis {
  line: Int,
  name: Text,
  features: Map<Text, Size>,  // Each name's index, in order of first mention.
  dimensions: List<Dimension> = [],
}

type Draft {
  units_lines: List<UnitsLine> = [],
  axes: List<DraftAxis> = [],
  holds: Holds = Holds.new(),
  names: Names = Names.new(),
}
  claim every axis in @axes {
    @names.has(:axis, axis.name) and every name, _ in axis.features { @names.has(:feature, name) }
  }

pub fn parse(contents: [u8]) -> Drawing {
  // No two axes, and no two features on any axes, have names that differ only in case.
  claim if succeeds {
    every axis in result.axes, other_axis in result.axes {
      is_consistent(axis.name, other_axis.name)
        and every feature in axis.features, other in other_axis.features {
          is_consistent(feature.name, other.name)
        }
    }
  }

  text = contents.utf8() else fail Invalid { line: none, message: "the drawing isn't UTF-8 text" }
  var draft = Draft {}
  for index, line in text.lines() {
    draft.add_line(index + 1, line) catch mistake {
      fail Invalid { line: index + 1, message: mistake.message }
    }
  }

  if draft.axes.is_empty() {
    fail Invalid { line: none, message: "the drawing has no axis" }
  }

  // A misspelled name would otherwise leave its feature with a hold that was meant for others.
  for scope, hold in draft.holds.by_scope {
    if not draft.axes.any(axis => axis.is_in(scope)) {
      fail Invalid { line: hold.line, message: "the drawing has no such feature or axis" }
    }
  }

  Drawing {
    axes: draft.axes.map(axis => axis.finish(draft.holds)),
    hold_lines: draft.holds.by_scope.map((_, hold) => hold.line),
    units_lines: draft.units_lines,
  }
}

// The unit that the next line is read in.
fn Draft.unit(self) -> Unit { @units_lines.last()?.unit else :mm }

fn Draft.add_line(edit self, line: Int, text: Str) {
  // No hold is ever replaced, and a hold line that's accepted is kept.
  claim every scope, hold in old @holds.by_scope { @holds.by_scope.get(scope) == hold }
  claim if succeeds and statement.parse(text, (old self).unit()) returns some(:hold(scope, band)) {
    not (old @holds.by_scope).has(scope) and @holds.by_scope.get(scope) == Hold { line, band }
  }

  parsed = statement.parse(text, @unit()) else return
  named = parsed.names()
  for at, (kind, name) in named {
    invariant every done in 0..at { @names.has(named[done].0, named[done].1) }

    @names.add(line, kind, name)
  }

  match parsed {
    :units(unit) => @units_lines.push(UnitsLine { line, unit })
    :axis(name, edge) => {
      if @axes.first_where(axis => axis.name == name) is some(earlier) {
        fail Mistake { message: "axis {name} already began on line {earlier.line}" }
      }

      @axes.push(DraftAxis { line, name, features: Map.of_pairs([(edge, reference)]) })
    }
    :hold(scope, band) => @holds.add(scope, Hold { line, band })
    :dimension(from, to, distance) => {
      if @axes.is_empty() {
        fail Mistake { message: "expected 'axis NAME from EDGE' first" }
      }

      @axes[@axes.size - 1].add_dimension(line, from, to, distance)
    }
  }
}

fn DraftAxis.add_dimension(edit self, line: Int, from: Str, to: Str, distance: Distance) {
  claim @name == old @name
  claim every name, _ in @features { (old @features).has(name) or name == from or name == to }

  if from == to {
    fail Mistake { message: "a dimension needs two different features" }
  }

  from_index = @index_of(from)
  to_index = @index_of(to)
  Distance { nominal, limits } = distance
  @dimensions.push(Dimension { line, from: from_index, to: to_index, nominal, limits })
}

// Adds the feature if it's new.
fn DraftAxis.index_of(edit self, name: Str) -> Size {
  next = @features.size
  @features.get_or_insert(name, next)
}

fn DraftAxis.is_in(self, scope: Scope) -> Bool {
  if scope.axis is some(axis) and axis != @name { return false }
  feature = scope.feature else return true
  @features.has(feature)
}

fn DraftAxis.finish(self, holds: Holds) -> Axis {
  claim if succeeds {
    result.name == @name and every feature in result.features { @features.has(feature.name) }
  }

  if @dimensions.is_empty() {
    fail Invalid { line: @line, message: "axis {@name} has no dimensions" }
  }

  features = @features.map((name, index) => {
    Feature { name, hold: if index == reference { 0 } else { @hold_of(name, holds) } }
  })

  Axis { name: @name, features, dimensions: @dimensions }
}

fn DraftAxis.hold_of(self, feature: Str, holds: Holds) -> Length {
  holds.band_for(feature, @name) else fail Invalid {
    line: @line,
    message: "no line such as 'hold ±0.01' says what the shop can hold for {feature} on {@name}",
  }
}
