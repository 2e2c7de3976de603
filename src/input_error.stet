// Why a drawing or a readings file can't be read.

// What's wrong with one line. The code that finds it needn't know which line that is.
pub data Mistake { message: Text }

// What's wrong with a file. `line` is none if the file as a whole is at fault.
pub data Invalid { line: Int?, message: Text }

pub fn expected(what: Str) -> Mistake { Mistake { message: "expected {what}" } }

pub fn Invalid.describe(self) -> Text {
  place = if @line is some(line) { "line {line}: " } else { "" }
  "{place}{@message}"
}
