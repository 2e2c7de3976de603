// Returns the line and the message that the contents are refused with, or else "accepted".
pub fn refusal<T>(parse: fn([u8]) -> T fails Invalid, contents: [u8]) -> Text {
  _ = parse(contents) catch invalid { return "{invalid.line else 0}: {invalid.message}" }
  "accepted"
}

test "a message begins with its line, if it has one" {
  expect Invalid { line: 3, message: "why" }.describe() == "line 3: why"
  expect Invalid { line: none, message: "why" }.describe() == "why"
}
