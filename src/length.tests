test "millimeters and inches are read exactly" {
  expect read("12.5", :mm) == 12_500 * micrometer
  expect read("1", :inch) == 25_400 * micrometer
  expect read(".0001", :inch) == 2_540_000
  expect read("0.00000001", :mm) == 10
}

test "anything but a plain number that fits is refused" {
  text = each("", ".", "-1", "+1", "1e3", "1,5", "1.2.3", "1 ", "0.000000001", "99999999999")
  expect read(text, :mm) is none
}

test "a signed number has one sign at most, right before its digits" {
  expect read_signed(each("1.5", "+1.5"), :mm) == 1_500 * micrometer
  expect read_signed("-.00000001", :mm) == -10
  text = each("", "+", "-", "--1", "++1", "+-1", "-+1", "- 1", " -1", "1-", "\u{2212}1", "-1e3")
  expect read_signed(text, :mm) is none
}

test "limits are rounded inward on both sides of zero" {
  expect Bounds { low: 1, high: 2_999_999 }.rounded_inward().show() == "0.001 to 0.002"
  expect Bounds { low: -2_999_999, high: -1 }.rounded_inward().show() == "-0.002 to -0.001"
  expect Bounds { low: -micrometer, high: 0 }.rounded_inward().show() == "-0.001 to 0.000"
  expect Bounds { low: 1, high: none }.rounded_inward().show() == "0.001 min"
  expect Bounds { low: none, high: 2_999_999 }.rounded_inward().show() == "0.002 max"
}

test "a length is shown with no digit lost" {
  expect show(20_000 * micrometer) == "20.000"
  expect show(2_540_000) == "0.00254"
  expect show(-1) == "-0.000000001"
}

test "what's shown reads back the same" (count: u32) {
  expect read(show(i128(count) * 10), :mm) == i128(count) * 10
}
