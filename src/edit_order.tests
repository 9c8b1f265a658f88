fn order_of(text: Str, ranges: [(Int, Int)]) -> List<Size> {
  in_order(ranges.map(((start, end)) => Edit { start, end, text: "x" }), text)
}

test "an insertion goes between the replacements that it touches, and after earlier insertions" {
  expect order_of("abcd", []) == []
  expect order_of("abcd", [(2, 4), (2, 2), (0, 2), (4, 4), (2, 2), (0, 0)]) == [5, 2, 1, 4, 0, 3]
}

test "each edit that's backwards, outside the text or inside a character is reported" {
  expect order_of("é!", [(0, 1), (2, 3), (3, 2), (2, 9)]) fails :bad_offsets([0, 2, 3])
  expect order_of("é!", [(1, 1), (1, 2), (-1, 0), (4, 4)]) fails :bad_offsets([0, 1, 2, 3])
  expect order_of("", [(0, 0), (Int.min_value(), Int.max_value())]) fails :bad_offsets([1])
}

test "edits can't replace the same byte, or insert inside what's replaced" {
  expect order_of("abcd", [(0, 2), (1, 1)]) fails :overlap(0, 1)
  expect order_of("abcd", [(1, 3), (4, 4), (0, 2)]) fails :overlap(0, 2)
  expect order_of("abcd", [(1, 2), (1, 2)]) fails :overlap(0, 1)
  expect order_of("abcd", [(2, 4), (3, 3), (0, 0), (0, 2), (0, 1)]) fails :overlap(3, 4)
}

test "bad offsets are reported before an overlap" {
  expect order_of("abcd", [(0, 2), (1, 3), (5, 5)]) fails :bad_offsets([2])
}

test "a refusal says which edits it's about" {
  expect "{InvalidEdits.overlap(0, 1)}" == "edits 0 and 1 overlap"
  expect "{InvalidEdits.bad_offsets([0, 2])}".lines() == [
    "edit 0 needs offsets that are in order, inside the text and between characters",
    "edit 2 needs offsets that are in order, inside the text and between characters",
  ]
}
