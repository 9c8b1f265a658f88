fn starts(text: Str, wanted: Str) -> List<Int> {
  require not wanted.is_empty()  // A search for whole words returns before it gets this far.

  marks = mark_starts(text.char_list(), wanted.char_list())
  List.filled_by(marks.size, at => Int(at)).filter(at => marks[at])
}

test starts {
  "", "a"                   => []
  "ab", "abc"               => []
  "éaé", "é"                => [0, 2]
  "aaaa", "aa"              => [0, 1, 2]
  "aabaabaaabaaa", "aabaaa" => [3, 7]
}
