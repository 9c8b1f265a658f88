// Makes edits in a text, and finds where its offsets have gone. Each is found by a binary search.

import ./edits { Edit }

// An edit that's been made. It replaced the bytes from `start` up to `end` of the old text, and its
// own are from `new_start` up to `new_end` of the new one.
pub data Move { start: Int, end: Int, new_start: Int, new_end: Int }

// Returns the new text, and a move for each edit, in the order of the text.
pub fn rewrite(text: Str, edits: [Edit], order: [Size]) -> (Text, List<Move>) {
  var rewritten = "", moves = List<Move>(), done = 0
  for index in order {
    change = edits[index]
    rewritten.add(text[done..change.start])
    new_start = rewritten.size
    rewritten.add(change.text)
    moves.push(Move { start: change.start, end: change.end, new_start, new_end: rewritten.size })
    done = change.end
  }

  rewritten.add(text[done..])
  (rewritten, moves)
}

// Returns where a point at an old offset goes. That's after any text that's inserted there, and
// after the new text of a replacement that starts before it.
pub fn point_at(moves: [Move], offset: Int) -> Int {
  count = moves.partition_point(move => move.start < offset or move.end <= offset)
  last = moves[..count].last() else return offset
  last.new_end + max(offset - last.end, 0)
}

// Returns where a stretch of text ends that used to end at an offset. That's before any text that's
// inserted there, and before the new text of a replacement that it had only a part of.
pub fn end_at(moves: [Move], offset: Int) -> Int {
  last = last_before(moves, offset) else return offset
  if offset < last.end { last.new_start } else { last.new_end + (offset - last.end) }
}

// Returns whether one edit replaced the bytes on both sides of an old offset.
pub fn is_inside_edit(moves: [Move], offset: Int) -> Bool {
  last_before(moves, offset) is some(last) and offset < last.end
}

fn last_before(moves: [Move], offset: Int) -> Move? {
  moves[..moves.partition_point(move => move.start < offset)].last()
}
