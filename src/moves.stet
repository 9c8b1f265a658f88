// Makes edits in a text, and finds where its offsets have gone. Each is found by a binary search.

part proofs/moves_offsets, proofs/moves_placing

import ./document { Edit }
import ./edit_order { is_order_of }
import ./spec/edit_rules

// An edit that's been made. It replaced the bytes from `start` up to `end` of the old text, and its
// own are from `new_start` up to `new_end` of the new one.
pub data Move { start: Size, end: Size, new_start: Size, new_end: Size }

// Returns the new text, and a move for each edit, in the order of the text.
pub fn rewrite(text: Str, edits: [Edit], order: [Size]) -> (Text, List<Move>) {
  proved require edit_rules.all_fit(edits, text), is_order_of(order, edits)
  claim is_rewritten(text, result.0, result.1)
  claim result.1.size == order.size and are_moves_of(result.1, edits, order, result.0)

  var rewritten = "", moves = List<Move>(), done = 0
  for at, index in order {
    invariant moves.size == at and are_moves_of(moves, edits, order, rewritten)
    invariant done == bytes_read(moves, at) and rewritten.size == bytes_written(moves, at)
    invariant is_rewritten_so_far(text, rewritten, moves)

    change = edits[index]
    rewritten.add(text[done..change.start])
    new_start = rewritten.size
    rewritten.add(change.text)
    moves.push(Move { start: change.start, end: change.end, new_start, new_end: rewritten.size })
    done = change.end
  }

  rewritten.add(text[done..])
  (rewritten, moves)
}

// Returns where a point at an old offset goes. That's after any text that's inserted there, and
// after the new text of a replacement that starts before it.
pub fn point_at(moves: [Move], offset: Size) -> Int {
  proved require are_in_order(moves)
  claim result == plain_point_at(moves, moves.size, offset) and result >= 0

  count = moves.partition_point(move => move.start < offset or move.end <= offset)
  last = moves[..count].last() else return offset
  last.new_end + max(offset - last.end, 0)
}

// Returns where a stretch of text ends that used to end at an offset. That's before any text that's
// inserted there, and before the new text of a replacement that it had only a part of.
pub fn end_at(moves: [Move], offset: Size) -> Int {
  proved require are_in_order(moves)
  claim result == plain_end_at(moves, moves.size, offset)

  count = moves.partition_point(move => move.start < offset)
  last = moves[..count].last() else return offset
  if offset < last.end { last.new_start } else { last.new_end + (offset - last.end) }
}

// Returns whether one edit replaced the bytes on both sides of an old offset.
pub fn is_inside_edit(moves: [Move], offset: Int) -> Bool {
  proved require are_in_order(moves)
  claim result == any move in moves { move.start < offset < move.end }

  count = moves.partition_point(move => move.start < offset)
  moves[..count].last() is some(last) and offset < last.end
}

// Returns whether an edit replaced or deleted the old byte at an offset.
pub fn is_replaced(moves: [Move], at: Int) -> Bool {
  proved require are_in_order(moves)
  claim result == any move in moves { move.start <= at < move.end }

  count = moves.partition_point(move => move.start <= at)
  moves[..count].last() is some(last) and at < last.end
}

pub spec fn are_moves_of(moves: [Move], edits: [Edit], order: [Size], rewritten: Str) -> Bool {
  moves.size <= order.size and every i, move in moves {
    edits.get(order[i]) is some(change)
      and move.start == change.start
      and move.end == change.end
      and move.new_end == move.new_start + change.text.size
      and appears_at(rewritten, change.text, move.new_start)
  }
}
