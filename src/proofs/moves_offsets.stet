// Why a new offset parts the new text just where the old offset parted the old text.

part of moves

// ## What the moves say

// How much of the old text is read, and of the new is written, to make the first `count` moves.
spec fn bytes_read(moves: [Move], count: Int) -> Int { moves.get(count - 1)?.end else 0 }
spec fn bytes_written(moves: [Move], count: Int) -> Int { moves.get(count - 1)?.new_end else 0 }

// The moves are in order, and the text between them keeps its size.
pub spec fn are_in_order(moves: [Move]) -> Bool {
  every i, move in moves {
    move.start <= move.end
      and move.new_start <= move.new_end
      and move.new_start - bytes_written(moves, i) == move.start - bytes_read(moves, i)
      and every j in 0..i {
        moves[j].end <= move.start and moves[j].new_end <= move.new_start
      }
  }
}

// The old bytes that a span must have had, to get a byte of the new text.
pub spec data Source { start: Int, end: Int }

// This and the next two look only at the first `count` moves.
pub spec fn source_of(moves: [Move], count: Int, at: Int) -> Source {
  claim if are_in_order(moves) { result.start < result.end }
  decreases count

  last = moves.get(count - 1) else return Source { start: at, end: at + 1 }
  if at < last.new_start { return source_of(moves, count - 1, at) }
  if at >= last.new_end {
    kept = at - last.new_end + last.end
    return Source { start: kept, end: kept + 1 }
  }

  if last.start < last.end { return Source { start: last.start, end: last.end } }
  Source { start: last.start - 1, end: last.end + 1 }
}

// What `point_at` finds.
pub spec fn plain_point_at(moves: [Move], count: Int, offset: Int) -> Int {
  decreases count

  last = moves.get(count - 1) else return offset
  if offset <= last.start and offset < last.end { return plain_point_at(moves, count - 1, offset) }
  last.new_end + max(offset - last.end, 0)
}

// What `end_at` finds.
pub spec fn plain_end_at(moves: [Move], count: Int, offset: Int) -> Int {
  decreases count

  last = moves.get(count - 1) else return offset
  if offset <= last.start { return plain_end_at(moves, count - 1, offset) }
  if offset < last.end { last.new_start } else { last.new_end + offset - last.end }
}

// ## The sources are in the order of the old text

pub proof fn offsets_part_sources(moves: [Move], count: Int, at: Int, offset: Int) {
  require are_in_order(moves), 0 <= count <= moves.size
  claim (at < plain_point_at(moves, count, offset)) == (source_of(moves, count, at).start < offset)
  claim (at < plain_end_at(moves, count, offset)) == (source_of(moves, count, at).end <= offset)
  decreases count

  if count > 0 { offsets_part_sources(moves, count - 1, at, offset) }
}

pub proof fn points_keep_order(moves: [Move], one: Int, other: Int) {
  require are_in_order(moves)
  claim if one <= other {
    plain_point_at(moves, moves.size, one) <= plain_point_at(moves, moves.size, other)
  }

  spec at = plain_point_at(moves, moves.size, other)
  offsets_part_sources(moves, moves.size, at, one)
  offsets_part_sources(moves, moves.size, at, other)
}

// ## Later moves change nothing before them

proof fn source_ignores_later(moves: [Move], first: Int, count: Int, at: Int) {
  require 0 <= first <= count <= moves.size, every i in first..count { at < moves[i].new_start }
  claim source_of(moves, count, at) == source_of(moves, first, at)
  decreases count

  if first < count { source_ignores_later(moves, first, count - 1, at) }
}

// ## Offsets stay between characters

// Whether the old text from the end of the first `count` moves up to `end` is in the new text.
spec fn is_copied(text: Str, rewritten: Str, moves: [Move], count: Int, end: Int) -> Bool {
  shift = bytes_written(moves, count) - bytes_read(moves, count)
  end <= text.size
    and end + shift <= rewritten.size
    and every at in bytes_read(moves, count)..end { rewritten[at + shift] == text[at] }
}

spec fn is_rewritten_so_far(text: Str, rewritten: Str, moves: [Move]) -> Bool {
  are_in_order(moves) and every i, move in moves {
    move.end <= text.size
      and rewritten.is_boundary(move.new_start)
      and rewritten.is_boundary(move.new_end)
      and is_copied(text, rewritten, moves, i, move.start)
  }
}

pub spec fn is_rewritten(text: Str, rewritten: Str, moves: [Move]) -> Bool {
  is_rewritten_so_far(text, rewritten, moves)
    and is_copied(text, rewritten, moves, moves.size, text.size)
    and rewritten.size - bytes_written(moves, moves.size)
      == text.size - bytes_read(moves, moves.size)
}

pub proof fn boundaries_are_kept(
  text: Str,
  rewritten: Str,
  moves: [Move],
  count: Int,
  offset: Int,
) {
  require is_rewritten(text, rewritten, moves), text.is_boundary(offset)
  require 0 <= count <= moves.size, count == moves.size or offset <= moves[count].start
  claim rewritten.is_boundary(plain_point_at(moves, count, offset))
  claim rewritten.is_boundary(plain_end_at(moves, count, offset))
  decreases count

  if count > 0 and offset <= moves[count - 1].start {
    boundaries_are_kept(text, rewritten, moves, count - 1, offset)
  }
}
