// Why each kept byte and each edit's text is where the rules say, and comes from what they say.

part of moves

spec fn growth_at(edits: [Edit], index: Int) -> Int {
  if edits.get(index) is some(change) { edit_rules.growth(change) } else { 0 }
}

spec fn shift_after(moves: [Move], count: Int) -> Int {
  bytes_written(moves, count) - bytes_read(moves, count)
}

pub spec fn is_outcome(
  text: Str,
  edits: [Edit],
  order: [Size],
  rewritten: Str,
  moves: [Move],
) -> Bool {
  is_order_of(order, edits)
    and is_rewritten(text, rewritten, moves)
    and moves.size == order.size
    and are_moves_of(moves, edits, order, rewritten)
}

// If `share` is the growth of the first `count` edits in the order, and 0 for the others, then its
// sum over all the edits is how far those have shifted the text.
proof fn shift_is_sum(
  edits: [Edit],
  order: [Size],
  rewritten: Str,
  moves: [Move],
  count: Int,
  share: fn(Int) -> Int,
) {
  require is_order_of(order, edits),
    are_in_order(moves),
    are_moves_of(moves, edits, order, rewritten)
  require 0 <= count <= moves.size, moves.size == order.size
  require every i, index in order {
    share(index) == if i < count { growth_at(edits, index) } else { 0 }
  }

  claim range_list(0, edits.size).sum(share) == shift_after(moves, count)

  prove every done in 0..=order.size {
    order[..done].sum(share) == shift_after(moves, min(done, count))
  }

  prove order.sum(share) == shift_after(moves, count)
  prove is_permutation(order, range_list(0, edits.size))
}

pub proof fn size_adds_up(text: Str, edits: [Edit], order: [Size], rewritten: Str, moves: [Move]) {
  require is_outcome(text, edits, order, rewritten, moves)
  claim rewritten.size == text.size + edits.sum(edit_rules.growth)

  shift_is_sum(edits, order, rewritten, moves, moves.size, index => growth_at(edits, index))
}

pub proof fn kept_byte_is_placed(
  text: Str,
  edits: [Edit],
  order: [Size],
  rewritten: Str,
  moves: [Move],
  at: Int,
) {
  require is_outcome(text, edits, order, rewritten, moves)
  require 0 <= at < text.size, edit_rules.is_kept(edits, at)

  spec moved = edit_rules.new_offset(edits, at)

  claim rewritten.get(moved) == text[at]
  claim source_of(moves, moves.size, moved) == Source { start: at, end: at + 1 }

  spec count = moves.find_where(move => move.end > at) else moves.size

  // The byte is in the gap after the first `count` moves.
  prove every i, move in moves {
    if i < count { move.end <= at } else { at < move.start }
  }

  shift_is_sum(edits, order, rewritten, moves, count, index => {
    if edits.get(index) is some(change) and change.end <= at {
      edit_rules.growth(change)
    } else {
      0
    }
  })

  prove moved == at + shift_after(moves, count)
  source_ignores_later(moves, count, moves.size, moved)
}

pub proof fn new_text_is_placed(
  text: Str,
  edits: [Edit],
  order: [Size],
  rewritten: Str,
  moves: [Move],
  index: Size,
) {
  require is_outcome(text, edits, order, rewritten, moves), index < edits.size

  spec change = edits[index]
  spec start = edit_rules.new_start(edits, index)

  claim appears_at(rewritten, change.text, start)
  claim every at in start..start + change.text.size {
    source_of(moves, moves.size, at)
      == if change.start < change.end {
        Source { start: change.start, end: change.end }
      } else {
        Source { start: change.start - 1, end: change.end + 1 }
      }
  }

  spec rank = order.find(index) else 0
  prove order[rank] == index

  // The edits that the rules put before this one are those that were sorted before it.
  prove every i, other in order { edit_rules.goes_before(edits, other, index) == (i < rank) }
  shift_is_sum(edits, order, rewritten, moves, rank, other => {
    if edit_rules.goes_before(edits, other, index) { growth_at(edits, other) } else { 0 }
  })

  prove start == moves[rank].new_start
  prove every at in start..start + change.text.size {
    source_of(moves, moves.size, at) == source_of(moves, rank + 1, at)
  } by {
    source_ignores_later(moves, rank + 1, moves.size, at)
  }
}
