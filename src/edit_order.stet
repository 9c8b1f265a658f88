// Puts a list of edits in the order that they're made in, or says why they can't be made.

import ./document { Edit }
import ./spec/edit_rules

// The failure for edits that can't be made. Each number is a position in the list of edits.
pub type InvalidEdits =
  // These edits are backwards, outside the text or inside a character.
  | bad_offsets(List<Size>)
  // The edits replace the same byte, or one inserts strictly inside what the other replaces. Only
  // one such pair is reported, with the lower position first.
  | overlap(Size, Size)

InvalidEdits is Shown {
  fn text(self) -> Text {
    match self {
      :bad_offsets(positions) => positions
        .map(
          at => "edit {at} needs offsets that are in order, inside the text and between characters"
        )
        .join("\n")
      :overlap(one, other) => "edits {one} and {other} overlap"
    }
  }
}

// Returns the positions of the edits, in the order that their new texts will be in.
pub fn in_order(edits: [Edit], text: Str) -> List<Size> fails InvalidEdits {
  claim succeeds == edit_rules.can_be_made(edits, text)
  claim if fails refusal { edit_rules.is_explained(refusal, edits, text) }
  claim if succeeds { is_order_of(result, edits) }

  misfits = find_misfits(edits, text)
  if not misfits.is_empty() { fail :bad_offsets(misfits) }

  order = sorted_positions(edits)
  for at in 1..order.size {
    // An edit that's clear of its neighbor is clear of all those before that one too.
    invariant every i in 0..min(at, order.size) {
      every j in 0..i { edit_rules.goes_before(edits, order[j], order[i]) }
    }

    (earlier, later) = (order[at - 1], order[at])
    if edits[later].start < edits[earlier].end {
      fail :overlap(min(earlier, later), max(earlier, later))
    }
  }

  order
}

fn find_misfits(edits: [Edit], text: Str) -> List<Size> {
  claim edit_rules.lists_misfits(result, edits, text)

  var misfits = List<Size>()
  for index, change in edits {
    if text.slice(change.start, change.end) is none { misfits.push(index) }
  }

  misfits
}

// These sorts are stable, so insertions at one offset keep their order, and go before a
// replacement that starts there.
fn sorted_positions(edits: [Edit]) -> List<Size> {
  claim has_each_position(result, edits.size)
  claim every i in 0..result.size {
    every j in 0..i {
      (a, b) = (edits[result[j]], edits[result[i]])
      a.start < b.start
        or (a.start == b.start and (a.end < b.end or (a.end == b.end and result[j] < result[i])))
    }
  }

  var order: List<Size> = List.filled_by(edits.size, index => index)
  prove order == range_list(0, edits.size)
  order.sort_by_int(index => edits[index].end)
  order.sort_by_int(index => edits[index].start)
  order
}

pub spec fn is_order_of(order: [Size], edits: [Edit]) -> Bool {
  has_each_position(order, edits.size) and every i in 0..order.size {
    every j in 0..i { edit_rules.goes_before(edits, order[j], order[i]) }
  }
}

spec fn has_each_position(order: [Size], count: Int) -> Bool {
  order.size == count
    and is_permutation(order, range_list(0, count))
    and (every index in order { index < count })
    and every index in 0..count { order.has(index) }
}
