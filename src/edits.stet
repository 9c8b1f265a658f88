// Changes to a text, and the order that they're made in.

// Replaces the bytes from `start` up to `end` with `text`. With equal offsets it inserts, and with
// no text it deletes.
pub data Edit { start: Int, end: Int, text: Text = "" }

// The failure for edits that can't be made. Each number is a position in the list of edits.
pub type InvalidEdits =
  // These edits are backwards, outside the text or inside a character.
  | bad_offsets(List<Size>)
  // The edits replace the same byte, or one inserts strictly inside what the other replaces. Only
  // one such pair is reported, with the lower position first.
  | overlap(Size, Size)

InvalidEdits is Shown {
  fn text(self) -> Text {
    match self {
      :bad_offsets(positions) => positions
        .map(
          at => "edit {at} needs offsets that are in order, inside the text and between characters"
        )
        .join("\n")
      :overlap(one, other) => "edits {one} and {other} overlap"
    }
  }
}

// Returns the positions of the edits, in the order that their new texts will be in.
pub fn in_order(edits: [Edit], text: Str) -> List<Size> fails InvalidEdits {
  misfits = find_misfits(edits, text)
  if not misfits.is_empty() { fail :bad_offsets(misfits) }

  order = sorted_positions(edits)
  for at in 1..order.size {
    (earlier, later) = (order[at - 1], order[at])
    if edits[later].start < edits[earlier].end {
      fail :overlap(min(earlier, later), max(earlier, later))
    }
  }

  order
}

fn find_misfits(edits: [Edit], text: Str) -> List<Size> {
  var misfits = List<Size>()
  for index, change in edits {
    if text.slice(change.start, change.end) is none { misfits.push(index) }
  }

  misfits
}

// These sorts are stable, so insertions at one offset keep their order, and go before a
// replacement that starts there.
fn sorted_positions(edits: [Edit]) -> List<Size> {
  var order: List<Size> = List.filled_by(edits.size, index => index)
  order.sort_by_int(index => edits[index].end)
  order.sort_by_int(index => edits[index].start)
  order
}

// Returns an edit for each occurrence of the phrase, from left to right and without overlaps.
pub fn replacing(text: Str, phrase: Str, new_text: Str) -> List<Edit> {
  var edits = List<Edit>(), done = 0
  if phrase.is_empty() { return edits }
  while text.bytes[done..].find_bytes(phrase) is some(skipped) {
    start = done + skipped
    done = start + phrase.size
    edits.push(Edit { start, end: done, text: new_text })
  }

  edits
}
