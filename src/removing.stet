// Takes spans out of a document that has no flaws.

import ./document { Document, Span }

// The failure for spans that can't be removed.
pub type InvalidRemoval =
  // These positions name no span. They're ascending, and each is given once.
  | bad_positions(List<Int>)

InvalidRemoval is Shown {
  fn text(self) -> Text {
    match self {
      :bad_positions(positions) => positions.map(at => "there is no span {at} to remove").join("\n")
    }
  }
}

pub fn remove(document: Document, positions: [Int]) -> Document fails InvalidRemoval {
  strays = find_strays(positions, document.spans.size)
  if not strays.is_empty() { fail :bad_positions(strays) }

  var is_removed = List.filled(document.spans.size, false)
  for position in positions { is_removed[position] = true }

  var spans = List<Span>()
  for index, span in document.spans {
    if not is_removed[index] { spans.push(span) }
  }

  Document { ..document, spans }
}

// Returns the positions that name no span.
fn find_strays(positions: [Int], span_count: Size) -> List<Int> {
  var strays = positions.filter(position => not 0 <= position < span_count)
  strays.sort()
  strays.dedup()
  strays
}
