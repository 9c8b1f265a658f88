// Takes spans out of a document that has no flaws.

import ./document { Document, Span }

// The failure for spans that can't be removed.
pub type InvalidRemoval =
  // These positions name no span. They're ascending, and each is given once.
  | bad_positions(List<Int>)
  // In each pair of positions, the first span would stay, and links to the second, which would be
  // removed. They're ascending, and each is given once.
  | still_linked(List<(Size, Size)>)

InvalidRemoval is Shown {
  fn text(self) -> Text {
    match self {
      :bad_positions(positions) => positions.map(at => "there is no span {at} to remove").join("\n")
      :still_linked(pairs) => pairs
        .map(((source, target)) => "span {target} can't be removed while span {source} links to it")
        .join("\n")
    }
  }
}

pub fn remove(document: Document, positions: [Int]) -> Document fails InvalidRemoval {
  strays = find_strays(positions, document.spans.size)
  if not strays.is_empty() { fail :bad_positions(strays) }

  var is_removed = List.filled(document.spans.size, false)
  for position in positions { is_removed[position] = true }

  broken = links_to_removed(document, is_removed)
  if not broken.is_empty() { fail :still_linked(broken) }

  var spans = List<Span>()
  for index, span in document.spans {
    if not is_removed[index] { spans.push(span) }
  }

  Document { ..document, spans }
}

// Returns the positions that name no span.
fn find_strays(positions: [Int], span_count: Size) -> List<Int> {
  var strays = positions.filter(position => not 0 <= position < span_count)
  strays.sort()
  strays.dedup()
  strays
}

// Returns the positions of each span that stays and each removed one that it links to.
fn links_to_removed(document: Document, is_removed: [Bool]) -> List<(Size, Size)> {
  position_of = document.index_by_id()
  var pairs = List<(Size, Size)>()
  for source, span in document.spans {
    if is_removed[source] { continue }
    for link in span.links {
      target = position_of[link.target]
      if is_removed[target] { pairs.push((source, target)) }
    }
  }

  pairs.sort()
  pairs.dedup()
  pairs
}
