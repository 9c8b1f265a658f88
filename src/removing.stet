// Takes spans out of a document that has no flaws.

import ./document { Document, Span }
import ./spec/removal_rules
import ./spec/rules

// The failure for spans that can't be removed.
pub type InvalidRemoval =
  // These positions name no span. They're ascending, and each is given once.
  | bad_positions(List<Int>)
  // In each pair of positions, the first span would stay, and links to the second, which would be
  // removed. They're ascending, and each is given once.
  | still_linked(List<(Size, Size)>)

InvalidRemoval is Shown {
  fn text(self) -> Text {
    match self {
      :bad_positions(positions) => positions.map(at => "there is no span {at} to remove").join("\n")
      :still_linked(pairs) => pairs
        .map(((source, target)) => "span {target} can't be removed while span {source} links to it")
        .join("\n")
    }
  }
}

pub fn remove(document: Document, positions: [Int]) -> Document fails InvalidRemoval {
  proved require rules.is_valid(document)
  claim succeeds == removal_rules.can_be_removed(positions, document.spans)
  claim if fails refusal {
    removal_rules.is_explained(refusal, positions, document.spans)
  }

  claim if succeeds { removal_rules.removes_only(result, document, positions) }
  claim if succeeds {
    removal_rules.keeps_others(result.spans, document.spans, positions)
  }

  claim if succeeds { rules.is_valid(result) }

  strays = find_strays(positions, document.spans)
  if not strays.is_empty() { fail :bad_positions(strays) }

  var is_removed = List.filled(document.spans.size, false)
  for position in positions { is_removed[position] = true }

  broken = links_to_removed(document, is_removed, proof_only(positions))
  if not broken.is_empty() { fail :still_linked(broken) }

  var spans = List<Span>()
  for index, span in document.spans {
    if not is_removed[index] { spans.push(span) }
  }

  Document { ..document, spans }
}

// Returns the positions that name no span.
fn find_strays(positions: [Int], spans: [Span]) -> List<Int> {
  claim removal_rules.lists_strays(result, positions, spans)

  var strays = positions.filter(position => not 0 <= position < spans.size)
  strays.sort()
  strays.dedup()
  strays
}

// Returns the positions of each span that stays and each removed one that it links to.
fn links_to_removed(
  document: Document,
  is_removed: [Bool],
  positions: ProofOnly<List<Int>>,
) -> List<(Size, Size)> {
  proved require rules.is_valid(document), is_removed.size == document.spans.size
  proved require every index, flag in is_removed { flag == positions.has(index) }
  claim removal_rules.lists_links(result, positions, document.spans)

  position_of = document.index_by_id()
  var pairs = List<(Size, Size)>()
  for source, span in document.spans {
    invariant every pair: (Size, Size) {
      pairs.has(pair)
        == (pair.0 < source
          and removal_rules.breaks_link(positions, document.spans, pair.0, pair.1))
    }

    if is_removed[source] { continue }
    for done, link in span.links {
      invariant every pair: (Size, Size) {
        pairs.has(pair)
          == (removal_rules.breaks_link(positions, document.spans, pair.0, pair.1)
            and (pair.0 < source
              or (pair.0 == source
                and any seen in span.links[..done] { document.spans[pair.1].id == seen.target })))
      }

      target = position_of[link.target]
      if is_removed[target] { pairs.push((source, target)) }
    }
  }

  pairs.sort()
  pairs.dedup()
  pairs
}
