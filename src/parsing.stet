// Turns markup into a document.

import scan
import ./checking { Flaw }
import ./document { Document }
import ./pairing { Pairing }
import ./problems { Finding, InvalidMarkup }
import ./rules
import ./tags

// The markup once all its tags have been read. Some spans may be unfinished.
data Reading { text: Text = "", nested_layers: Set<Text> = Set(), pairing: Pairing }

pub fn parse(markup: Str) -> Document fails InvalidMarkup {
  claim if succeeds { rules.is_valid(result) }

  // Reading stops at the first bad tag, since how the later ones pair would be a guess.
  reading = read_all(markup) catch finding { fail problems.locate(markup, [finding]) }
  finish(markup, reading)
}

fn finish(markup: Str, take reading: Reading) -> Document fails InvalidMarkup {
  claim if succeeds { rules.is_valid(result) }
  claim if succeeds {
    result.nested_layers == old reading.nested_layers
      and every draft in old reading.pairing.drafts { draft.state == :closed }
  }

  var findings = reading.pairing.unfinished()

  // An unfinished span has no known extent, so it could seem to cross one that it doesn't.
  var document = Document { text: take reading.text }, opened_at = List<Size>()
  if findings.is_empty() { document.nested_layers = take reading.nested_layers }
  for draft in take reading.pairing.into_drafts() {
    opened_at.push(draft.opened_at)
    document.spans.push(take draft.span)
  }

  for flaw in checking.find_flaws(document) { findings.push(finding_for(flaw, opened_at)) }
  if not findings.is_empty() { fail problems.locate(markup, findings) }
  document
}

fn read_all(markup: Str) -> Reading fails Finding {
  var scanner = scan.new(markup), reading = Reading { pairing: Pairing.new() }
  loop {
    decreases scanner.remaining()

    tags.read_text(edit scanner, edit reading.text)
    if scanner.is_at_end() { return reading }
    at = scanner.offset()
    if tags.read_declaration(edit scanner) is some(layer) {
      reading.nested_layers.put(layer)
    } else {
      reading.pairing.add(tags.read_tag(edit scanner), at, reading.text.size)
    }
  }
}

// Restates a flaw in terms of the markup. `opened_at` has the offset of each span's first tag.
fn finding_for(flaw: Flaw, opened_at: [Size]) -> Finding {
  match flaw {
    :bad_pieces(_) => panic("the parser only makes pieces that fit its text")
    :repeated_id(span, earlier) => Finding {
      kind: :repeated_identifier,
      message: "an earlier span has the same id",
      at: first_tag(opened_at, span),
      related: [first_tag(opened_at, earlier)],
    }
    :broken_link(span, target) => Finding {
      kind: :broken_link,
      message: "there is a link to #{target}, but no span has that id",
      at: first_tag(opened_at, span),
    }
    :crossing(span, earlier) => Finding {
      kind: :crossing,
      message: "this span crosses another in a nested layer",
      at: first_tag(opened_at, span),
      related: [first_tag(opened_at, earlier)],
    }
  }
}

fn first_tag(opened_at: [Size], span: Size) -> Size {
  opened_at.get(span) else panic("a flaw names one of the document's spans")
}
