// Turns markup into a document.

import scan
import ./byte_order_mark { bom }
import ./checking { Flaw }
import ./document { Document, Span }
import ./pairing { Pairing }
import ./problems { Finding, InvalidMarkup }
import ./tags
import ./spec/meaning { PlainDocument, PlainReading }
import ./spec/rules

// The markup once all its tags have been read. Some spans may be unfinished.
data Reading { text: Text = "", nested_layers: Set<Text> = Set(), pairing: Pairing }

pub fn parse(markup: Str) -> Document fails InvalidMarkup {
  claim if succeeds { rules.is_valid(result) }
  claim if succeeds { meaning.document_in(markup) == PlainDocument.of(result) }
  claim every document: Document {
    if meaning.document_in(markup) == PlainDocument.of(document) and rules.is_valid(document) {
      succeeds
    }
  }

  claim if fails refusal { problems.is_explained(refusal, markup) }
  claim if meaning.reading_of(markup) is some(plain) and fails refusal {
    meaning.reports_unfinished(refusal, plain.drafts)
  }

  // Reading stops at the first bad tag, since how the later ones pair would be a guess.
  reading = read_all(markup) catch finding { fail problems.locate(markup, [finding]) }
  finish(markup, reading)
}

// Returns the document, or fails with all its unfinished spans and its flaws together.
fn finish(markup: Str, take reading: Reading) -> Document fails InvalidMarkup {
  proved require pairing.fit(reading.pairing.drafts, reading.text)
  proved require pairing.are_placed(reading.pairing.drafts, markup)
  claim if fails refusal { problems.is_explained(refusal, markup) }
  claim if fails refusal {
    meaning.reports_unfinished(refusal, plain_reading(old reading).drafts)
  }

  claim if succeeds { rules.is_valid(result) }
  claim if succeeds {
    meaning.finished(plain_reading(old reading)) == PlainDocument.of(result)
  }

  claim every document: Document {
    if meaning.finished(plain_reading(old reading)) == PlainDocument.of(document)
        and rules.is_valid(document) {
      succeeds
    }
  }

  var findings = reading.pairing.unfinished()
  (document, opened_at) = into_document(reading)
  proof validity_is_plain(document)

  // An unfinished span has no known extent, so it could seem to cross one that it doesn't.
  flaws = if findings.is_empty() {
    checking.find_flaws(document)
  } else {
    checking.find_id_flaws(document)
  }

  for flaw in flaws { findings.push(finding_for(flaw, opened_at)) }
  if not findings.is_empty() { fail problems.locate(markup, findings) }
  document
}

// Returns the document as far as it was read, and where each span's first tag is in the markup.
fn into_document(take reading: Reading) -> (Document, List<Size>) {
  spec whole = plain_reading(old reading)
  spec drafts = old reading.pairing.drafts

  proved require pairing.fit(reading.pairing.drafts, reading.text)
  claim rules.has_sound_pieces(result.0)
  claim if meaning.finished(whole) is some(plain) { plain == PlainDocument.of(result.0) }
  claim result.0.spans.size == drafts.size and result.1 == drafts.map(draft => draft.opened_at)

  var spans = List<Span>(), opened_at = List<Size>()
  for done, draft in take reading.pairing.into_drafts() {
    invariant identical(spans, drafts[..done].map(each => each.span))

    opened_at.push(draft.opened_at)
    spans.push(take draft.span)
  }

  document = Document { text: take reading.text, spans, nested_layers: take reading.nested_layers }
  (document, opened_at)
}

fn read_all(markup: Str) -> Reading fails Finding {
  spec whole = meaning.reading_of(markup)

  claim if whole is some(plain) { succeeds and plain_reading(result) == plain } else { fails }
  claim if succeeds { pairing.fit(result.pairing.drafts, result.text) }
  claim if succeeds { pairing.are_placed(result.pairing.drafts, markup) }
  claim if fails finding { problems.is_inside(finding, markup) }

  var scanner = scan.new(markup), reading = Reading { pairing: Pairing.new() }
  _ = scanner.eat(bom)
  loop {
    invariant tags.is_in_place(scanner) and pairing.are_placed(reading.pairing.drafts, markup)
    invariant scanner.text == markup and pairing.fit(reading.pairing.drafts, reading.text)
    invariant meaning.read_on(markup, scanner.rest, plain_reading(reading)) == whole
    decreases scanner.remaining()

    tags.read_text(edit scanner, edit reading.text)
    prove pairing.fit(reading.pairing.drafts, reading.text)
    if scanner.is_at_end() { return reading }
    at = scanner.offset()
    if tags.read_declaration(edit scanner) is some(layer) {
      spec layers = meaning.with_layer(meaning.plain_layers(reading.nested_layers), layer.bytes)
      reading.nested_layers.put(layer)
      prove meaning.plain_layers(reading.nested_layers) == layers
    } else {
      reading.pairing.add(tags.read_tag(edit scanner), at, reading.text.size)
    }
  }
}

// Restates a flaw in terms of the markup. `opened_at` has the offset of each span's first tag.
fn finding_for(flaw: Flaw, opened_at: [Size]) -> Finding {
  proved require match flaw {
    :bad_pieces(_) => false
    :repeated_id(span, earlier) | :crossing(span, earlier) => earlier < span < opened_at.size
    :broken_link(span, _) => span < opened_at.size
  }

  claim result.kind is not :never_closed | :never_resumed
  claim opened_at.has(result.at) and every offset in result.related { opened_at.has(offset) }
  claim never panics

  match flaw {
    :bad_pieces(_) => panic("the parser only makes pieces that fit its text")
    :repeated_id(span, earlier) => Finding {
      kind: :repeated_identifier,
      message: "an earlier span has the same id",
      at: first_tag(opened_at, span),
      related: [first_tag(opened_at, earlier)],
    }
    :broken_link(span, target) => Finding {
      kind: :broken_link,
      message: "there is a link to #{target}, but no span has that id",
      at: first_tag(opened_at, span),
    }
    :crossing(span, earlier) => Finding {
      kind: :crossing,
      message: "this span crosses another in a nested layer",
      at: first_tag(opened_at, span),
      related: [first_tag(opened_at, earlier)],
    }
  }
}

fn first_tag(opened_at: [Size], span: Size) -> Size {
  opened_at.get(span) else panic("a flaw names one of the document's spans")
}

spec fn plain_reading(reading: Reading) -> PlainReading {
  PlainReading {
    text: reading.text.bytes,
    drafts: pairing.plain_drafts(reading.pairing.drafts),
    nested_layers: meaning.plain_layers(reading.nested_layers),
  }
}

// A document is valid if any other with the same plain form is.
proof fn validity_is_plain(document: Document) {
  claim every other: Document {
    if PlainDocument.of(other) == PlainDocument.of(document) and rules.is_valid(other) {
      rules.is_valid(document)
    }
  } by {
    meaning.plain_document_loses_nothing(other, document)
  }
}
