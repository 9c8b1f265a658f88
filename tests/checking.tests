import spanmark { Document, Flaw, Link, Span }
import ./helpers { flaws_of, span }

fn fits(ranges: [(Int, Int)]) -> Bool {
  flaws_of(Document { text: "café au lait", spans: [span("w", ranges)] }).is_empty()
}

test "pieces may be empty, touch each other, and reach both ends of the text" {
  expect fits([(0, 13)])
  expect fits([(13, 13)])
  expect fits([(0, 0), (0, 5), (5, 5), (6, 8)])
}

test "pieces have to be in order, inside the text and between characters" {
  expect not fits([])
  expect not fits([(-1, 2)])
  expect not fits([(0, 14)])
  expect not fits([(3, 2)])
  expect not fits([(0, 4)])
  expect not fits([(4, 5)])
  expect not fits([(6, 8), (0, 2)])
  expect not fits([(0, 2), (1, 3)])
  expect not fits([(Int.min_value(), Int.max_value())])
}

test "every flaw is reported, with the spans that it's about" {
  named = Span { ..span("w", [(0, 1)]), id: "a" }
  document = Document { text: "x", spans: [named, span("w", []), named, named] }
  expect flaws_of(document) == [:bad_pieces(1), :repeated_id(2, 0), :repeated_id(3, 0)]
}

test "a failure prints one flaw on each line" {
  failure = spanmark.InvalidDocument { flaws: [:bad_pieces(1), :repeated_id(2, 0)] }
  expect "{failure}".lines() == [
    "span 1 needs pieces that are in order, inside the text and between characters",
    "span 2 has the same id as span 0",
  ]
}

test "excerpts are the text of each piece" {
  document = Document { text: "café au lait" }
  expect document.excerpts(span("w", [(0, 5), (5, 5), (9, 13)])) == ["café", "", "lait"]
}

test "a point is one empty piece" {
  expect span("pb", [(2, 2)]).is_point()
  expect not span("w", [(2, 3)]).is_point()
  expect not span("q", [(2, 2), (4, 4)]).is_point()
}

test "a span starts where its first piece does, even if that's empty" {
  expect span("w", [(2, 3)]).start() == 2
  expect span("q", [(1, 1), (4, 6)]).start() == 1
}

type Name = a | b | c
type Extent = left | right | whole | outside

// With so few choices, spans often share an id or cross.
data Sketch { layer: Name, extent: Extent, id: Name?, targets: List<Name> }

fn span_from(sketch: Sketch) -> Span {
  range = match sketch.extent {
    :left => (0, 2)
    :right => (1, 3)
    :whole => (0, 3)
    :outside => (0, 4)
  }

  Span {
    ..span("w", [range]),
    layer: sketch.layer.name,
    id: sketch.id?.name,
    links: sketch.targets.map(target => Link { role: "to", target: target.name }),
  }
}

test "no flaw is left out, or listed twice" (given: List<Sketch>) {
  may_be_outside = each(false, true)
  sketches = given.filter(sketch => may_be_outside or sketch.extent != :outside)
  var expected = List<Flaw>()
  for index, sketch in sketches {
    if sketch.extent == :outside { expected.push(:bad_pieces(index)) }
    if sketch.id is not none
        and sketches[..index].find_where(other => other.id == sketch.id) is some(first) {
      expected.push(:repeated_id(index, first))
    }

    for target in sketch.targets {
      if not sketches.any(other => other.id == target) {
        expected.push(:broken_link(index, target.name))
      }
    }
  }

  crossed_layers = [Name.a, :b].filter(layer => {
    extents = sketches.filter(sketch => sketch.layer == layer).map(sketch => sketch.extent)
    extents.has(:left)
      and extents.has(:right)
      and not sketches.any(sketch => sketch.extent == :outside)
  })

  flaws = flaws_of(Document {
    text: "xyz",
    spans: sketches.map(span_from),
    nested_layers: Set.of(["a", "b"]),
  })

  expect flaws.filter(flaw => flaw is not :crossing(_, _)).map(flaw => "{flaw}").sorted()
    == expected.map(flaw => "{flaw}").sorted()
  expect flaws
      .filter_map(flaw => if flaw is :crossing(later, _) { sketches[later].layer } else { none })
      .sorted_by(layer => layer.name)
    == crossed_layers
}
