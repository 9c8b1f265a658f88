// Compares the parser with a slow one that searches all the spans for each tag.

import spanmark { Document, Piece, ProblemKind, Span, parse }
import ./helpers { problems_of }

table Action | opening: Str | ending: Str {
  open       | "<"          | ">"
  point      | "<"          | "/>"
  pause      | "<-"         | ">"
  resume     | "<+"         | ">"
  close      | "</"         | ">"
}

// What a tag says about its span. The id and the mark are as they're written, with `#` or `~`.
data Naming { layer: Text = "", name: Text = "q", id: Text = "", mark: Text = "" }

fn Naming.identifiers(self) -> List<Text> { [@id, @mark].filter(given => given != "") }

data Step { action: Action, naming: Naming }
type Status = open | paused | closed
data Tracked { naming: Naming, status: Status, pieces: List<Piece> }
data Refused { kinds: List<ProblemKind> }

fn matching(spans: [Tracked], step: Step, status: Status) -> List<Int> {
  given = step.naming.identifiers()
  List.filled_by(spans.size, index => index).filter(index => {
    found = spans[index]
    found.status == status
      and found.naming.layer == step.naming.layer
      and found.naming.name == step.naming.name
      and (given.is_empty() or given.any(one => found.naming.identifiers().has(one)))
  })
}

// Each tag is followed by one byte of text, so a step's position is its offset.
fn model(steps: [Step]) -> List<Span> fails Refused {
  var spans = List<Tracked>()
  for offset, step in steps {
    open = matching(spans, step, :open)
    paused = matching(spans, step, :paused)
    here = Piece { start: offset, end: offset }
    if step.action is :open | :point {
      if step.naming.identifiers().size > 0 and open.size + paused.size > 0 {
        fail Refused { kinds: [:repeated_identifier] }
      }

      status: Status = if step.action == :open { :open } else { :closed }
      spans.push(Tracked { naming: step.naming, status, pieces: [here] })
      continue
    }

    if step.naming.identifiers().size > 1 { fail Refused { kinds: [:syntax] } }
    owners = if step.action == :resume { paused } else { open }
    if owners.size > 1 { fail Refused { kinds: [:ambiguous] } }
    if owners.is_empty() {
      fail Refused { kinds: [if paused.is_empty() { :unmatched } else { :never_resumed }] }
    }

    edit owner = spans[owners[0]]
    if step.action == :resume {
      owner.status = :open
      owner.pieces.push(here)
    } else {
      owner.status = if step.action == :pause { :paused } else { :closed }
      owner.pieces[owner.pieces.size - 1].end = offset
    }
  }

  ids = spans.map(found => found.naming.id).filter(given => given.starts_with("#"))
  kinds = List.filled(ids.size - Set.of(ids).size, ProblemKind.repeated_identifier)
    + List.filled(spans.count(found => found.status == :open), ProblemKind.never_closed)
    + List.filled(spans.count(found => found.status == :paused), ProblemKind.never_resumed)
  if not kinds.is_empty() { fail Refused { kinds } }
  spans.map(found => Span {
    name: found.naming.name,
    layer: found.naming.layer,
    id: found.naming.id.strip_prefix("#"),
    pieces: found.pieces,
  })
}

fn markup_of(step: Step) -> Text {
  Naming { layer, name, id, mark } = step.naming
  prefix = if layer == "" { "" } else { "{layer}:" }
  "{step.action.opening}{prefix}{name}{id}{mark}{step.action.ending}x"
}

// Compares these steps, and returns whether more steps could still make them parse.
fn compare(steps: [Step]) -> Bool {
  markup = steps.map(markup_of).join("")
  problems = problems_of(markup)
  {
    spans = model(steps)
    expect parse(markup) == Document { text: "x".repeat(steps.size), spans }
  } catch Refused(refused) {
    expect problems.map(problem => problem.kind).sorted_by(kind => Int(kind)) == refused.kinds
  }

  problems.all(problem => problem.kind is :never_closed | :never_resumed)
}

fn steps_for(namings: [Naming]) -> List<Step> {
  Action.all.flat_map(action => namings.map(naming => Step { action, naming }))
}

// Compares these steps, and then each longer list of steps that might still be parsed.
fn compare_from(edit steps: List<Step>, choices: [Step], more: Int) {
  if not compare(steps) or more == 0 { return }
  for choice in choices {
    steps.push(choice)
    compare_from(edit steps, choices, more - 1)
    _ = steps.pop()
  }
}

test "every list of up to five tags is paired as the model pairs it" {
  set_time_limit(120s)
  namings = [Naming { name: "p" }, Naming {}, Naming { mark: "~1" }, Naming { mark: "~2" }]
  var steps = List<Step>()
  compare_from(edit steps, steps_for(namings), 5)
}

// These share as much as they can: an id and a mark, an id in two labels, and a layer and a name.
const lookalikes: List<Naming> = [
  Naming {},
  Naming { mark: "~1" },
  Naming { id: "#1" },
  Naming { id: "#2" },
  Naming { id: "#1", mark: "~1" },
  Naming { id: "#2", mark: "~1" },
  Naming { layer: "v" },
  Naming { layer: "v", mark: "~1" },
  Naming { layer: "v", id: "#1" },
  Naming { layer: "q", name: "v" },
]

test "every list of up to four tags with layers and ids is paired as the model pairs it" {
  set_time_limit(120s)
  var steps = List<Step>()
  compare_from(edit steps, steps_for(lookalikes), 4)
}

type Picks = List<u8> where it.size <= 40

test "a long list of tags is paired as the model pairs it" (picks: Picks) {
  // A tag that's refused is left out again, so that the list gets far.
  choices = steps_for(lookalikes)
  var steps = List<Step>()
  for pick in picks {
    steps.push(choices[Int(pick) % choices.size])
    if not compare(steps) { _ = steps.pop() }
  }

  // Then the spans are finished, as far as their tags can be told apart.
  for _ in 0..3 {
    for choice in choices.filter(step => step.action is :resume | :close) {
      steps.push(choice)
      if not compare(steps) { _ = steps.pop() }
    }
  }
}
