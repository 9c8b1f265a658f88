// Compares the parser with a slow one that searches all the spans for each tag.

import spanmark { Piece, ProblemKind, Span, parse }
import ./helpers { problems_of }

table Action | opening: Str | ending: Str {
  open       | "<"          | ">"
  point      | "<"          | "/>"
  pause      | "<-"         | ">"
  resume     | "<+"         | ">"
  close      | "</"         | ">"
}

data Step { action: Action, name: Str, mark: Str }
type Status = open | paused | closed
data Tracked { name: Text, mark: Text, status: Status, pieces: List<Piece> }
data Refused { kinds: List<ProblemKind> }

fn matching(spans: [Tracked], step: Step, status: Status) -> List<Int> {
  List.filled_by(spans.size, index => index).filter(index => {
    found = spans[index]
    found.status == status
      and found.name == step.name
      and (step.mark == "" or step.mark == found.mark)
  })
}

// Each tag is followed by one byte of text, so a step's position is its offset.
fn model(steps: [Step]) -> List<Span> fails Refused {
  var spans = List<Tracked>()
  for offset, step in steps {
    open = matching(spans, step, :open)
    paused = matching(spans, step, :paused)
    here = Piece { start: offset, end: offset }
    if step.action is :open | :point {
      if step.mark != "" and open.size + paused.size > 0 {
        fail Refused { kinds: [:repeated_identifier] }
      }

      status: Status = if step.action == :open { :open } else { :closed }
      spans.push(Tracked { name: step.name, mark: step.mark, status, pieces: [here] })
      continue
    }

    owners = if step.action == :resume { paused } else { open }
    if owners.size > 1 { fail Refused { kinds: [:ambiguous] } }
    if owners.is_empty() {
      fail Refused { kinds: [if paused.is_empty() { :unmatched } else { :never_resumed }] }
    }

    edit owner = spans[owners[0]]
    if step.action == :resume {
      owner.status = :open
      owner.pieces.push(here)
    } else {
      owner.status = if step.action == :pause { :paused } else { :closed }
      owner.pieces[owner.pieces.size - 1].end = offset
    }
  }

  kinds = List.filled(spans.count(found => found.status == :open), ProblemKind.never_closed)
    + List.filled(spans.count(found => found.status == :paused), ProblemKind.never_resumed)
  if not kinds.is_empty() { fail Refused { kinds } }
  spans.map(found => Span { name: found.name, pieces: found.pieces })
}

// Compares these steps, and then each longer list of steps that might still be parsed.
fn compare_from(edit steps: List<Step>, more: Int) {
  markup =
    steps.map(step => "{step.action.opening}{step.name}{step.mark}{step.action.ending}x").join("")
  problems = problems_of(markup)
  {
    expected = model(steps)
    expect parse(markup).spans == expected
  } catch Refused(refused) {
    expect problems.map(problem => problem.kind).sorted_by(kind => Int(kind)) == refused.kinds
  }

  if more == 0 or problems.any(problem => problem.kind is not :never_closed | :never_resumed) {
    return
  }

  for action in Action.all {
    for (name, mark) in [("p", ""), ("q", ""), ("q", "~1"), ("q", "~2")] {
      steps.push(Step { action, name, mark })
      compare_from(edit steps, more - 1)
      _ = steps.pop()
    }
  }
}

test "every list of up to five tags is paired as the model pairs it" {
  set_time_limit(120s)
  var steps = List<Step>()
  compare_from(edit steps, 5)
}
