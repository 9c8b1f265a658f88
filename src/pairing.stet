// Decides which span each tag belongs to, and builds the spans.

import ./document { Piece, Span }
import ./problems { Finding }
import ./tags { Identifier, Label, Tag }

pub type State = open | paused | closed

// Tells apart the unfinished spans that have one label.
type Handle = given(Identifier) | position(Size)

// A span as far as it has been read.
pub data Draft {
  span: Span,
  handle: Handle,
  state: State,
  // The offsets in the markup of its first tag and its latest one.
  opened_at: Size,
  changed_at: Size,
}

pub type Pairing {
  // These are in the order of their first tags.
  pub readonly drafts: List<Draft> = [],
  // The position of each unfinished draft, so that a tag finds its span without a search.
  waiting: Map<(Label, State), Map<Handle, Size>> = Map(),
}

pub fn Pairing.new() -> Pairing { Pairing {} }

// Takes the next tag, which is at `at` in the markup, and at `offset` in the plain text.
pub fn Pairing.add(edit self, take tag: Tag, at: Size, offset: Size) fails Finding {
  match tag.kind {
    :open => @begin(tag, :open, at, offset)
    :point => @begin(tag, :closed, at, offset)
    :pause => @advance(@owner(tag, :open, at), :paused, at, offset)
    :resume => @advance(@owner(tag, :paused, at), :open, at, offset)
    :close => @advance(@owner(tag, :open, at), :closed, at, offset)
  }
}

fn Pairing.begin(edit self, take tag: Tag, state: State, at: Size, offset: Size) fails Finding {
  index = @drafts.size
  handle: Handle = if tag.identifier is some(identifier) {
    :given(identifier)
  } else {
    :position(index)
  }

  if (@lookup(tag.label, :open, handle) else @lookup(tag.label, :paused, handle)) is some(earlier) {
    fail Finding {
      kind: :repeated_identifier,
      message: "{tag} repeats the identifier of an unfinished span",
      at,
      related: [@drafts[earlier].opened_at],
    }
  }

  if state != :closed {
    @waiting.get_or_insert((tag.label, state), Map())[handle] = index
  }

  span = Span {
    name: take tag.label.name,
    layer: take tag.label.layer,
    id: if tag.identifier is some(:id(id)) { id } else { none },
    pieces: [Piece { start: offset, end: offset }],
    attributes: take tag.attributes,
    links: take tag.links,
  }

  @drafts.push(Draft { span, handle, state, opened_at: at, changed_at: at })
}

// Returns the position of the one draft in this state that the tag can belong to.
fn Pairing.owner(self, tag: Tag, state: State, at: Size) -> Size fails Finding {
  found = @candidates(tag, state)
  if found.is_empty() { fail @unmatched(tag, state, at) }
  if found.size > 1 {
    fail Finding {
      kind: :ambiguous,
      message: "{tag} could belong to {found.size} {state} spans, so it needs an identifier",
      at,
      related: @latest_tags(found),
    }
  }

  found[0]
}

fn Pairing.candidates(self, tag: Tag, state: State) -> List<Size> {
  if tag.identifier is some(identifier) {
    index = @lookup(tag.label, state, :given(identifier)) else return []
    return [index]
  }

  group = @waiting.get((tag.label, state)) else return []
  group.values()
}

fn Pairing.lookup(self, label: Label, state: State, handle: Handle) -> Size? {
  group = try @waiting.get((label, state))
  group.get(handle)
}

fn Pairing.unmatched(self, tag: Tag, state: State, at: Size) -> Finding {
  paused = @candidates(tag, :paused)
  if paused.is_empty() {
    return Finding { kind: :unmatched, message: "{tag} belongs to no {state} span", at }
  }

  Finding {
    kind: :never_resumed,
    message: "a paused span has to be resumed before {tag}",
    at,
    related: @latest_tags(paused),
  }
}

fn Pairing.latest_tags(self, indexes: [Size]) -> List<Size> {
  indexes.map(index => @drafts[index].changed_at).sorted()
}

// Moves an unfinished draft to its next state, which starts or ends a piece at `offset`.
fn Pairing.advance(edit self, index: Size, state: State, at: Size, offset: Size) {
  edit draft = @drafts[index]
  label = Label.of(draft.span)
  edit group = @waiting.get((label, draft.state)) else panic("the draft is unfinished")
  group.swap_remove(draft.handle)
  if state != :closed {
    @waiting.get_or_insert((label, state), Map())[draft.handle] = index
  }

  if state == :open {
    draft.span.pieces.push(Piece { start: offset, end: offset })
  } else {
    edit piece = draft.span.pieces.last() else panic("a draft begins with one piece")
    piece.end = offset
  }

  draft.state = state
  draft.changed_at = at
}

// Returns a finding for each span that the markup has left unfinished.
pub fn Pairing.unfinished(self) -> List<Finding> {
  @drafts.filter_map(draft => match draft.state {
    :open => Finding {
      kind: :never_closed,
      message: "{draft} is never closed",
      at: draft.opened_at,
    }
    :paused => Finding {
      kind: :never_resumed,
      message: "{draft} is paused and never resumed",
      at: draft.changed_at,
      related: [draft.opened_at],
    }
    :closed => none
  })
}

pub fn Pairing.into_drafts(take self) -> List<Draft> { take @drafts }

pub Draft is Shown {
  fn text(self) -> Text {
    identifier: Identifier? = if @handle is :given(given) { given } else { none }
    "{Tag { kind: :open, label: Label.of(@span), identifier }}"
  }
}
