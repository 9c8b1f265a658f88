// Decides which span each tag belongs to, and builds the spans.

import ./document { Piece, Span }
import ./problems { Finding }
import ./tags { Identifier, Label, Tag, TagKind }
import ./spec/grammar { PlainTag }
import ./spec/meaning { PlainDraft, PlainSpan }
import ./spec/rules

pub type State = open | paused | closed

// The positions of the unfinished drafts, by their labels and states.
type Waiting { groups: Map<(Label, State), Set<Size>> = Map() }

// A span as far as it has been read.
pub data Draft {
  span: Span,
  mark: Text?,
  state: State,
  // The offsets in the markup of its first tag and its latest one.
  opened_at: Size,
  changed_at: Size,
}

pub type Pairing {
  // These are in the order of their first tags.
  pub readonly drafts: List<Draft> = [],
  // These two let a tag find its span without a search. An identifier can be long, and a pause
  // needn't repeat it, so it's kept apart from the state, which a pause changes.
  waiting: Waiting = Waiting {},
  identified: Map<(Label, Identifier), Size> = Map(),
}
  claim every key: (Label, State) {
    every index: Size {
      @waiting.has(key, index) == (index < @drafts.size and is_waiting_as(key, @drafts[index]))
    }
  }
  claim every key, index in @identified {
    index < @drafts.size and is_identified_as(key, @drafts[index])
  }
  claim every index, draft in @drafts {
    if draft.state != :closed and draft.span.id is some(id) {
      @identified.get((Label.of(draft.span), :id(id))) == index
    }
  }
  claim every index, draft in @drafts {
    if draft.state != :closed and draft.mark is some(mark) {
      @identified.get((Label.of(draft.span), :mark(mark))) == index
    }
  }
  claim every draft in @drafts { draft.span.pieces.size > 0 }

pub fn Pairing.new() -> Pairing { Pairing {} }

// Takes the next tag, which is at `at` in the markup, and at `offset` in the plain text.
pub fn Pairing.add(edit self, take tag: Tag, at: Size, offset: Size) fails Finding {
  // A tag that continues a span is accepted exactly when there's one that it could belong to.
  claim if old tag.kind is :pause | :resume | :close {
    succeeds == has_one_owner(old @drafts, old tag, state_before(old tag.kind))
  }

  // That span moves to its next state. No tag changes any other, so a paused span stays paused.
  claim @drafts.size >= old @drafts.size
  claim every index, draft in old @drafts {
    if succeeds
        and old tag.kind is :pause | :resume | :close
        and could_own(draft, old tag, state_before(old tag.kind)) {
      @drafts[index].state == state_after(old tag.kind)
    } else {
      identical(@drafts[index], draft)
    }
  }

  // Any other tag begins a span.
  claim if succeeds and old tag.kind is :open | :point {
    @drafts.size == old @drafts.size + 1
      and could_own(@drafts[old @drafts.size], old tag, state_after(old tag.kind))
  }

  // All that the spans hold is what the plain model gives them.
  claim if meaning.with_tag(plain_drafts(old @drafts), PlainTag.of(old tag), offset) is some(next) {
    succeeds and plain_drafts(@drafts) == next
  } else {
    fails
  }

  claim every text: Text {
    if text.size == offset and fit(old @drafts, text) { fit(@drafts, text) }
  }

  claim every markup: Text {
    if markup.is_boundary(at) and are_placed(old @drafts, markup) {
      are_placed(@drafts, markup) and if fails finding { problems.is_inside(finding, markup) }
    }
  }

  spec plain = plain_drafts(@drafts)
  prove if tag.kind is :pause | :resume | :close {
    every index, draft in @drafts {
      meaning.could_continue(plain[index], PlainTag.of(tag))
        == could_own(draft, tag, state_before(tag.kind))
    }
  }

  match tag.kind {
    :open => @begin(tag, :open, at, offset)
    :point => @begin(tag, :closed, at, offset)
    :pause => @advance(@owner(tag, :open, at), :paused, at, offset)
    :resume => @advance(@owner(tag, :paused, at), :open, at, offset)
    :close => @advance(@owner(tag, :open, at), :closed, at, offset)
  }
}

fn Pairing.begin(edit self, take tag: Tag, state: State, at: Size, offset: Size) fails Finding {
  proved require tag.kind is :open | :point, state == state_after(tag.kind)
  claim fails == any draft in old @drafts {
    meaning.has_identifier_of(plain_draft(draft), PlainTag.of(old tag))
  }

  claim if succeeds {
    plain_drafts(@drafts)
      == plain_drafts(old @drafts) + [meaning.begun(PlainTag.of(old tag), offset)]
  }

  earlier = @named_by(tag)
  if not earlier.is_empty() {
    fail Finding {
      kind: :repeated_identifier,
      message: "{tag} repeats the identifier of an unfinished span",
      at,
      related: earlier.map(index => @drafts[index].opened_at).sorted(),
    }
  }

  if state != :closed {
    @waiting.add((tag.label, state), @drafts.size)
    if tag.id is some(id) { @identified[(tag.label, :id(id))] = @drafts.size }
    if tag.mark is some(mark) { @identified[(tag.label, :mark(mark))] = @drafts.size }
  }

  span = Span {
    name: take tag.label.name,
    layer: take tag.label.layer,
    id: take tag.id,
    pieces: [Piece { start: offset, end: offset }],
    attributes: take tag.attributes,
    links: take tag.links,
  }

  @drafts.push(Draft { span, mark: take tag.mark, state, opened_at: at, changed_at: at })
}

// Returns the positions of the unfinished drafts that have the tag's label, and its id or its mark.
fn Pairing.named_by(self, tag: Tag) -> List<Size> {
  claim every index in result { index < @drafts.size and is_named_by(@drafts[index], tag) }
  claim every index, draft in @drafts {
    if is_named_by(draft, tag) { result.has(index) }
  }

  claim result.size <= 2 and if result.size > 1 { result[0] != result[1] }

  var found = List<Size>()
  if tag.id is some(id) and @identified.get((tag.label, :id(id))) is some(index) {
    found.push(index)
  }

  if tag.mark is some(mark) and @identified.get((tag.label, :mark(mark))) is some(index) {
    found.push_unique(index)
  }

  found
}

// Returns the position of the one draft in this state that the tag can belong to.
fn Pairing.owner(self, tag: Tag, state: State, at: Size) -> Size fails Finding {
  proved require state != :closed
  claim succeeds == has_one_owner(@drafts, tag, state)
  claim if succeeds {
    result < @drafts.size and is_only_owner(@drafts, result, tag, state)
  }

  found = @candidates(tag, state)
  if found.is_empty() { fail @unmatched(tag, state, at) }
  if found.size > 1 {
    fail Finding {
      kind: :ambiguous,
      message: "{tag} could belong to {found.size} {state} spans, so it needs an identifier",
      at,
      related: @latest_tags(found),
    }
  }

  // Naming the owner saves the prover a long search for it.
  prove is_only_owner(@drafts, found[0], tag, state)
  found[0]
}

fn Pairing.candidates(self, tag: Tag, state: State) -> List<Size> {
  proved require state != :closed
  claim every index in result {
    index < @drafts.size and could_own(@drafts[index], tag, state)
  }

  claim every index, draft in @drafts {
    if could_own(draft, tag, state) { result.has(index) }
  }

  claim if result.size > 1 { result[0] != result[1] }

  if tag.id is not none or tag.mark is not none {
    return @named_by(tag).filter(index => @drafts[index].state == state)
  }

  group = @waiting.groups.get((tag.label, state)) else return []
  group.keys()
}

fn Pairing.unmatched(self, tag: Tag, state: State, at: Size) -> Finding {
  paused = @candidates(tag, :paused)
  if paused.is_empty() {
    return Finding { kind: :unmatched, message: "{tag} belongs to no {state} span", at }
  }

  Finding {
    kind: :never_resumed,
    message: "a paused span has to be resumed before {tag}",
    at,
    related: @latest_tags(paused),
  }
}

fn Pairing.latest_tags(self, indexes: [Size]) -> List<Size> {
  proved require every index in indexes { index < @drafts.size }

  indexes.map(index => @drafts[index].changed_at).sorted()
}

// Moves an unfinished draft to its next state, which starts or ends a piece at `offset`.
fn Pairing.advance(edit self, index: Size, state: State, at: Size, offset: Size) {
  proved require index < @drafts.size and @drafts[index].state != :closed
  claim @drafts.size == old @drafts.size and @drafts[index].state == state
  claim every other, draft in old @drafts { other == index or identical(@drafts[other], draft) }
  claim plain_draft(@drafts[index])
    == meaning.moved(plain_draft((old @drafts)[index]), state, offset)
  claim plain_drafts(@drafts)
    == plain_drafts(old @drafts).with_item_at(index, plain_draft(@drafts[index]))
  claim every text: Text {
    if text.size == offset and fit(old @drafts, text) { fit(@drafts, text) }
  }

  edit draft = @drafts[index]
  label = Label.of(draft.span)
  @waiting.remove((label, draft.state), index)
  if state != :closed {
    @waiting.add((label, state), index)
  } else {
    if draft.span.id is some(id) { @identified.swap_remove((label, :id(id))) }
    if draft.mark is some(mark) { @identified.swap_remove((label, :mark(mark))) }
  }

  if state == :open {
    draft.span.pieces.push(Piece { start: offset, end: offset })
  } else {
    edit piece = draft.span.pieces.last() else panic("a draft begins with one piece")
    piece.end = offset
  }

  draft.state = state
  draft.changed_at = at
}

// Returns a finding for each span that the markup has left unfinished.
pub fn Pairing.unfinished(self) -> List<Finding> {
  claim result.is_empty() == every draft in @drafts { draft.state == :closed }
  claim every draft in @drafts {
    if draft.state == :paused {
      any found in result {
        found.kind == :never_resumed and found.at == draft.changed_at
      }
    }
  }

  claim every draft in @drafts {
    if draft.state == :open {
      any found in result { found.kind == :never_closed and found.at == draft.opened_at }
    }
  }

  claim every markup: Text {
    if are_placed(@drafts, markup) { problems.are_inside(result, markup) }
  }

  claim lists_unfinished(result, plain_drafts(@drafts))

  @drafts.filter_map(draft => match draft.state {
    :open => Finding {
      kind: :never_closed,
      message: "{draft} is never closed",
      at: draft.opened_at,
    }
    :paused => Finding {
      kind: :never_resumed,
      message: "{draft} is paused and never resumed",
      at: draft.changed_at,
      related: [draft.opened_at],
    }
    :closed => none
  })
}

pub fn Pairing.into_drafts(take self) -> List<Draft> { take @drafts }

fn Waiting.add(edit self, key: (Label, State), index: Size) {
  claim @has(key, index) and differs_only_at(self, old self, key, index)

  @groups.get_or_insert(key, Set()).add(index)
}

fn Waiting.remove(edit self, key: (Label, State), index: Size) {
  proved require @has(key, index)
  claim not @has(key, index) and differs_only_at(self, old self, key, index)

  @groups[key].swap_remove(index)
}

pub Draft is Shown {
  fn text(self) -> Text {
    "{Tag { kind: :open, label: Label.of(@span), id: @span.id, mark: @mark }}"
  }
}

// The claims above are written in these terms.

pub spec fn fit(drafts: [Draft], text: Str) -> Bool {
  every draft in drafts { rules.fits(draft.span.pieces, text) }
}

pub spec fn are_placed(drafts: [Draft], markup: Str) -> Bool {
  every draft in drafts {
    markup.is_boundary(draft.opened_at) and markup.is_boundary(draft.changed_at)
  }
}

pub spec fn lists_unfinished(findings: [Finding], drafts: [PlainDraft]) -> Bool {
  problems.count_findings(findings, :never_closed) == drafts.count(draft => draft.state == :open)
    and problems.count_findings(findings, :never_resumed)
      == drafts.count(draft => draft.state == :paused)
}

pub spec fn plain_drafts(drafts: [Draft]) -> List<PlainDraft> { drafts.map(plain_draft) }

pub spec fn plain_draft(draft: Draft) -> PlainDraft {
  PlainDraft {
    span: PlainSpan.of(draft.span),
    mark: grammar.plain_identifier(draft.mark),
    state: draft.state,
  }
}

// Whether a tag that looks for a span in this state could belong to this one.
pub spec fn could_own(draft: Draft, tag: Tag, state: State) -> Bool {
  draft.state == state
    and draft.span.layer == tag.label.layer
    and draft.span.name == tag.label.name
    and ((tag.id is none and tag.mark is none) or shares_identifier(draft, tag))
}

spec fn is_named_by(draft: Draft, tag: Tag) -> Bool {
  draft.state != :closed and Label.of(draft.span) == tag.label and shares_identifier(draft, tag)
}

spec fn shares_identifier(draft: Draft, tag: Tag) -> Bool {
  (tag.id is not none and tag.id == draft.span.id)
    or (tag.mark is not none and tag.mark == draft.mark)
}

pub spec fn is_only_owner(drafts: [Draft], owner: Int, tag: Tag, state: State) -> Bool {
  every index, draft in drafts { could_own(draft, tag, state) == (index == owner) }
}

pub spec fn has_one_owner(drafts: [Draft], tag: Tag, state: State) -> Bool {
  any owner in 0..drafts.size { is_only_owner(drafts, owner, tag, state) }
}

pub spec fn state_before(kind: TagKind) -> State {
  if kind == :resume { :paused } else { :open }
}

pub spec fn state_after(kind: TagKind) -> State {
  match kind {
    :open | :resume => :open
    :pause => :paused
    :close | :point => :closed
  }
}

spec fn Waiting.has(self, key: (Label, State), index: Size) -> Bool {
  @groups.get(key) is some(group) and group.has(index)
}

spec fn differs_only_at(after: Waiting, before: Waiting, key: (Label, State), index: Size) -> Bool {
  every other_key: (Label, State) {
    every other: Size {
      (other_key == key and other == index)
        or after.has(other_key, other) == before.has(other_key, other)
    }
  }
}

spec fn is_waiting_as(key: (Label, State), draft: Draft) -> Bool {
  draft.state != :closed and key.0 == Label.of(draft.span) and key.1 == draft.state
}

spec fn is_identified_as(key: (Label, Identifier), draft: Draft) -> Bool {
  draft.state != :closed and key.0 == Label.of(draft.span) and match key.1 {
    :id(id) => draft.span.id == id
    :mark(mark) => draft.mark == mark
  }
}
