// Finds my place in a note again after `r`: its top paragraph, its selected link, its current match
// and its sentence in the side pane.
part of reader

pub type Drift =
  | nothing
  // The text that was at the top is in view, but further down, as the page can't scroll to it.
  | lowered(Position)
  // That text, or the selected link, has changed, gone or left the view.
  | lost

// How a line reads. It leaves out which note it's from, and where its links lead.
data Wording { depth: Size, is_block: Bool, kind: blocks.Kind, quotes: Size, text: Str }

fn Wording.is_blank(self) -> Bool { @text.is_blank() }

fn wording_of(library: Library, line: Line) -> Wording {
  (block, is_block) = (library.block(line.place), line.content is :block)
  text = if is_block { block.shown_text() } else { layout.text_of(library, line) }
  Wording { depth: line.depth, is_block, kind: block.kind, quotes: block.quotes, text }
}

// Returns a reader at the same spot in `note`, which has this one's file in a later reading.
pub fn Reader.carried_over(self, take library: Frozen<Library>, note: NoteId) -> Reader {
  claim identical(result.library.value, library.value)
  claim result.visit.note == note and result.visit.terms == @visit.terms

  // A page that reads as before keeps its current match. Unless its selection is dropped, it keeps
  // that and its top too.
  claim if result.wording() == @wording() {
    result.visit.current_match == @visit.current_match
      and if @visit.selected is none or result.visit.selected is not none {
        result.visit == Visit { ..@visit, note, backlink: result.visit.backlink }
      }
  }

  // No other link is ever selected in place of mine, and mine is never dropped in silence.
  claim match (@visit.selected, result.visit.selected) {
    (some(former), some(kept)) => is_same_spot(@wording(), former, result.wording(), kept)
    (some(_), none) => result.visit.drift is :lost
    (none, kept) => kept is none
  }

  // A loss that I haven't been told of isn't forgotten.
  claim if @visit.drift is :lost { result.visit.drift is :lost }

  fresh = @at(library, Visit { note, pane: @visit.pane, terms: @visit.terms })
  (before, after) = (@wording(), fresh.wording())
  var next = copy fresh
  if after == before {
    next.visit = Visit { ..@visit, note }

    // A mention comes and goes with other notes' names.
    if @visit.selected is not none and next.selected_reference() is none {
      next.visit.selected = none
      next.scroll_by(@top_row() - next.top_row())
    }
  } else {
    next.find_place(self, before, after)
    if @visit.current_match is some(index) {
      next.visit.current_match = same_item(@match_keys(), index, next.match_keys())
    }
  }

  if @visit.drift is :lost or (@visit.selected is not none and next.visit.selected is none) {
    next.visit.drift = :lost
  }

  next.visit.backlink = @backlink_in(next) else 0
  next
}

// The visit has been on the screen, so what `r` did to it is no longer news.
pub fn Reader.forget_drift(edit self) { @visit.drift = :nothing }

spec fn is_same_spot(
  before: [Wording],
  former: Position,
  after: [Wording],
  kept: Position,
) -> Bool {
  kept.offset == former.offset and after.get(kept.line) == before.get(former.line)
}

// Goes to the text and the link that `former` had, on a page that has changed since. `before` and
// `after` are the two pages' wordings.
fn Reader.find_place(edit self, former: Reader, before: [Wording], after: [Wording]) {
  (top, text) = (former.top_row(), former.top_text(before))
  var found: Position? = none, shift = 0
  if text is some(left) and former.line_for_top(before, left.line, after) is some(line) {
    (found, shift) = (Position { ..left, line }, line - left.line)
  }

  var row = top
  if top > 0 and found is some(position) {
    row = layout.row_at(@rows.value, position)

    // Blank rows that were above the text stay there.
    for above in former.rows.value[top..] {
      if row == 0 or not before[above.line].is_blank() { break }
      if after[@rows[row - 1].line].is_blank() { row -= 1 }
    }
  }

  @scroll_by(row)
  placed = @top_row()
  if former.visit.selected is some(link) {
    line = nearest(after, link.line + shift, at => after[at] == before[link.line])
    @visit.selected = line.map(at => Position { ..link, line: at })

    // The view keeps to a selection, which it may only do if there's no top to keep.
    has_top = top == 0 or found is not none
    if @selected_reference() is none or (has_top and @top_row() != placed) {
      @visit.selected = none
    }
  }

  if text is not none { @visit.drift = @drift_of(found, after) }
}

// Returns the line of a later page that reads as `line` does. Of several it's the nearest, but one
// that has the selection's line in view comes first.
fn Reader.line_for_top(self, before: [Wording], line: Size, after: [Wording]) -> Size? {
  if @visit.selected is some(link) {
    reach = max(@height, link.line + 1 - line)
    with_link = nearest(after, line, at => {
      after[at] == before[line] and after[at..].first_items(reach).has(before[link.line])
    })

    if with_link is not none { return with_link }
  }

  nearest(after, line, at => after[at] == before[line])
}

// `text` is where the text that was at the top now is.
fn Reader.drift_of(self, text: Position?, wording: [Wording]) -> Drift {
  position = text else return :lost
  if layout.row_at(@rows.value, position) >= @top_row() + max(@height, 1) { return :lost }
  if @top_text(wording) == position { :nothing } else { :lowered(position) }
}

// Returns where the first text in view starts. Blank lines and rules are all alike, so they say
// nothing of where I am.
fn Reader.top_text(self, wording: [Wording]) -> Position? {
  if @visit.drift is :lowered(position) { return position }
  @rows.value[@top_row()..].first_where(row => not wording[row.line].is_blank())?.start()
}

fn Reader.wording(self) -> List<Wording> {
  @lines.value.map(line => wording_of(@library.value, line))
}

// The span comes first, so that a long block with many matches is seldom compared.
fn Reader.match_keys(self) -> List<(Span, Wording)> {
  @matches.value.map(each => (each.span, wording_of(@library.value, @lines[each.line])))
}

// Returns where a later reader lists the side pane's selected sentence. A pane that isn't in use,
// and is at its top, has none to keep.
fn Reader.backlink_in(self, later: Reader) -> Size? {
  if @backlinks.count() == 0 or (@visit.pane is :note and @visit.backlink == 0) { return none }
  same_item(@backlink_keys(), @visit.backlink, later.backlink_keys())
}

// Each of the side pane's sentences, with its file.
fn Reader.backlink_keys(self) -> List<(Str, Str)> {
  (@backlinks.linking + @backlinks.mentioning).map(
    each => (
      @library.notes[each.place.note].path[..],
      each.span.of(@library.block(each.place).prose.text).trim(),
    )
  )
}

// Returns where an item is in a later list. The second of several that are alike stays the second.
fn same_item<T: Equal>(before: [T], position: Size, after: [T]) -> Size? {
  item = before[position]
  var to_skip = before[..position].count(each => each == item)
  for at, each in after {
    if each != item { continue }
    if to_skip == 0 { return at }
    to_skip -= 1
  }

  none
}

// Returns the position that fits and is nearest to `place`, or the earlier of two.
fn nearest<T>(items: [T], place: Int, fits: fn(Size) -> Bool) -> Size? {
  var best: Size? = none
  for at in 0..items.size {
    if fits(at) and not (best is some(other) and (other - place).abs() <= (at - place).abs()) {
      best = at
    }
  }

  best
}
