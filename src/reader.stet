// One open note: where it's scrolled to, and what's selected in it and among its backlinks.
part reader_place

import ./backlinks { Backlinks }
import ./blocks
import ./directory { NoteId }
import ./highlights { Match }
import ./layout { Position, Row }
import ./library { Library, Reference }
import ./page { Line }
import ./spans { Span }

pub type Pane = note | side

// All that it takes to come back to the same spot.
pub data Visit {
  note: NoteId,
  top: Position = Position { line: 0 },
  // Where the selected reference starts.
  selected: Position? = none,
  // The pane that takes the keys, and the sentence that's selected in the side pane.
  pane: Pane = :note,
  backlink: Size = 0,
  // The terms of the search that opened it, and which of their matches is the current one.
  terms: List<Text> = [],
  current_match: Size? = none,
  // Whether the view keeps to the current match, as it does until it's moved some other way.
  follows_match: Bool = false,
  // What reading the folder again has done to this spot since it was last shown.
  drift: Drift = :nothing,
}

pub type Reader {
  pub readonly library: Frozen<Library>,
  pub readonly visit: Visit,
  pub readonly lines: Frozen<List<Line>>,
  pub readonly backlinks: Frozen<Backlinks>,
  pub readonly matches: Frozen<List<Match>>,
  // There are none until `resize` is called.
  pub readonly rows: Frozen<List<Row>> = Frozen.of([]),
  columns: Size = 0,
  pub readonly height: Size = 0,
}
  // What's shown follows from the visit and the pane's size, so a visit is enough to come back.
  claim @lines.value == page.fill(@library.value, @visit.note)
  claim @matches.value == highlights.find(@library.value, @lines.value, @visit.terms)
  claim @columns == 0 or @rows.value == layout.wrap(@library.value, @lines.value, @columns)

  // The side pane always has the open note's backlinks.
  claim backlinks.find(@library.value, @visit.note) returns _
  claim @backlinks.value == backlinks.find(@library.value, @visit.note)

pub fn Reader.new(take library: Frozen<Library>, visit: Visit) -> Reader {
  claim result.visit == visit

  lines = Frozen.of(page.fill(library.value, visit.note))
  Reader {
    matches: Frozen.of(highlights.find(library.value, lines.value, visit.terms)),
    lines,
    backlinks: Frozen.of(backlinks.find(library.value, visit.note)),
    library,
    visit,
  }
}

pub fn Reader.resize(edit self, columns: Size, height: Size) {
  claim @visit == old @visit and @columns == columns and @height == height

  if columns != @columns {
    @rows = Frozen.of(layout.wrap(@library.value, @lines.value, columns))
  }

  (@columns, @height) = (columns, height)
}

// Returns the first row in view. It's the visit's, unless that would hide the selection or the
// match that's followed, or leave room below the last row.
pub fn Reader.top_row(self) -> Size {
  var top = min(layout.row_at(@rows.value, @visit.top), @last_top_row())
  if @visit.follows_match and @visit.current_match is some(index) {
    top = @top_row_showing(@matches[index], top)
  }

  selected = layout.row_at(@rows.value, @visit.selected else return top)
  max(min(top, selected), selected + 1 - max(@height, 1))
}

// Returns `top` if all of the match is in view from there, or else a row that centers it.
fn Reader.top_row_showing(self, found: Match, top: Size) -> Size {
  first = layout.row_at(@rows.value, Position { line: found.line, offset: found.span.start })
  last = layout.row_at(@rows.value, Position { line: found.line, offset: found.span.end - 1 })
  if top <= first and last < top + @height { return top }
  (first - max(@height - (last + 1 - first), 0) / 2).clamp(0, @last_top_row())
}

fn Reader.last_top_row(self) -> Size { max(@rows.size - max(@height, 1), 0) }

// A selection that leaves the view is dropped, so that Enter never follows what can't be seen.
pub fn Reader.scroll_by(edit self, rows: Int) {
  top = (@top_row() + rows).clamp(0, @last_top_row())
  @visit.top = @rows.value.get(top)?.start() else return
  @visit.follows_match = false
  selected = layout.row_at(@rows.value, @visit.selected else return)
  if not top <= selected < top + @height { @visit.selected = none }
}

pub fn Reader.references_on(self, line: Size) -> [Reference] {
  if @lines[line].content is :block { @library.references_in(@lines[line].place) } else { [] }
}

pub fn Reader.selected_reference(self) -> Reference? {
  selected = try @visit.selected
  @references_on(selected.line).first_where(each => each.span.start == selected.offset)
}

fn Reader.stops_on(self, line: Size) -> List<Position> {
  @references_on(line).map(each => Position { line, offset: each.span.start })
}

// With no selection, it starts from the top of the view.
pub fn Reader.select_next(edit self) {
  top = @rows.value.get(@top_row())?.start() else return
  from = if @visit.selected is some(at) { Position { ..at, offset: at.offset + 1 } } else { top }
  for line in from.line..@lines.size {
    if @stops_on(line).first_where(stop => stop >= from) is some(stop) { return @select(stop) }
  }
}

// With no selection, it starts from the bottom of the view.
pub fn Reader.select_previous(edit self) {
  bottom = @rows.value.get(min(@top_row() + @height, @rows.size) - 1) else return
  from = @visit.selected else Position { line: bottom.line, offset: bottom.span.end }
  for line in reverse 0..from.line + 1 {
    if @stops_on(line).last_where(stop => stop < from) is some(stop) { return @select(stop) }
  }
}

fn Reader.select(edit self, stop: Position) {
  @scroll_by(0)  // This records the view as it is, so that it moves no further than it has to.
  @visit.selected = stop
}

// Puts one of the note's own blocks at the top, and selects the reference at `offset` in it.
pub fn Reader.show_block(edit self, block: Size, offset: Size? = none) {
  claim @lines[@visit.top.line].depth == 0 and @lines[@visit.top.line].place.block == block
  claim @visit.selected?.offset == offset
  claim @visit.note == old @visit.note and @visit.terms == old @visit.terms

  line = @lines.value.find_where(each => each.depth == 0 and each.place.block == block)
    else panic("a page has each of its note's blocks")
  @visit.top = Position { line }
  @visit.selected = offset.map(at => Position { line, offset: at })
}

// Shows one of the note's own blocks, and makes the match at `offset` in it the current one.
pub fn Reader.show_match(edit self, block: Size, offset: Size) {
  // It's in that very block, and not in an embedded copy of it.
  claim @visit.current_match is some(index)
    and @matches[index].span.start <= offset < @matches[index].span.end
    and @lines[@matches[index].line].depth == 0
    and @lines[@matches[index].line].place.block == block
  claim @visit.note == old @visit.note and @visit.terms == old @visit.terms

  @show_block(block)
  line = @visit.top.line
  index = @matches.value.find_where(
    each => each.line == line and each.span.start <= offset < each.span.end
  ) else panic("a result's match is on its page")
  (@visit.current_match, @visit.follows_match) = (index, true)
}

// Makes a match the current one, and brings it into view.
pub fn Reader.go_to_match(edit self, index: Size) {
  top = @top_row()
  @scroll_by(@top_row_showing(@matches[index], top) - top)
  (@visit.current_match, @visit.follows_match) = (index, true)
}

pub fn Reader.switch_pane(edit self) {
  @visit.pane = if @visit.pane is :note { :side } else { :note }
}

pub fn Reader.move_among_backlinks(edit self, steps: Int) {
  // Every entry can be selected, and nothing past the last.
  claim if 0 <= old @visit.backlink + steps < @backlinks.count() {
    @visit.backlink == old @visit.backlink + steps
  }

  claim @visit.backlink < max(@backlinks.count(), 1)

  @visit.backlink = (@visit.backlink + steps).clamp(0, max(@backlinks.count() - 1, 0))
}

// Returns the reference that the side pane's entry is listed for.
pub fn Reader.backlink(self, index: Size) -> Reference? {
  // Every entry has one, and it's a link in the first group and a mention in the second.
  claim result?.sentence == @backlinks.get(index)
  claim if result is some(reference) {
    @library.targets(reference).has(@visit.note)
      and (reference.kind is :mention) == (index >= @backlinks.linking.size)
  }

  backlinks.reason(@library.value, try @backlinks.get(index), @visit.note)
}

pub fn Reader.selected_backlink(self) -> Reference? { @backlink(@visit.backlink) }

// Returns a reader of the same size, at another visit.
pub fn Reader.at(self, take library: Frozen<Library>, visit: Visit) -> Reader {
  var other = Reader.new(library, visit)
  other.resize(@columns, @height)
  other
}
