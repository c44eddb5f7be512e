// The program's state, and what the user can do to it. It knows nothing about keys or drawing.
import unicode
import ./changes
import ./directory { NoteId }
import ./filter
import ./finder { Finder }
import ./folder { Contents }
import ./library { Library, Reference }
import ./reader { Reader, Visit }
import ./reading_message { Losses }
import ./search { Search }
import ./trail { Trail }

// A title or a heading may be of any length, and a message about one shouldn't cover the page.
const max_name_columns = 50

// `filter` is the finder with the cursor in its filter.
pub type Screen = finder | filter | reader

// The notes that an ambiguous name could mean, and the section to open in the one that's chosen.
pub data Choice { notes: List<NoteId>, heading: Text?, selected: Size = 0 }

pub type App {
  // The state is copied for each key, so what's large is shared.
  pub readonly library: Frozen<Library>,
  // What was left out when the folder was last read.
  pub readonly problems: Frozen<List<Text>>,
  pub finder: Finder,
  pub search: Search,
  pub reader: Reader? = none,
  pub readonly trail: Trail = Trail.new(),
  pub screen: Screen = :finder,
  // Whether the search is open, over that screen.
  pub is_searching: Bool = false,
  pub choice: Choice? = none,
  // The row that's selected in the list of the trail, while that's open.
  pub trail_row: Size? = none,
  pub shows_help: Bool = false,
  // What the last key found, or why it didn't do what it usually does.
  pub message: Text = "",
}

pub fn App.new(take library: Library, take problems: List<Text>) -> App {
  frozen = Frozen.of(library)
  App {
    finder: Finder.new(frozen.notes),
    search: Search.new(frozen),
    library: frozen,
    problems: Frozen.of(problems),
  }
}

spec fn App.visit(self) -> Visit? { @reader?.visit }

// Every visit, oldest first, and which of them is the current one.
spec fn App.route(self) -> [Visit] {
  current = @visit() else return []
  @trail.earlier + [current] + @trail.later.reversed()
}

spec fn App.position(self) -> Int { @trail.earlier.size }

spec fn has_stayed(before: App, after: App) -> Bool {
  after.visit() == before.visit() and after.trail == before.trail
}

// The spot that was left is now the last on the way back, and there's no way forward. The note
// highlights just these terms.
spec fn has_opened_with(before: App, after: App, note: NoteId, terms: [Text]) -> Bool {
  after.screen is :reader
    and after.visit()?.note == note
    and after.visit()?.terms == terms
    and match before.visit() {
      some(left) =>
        after.trail.earlier == before.trail.earlier + [left] and after.trail.later.is_empty()
      none => after.trail == before.trail
    }
}

// Only the search opens a note with highlights.
spec fn has_opened(before: App, after: App, note: NoteId) -> Bool {
  has_opened_with(before, after, note, [])
}

// If the open note has this section, its heading is the top of the visit.
spec fn App.is_at_section(self, heading: Str?) -> Bool {
  shown = @reader else return false
  name = heading else return true
  section = @library.notes[shown.visit.note].section(name) else return true
  top = shown.lines[shown.visit.top.line]
  top.depth == 0 and top.place.block == section.start
}

// The reader is at that very visit, and none is lost or changed. If there's no such visit, it
// stays.
spec fn has_gone_to(before: App, after: App, position: Int) -> Bool {
  visit = before.route().get(position) else return has_stayed(before, after)
  after.visit() == visit and after.position() == position and after.route() == before.route()
}

// The message, with word of a place that was lost in the note on the screen.
pub fn App.full_message(self) -> Text {
  shown = @reader else return @message
  if @screen is not :reader or shown.visit.drift is not :lost { return @message }
  title = unicode.truncate(@library.notes[shown.visit.note].title, max_name_columns)
  reading_message.with_lost_place(@message, title)
}

pub fn App.dismiss_message(edit self) {
  @message.clear()
  if @screen is :reader and edit @reader is some(shown) { shown.forget_drift() }
}

pub fn App.open(edit self, note: NoteId, heading: Str? = none) {
  claim has_opened(old self, self, note) and @is_at_section(heading)

  var opened = Reader.new(@library, Visit { note })
  if heading is some(name) {
    match @library.notes[note].section(name) {
      some(section) => opened.show_block(section.start)
      none => @message = "This note has no section “{unicode.truncate(name, max_name_columns)}”."
    }
  }

  @move_to(opened)
}

// Opens the note that a reference is written in, with that reference selected.
pub fn App.open_source(edit self, reference: Reference) {
  claim has_opened(old self, self, reference.sentence.place.note)
  claim @visit()?.selected?.offset == reference.span.start

  place = reference.sentence.place
  var opened = Reader.new(@library, Visit { note: place.note })
  opened.show_block(place.block, reference.span.start)
  @move_to(opened)
}

// Opens the search's selected result, with its matches highlighted.
pub fn App.open_result(edit self) {
  claim match (old @search).chosen() {
    some(chosen) => has_opened_with(old self, self, chosen.note, (old @search).query.terms)
    none => has_stayed(old self, self)
  }

  hit = @search.chosen() else return
  terms = @search.query.terms
  var opened = Reader.new(@library, Visit { note: hit.note, terms })
  if hit.spot is some(spot) {
    opened.show_match(spot.block, @search.index.first_match(hit.note, spot, terms))
  }

  @is_searching = false
  @move_to(opened)
}

fn App.move_to(edit self, take opened: Reader) {
  if @reader is some(current) { @trail.leave(current.visit) }
  @reader = opened
  @screen = :reader
}

pub fn App.follow(edit self, reference: Reference) {
  spec targets = (old @library).targets(reference)

  // If the name fits several notes, they're all offered, and the reader stays where it is.
  claim if targets.size > 1 {
    @choice?.notes == targets and @reader?.visit == (old @reader)?.visit and @trail == old @trail
  }

  claim if targets.size > 1 { @choice?.heading == reference.heading }
  claim if targets.size == 1 {
    has_opened(old self, self, targets[0]) and @is_at_section(reference.heading)
  }

  claim if targets.is_empty() { has_stayed(old self, self) }

  notes = @library.targets(reference)
  match notes {
    [] => @message = "No note has that name."
    [note] => @open(note, reference.heading)
    else => @choice = Choice { notes, heading: reference.heading }
  }
}

pub fn App.choose(edit self) {
  // It opens the note that was picked, and no other.
  claim @choice is none and match old @choice {
    some(offered) => has_opened(old self, self, offered.notes[offered.selected])
      and @is_at_section(offered.heading)
    none => has_stayed(old self, self)
  }

  choice = @choice.take() else return
  @open(choice.notes[choice.selected], choice.heading)
}

// `step` is 1 for the next match and -1 for the previous. With no current one, it goes to the
// first.
pub fn App.move_among_matches(edit self, step: Int) {
  claim @trail == old @trail and @visit()?.terms == (old self).visit()?.terms

  edit shown = @reader else return
  count = shown.matches.size
  if count == 0 { return @message.add("No search has matches here.") }

  wanted = shown.visit.current_match.map(index => index + step) else 0
  index = wanted.clamp(0, count - 1)
  shown.go_to_match(index)
  @message = "Match {(index + 1).with_commas()} of {count.with_commas()}"
  if wanted < index { @message.add(". This is the first match.") }
  if wanted > index { @message.add(". This is the last match.") }
}

pub fn App.go_back(edit self) {
  claim has_gone_to(old self, self, (old self).position() - 1)

  current = @reader?.visit else return
  previous = @trail.back(current) else return @message.add("This is the start of the trail.")
  @reader = Reader.new(@library, previous)
}

pub fn App.go_forward(edit self) {
  claim has_gone_to(old self, self, (old self).position() + 1)

  current = @reader?.visit else return
  next = @trail.forward(current) else return @message.add("This is the end of the trail.")
  @reader = Reader.new(@library, next)
}

pub fn App.jump_along_trail(edit self) {
  claim @trail_row is none and match old @trail_row {
    some(row) => has_gone_to(old self, self, row)
    none => has_stayed(old self, self)
  }

  position = @trail_row.take() else return
  current = @reader?.visit else return
  @reader = Reader.new(@library, @trail.jump(current, position))
}

pub fn App.start_filter(edit self) {
  claim has_stayed(old self, self)

  @finder.set_filter(@library.notes, "", @finder.tag_row)
  @screen = :filter
}

// The list, the tags, the search and the open note are all worked out from this library.
spec fn App.is_up_to_date(self) -> Bool {
  @finder.tags.value == filter.tag_tree(@library.notes)
    and @finder.matches == filter.matching(@library.notes, @finder.query, @finder.tag())
    and identical(@search.index.library.value, @library.value)
    and if @reader is some(shown) { identical(shown.library.value, @library.value) }
}

// Takes in what the folder now holds.
pub fn App.read_again(edit self, contents: Contents) {
  // With no notes, I keep all that I had.
  claim if contents.notes.is_empty() { identical(self, App { ..old self, message: @message }) }

  // Otherwise either no file has changed and nothing moves, or nothing is left of the old notes.
  claim if not contents.notes.is_empty() {
    (changes.is_unchanged((old @library).notes, contents.notes)
        and identical(self, App { ..old self, message: @message, problems: @problems }))
      or (identical(@library.value, Library.new(contents.notes)) and @is_up_to_date())
  }

  claim if not contents.notes.is_empty() { @problems.value == contents.problems }
  claim @finder.query == (old @finder).query and @search.typed == (old @search).typed

  if contents.notes.is_empty() {
    @message = reading_message.no_notes(contents.problems)
    return
  }

  found = changes.between(@library.notes, contents.notes)
  var losses = Losses {}
  if not found.is_empty() {
    library = Frozen.of(Library.new(contents.notes))
    @finder = @finder.carried_over(@library.notes, library.notes)
    @search = Search.new(library, @search.typed)
    losses = @carry_visits_over(library)
    @library = library
  }

  @problems = Frozen.of(contents.problems)
  @message = reading_message.read_again(found, losses, contents.problems.size)
}

// A visit holds positions in its library, so each has to be found again in the next.
fn App.carry_visits_over(edit self, next: Frozen<Library>) -> Losses {
  claim if @reader is some(shown) { identical(shown.library.value, next.value) }

  // The open note is the same file, on the same screen. If that has gone, no other is shown for it.
  claim if old @reader is some(former) {
    match changes.same_file(@library.notes, former.visit.note, next.notes) {
      some(note) => @visit()?.note == note and @screen == old @screen
      none => @screen is not :reader
    }
  }

  current = @reader.take() else return Losses {}
  steps = @trail.size()
  @trail = @trail.carried_over(current, next)
  var losses = Losses { steps: steps - @trail.size() }
  if changes.same_file(@library.notes, current.visit.note, next.notes) is some(note) {
    @reader = current.carried_over(next, note)
  } else {
    losses.open_file = @library.notes[current.visit.note].path
    if @screen is :reader { @screen = :finder }
    if @trail.take_nearest() is some(visit) { @reader = current.at(next, visit) }
  }

  losses
}
