// The program's state, and what the user can do to it. It knows nothing about keys or drawing.
import ./directory { NoteId }
import ./finder { Finder }
import ./library { Library, Reference }
import ./reader { Reader, Visit }
import ./trail { Trail }

// `search` is the finder with the cursor in its filter.
pub type Screen = finder | search | reader

// The notes that an ambiguous name could mean, and the section to open in the one that's chosen.
pub data Choice { notes: List<NoteId>, heading: Text?, selected: Size = 0 }

pub type App {
  // The state is copied for each key, so what's large is shared.
  pub readonly library: Frozen<Library>,
  // What was left out when the folder was read.
  pub readonly problems: Frozen<List<Text>>,
  pub finder: Finder,
  pub reader: Reader? = none,
  pub readonly trail: Trail = Trail.new(),
  pub screen: Screen = :finder,
  pub choice: Choice? = none,
  // The row that's selected in the list of the trail, while that's open.
  pub trail_row: Size? = none,
  pub shows_help: Bool = false,
  // Why the last key didn't do what it usually does.
  pub message: Text = "",
}

pub fn App.new(take library: Library, take problems: List<Text>) -> App {
  App {
    finder: Finder.new(library.notes),
    library: Frozen.of(library),
    problems: Frozen.of(problems),
  }
}

pub fn App.open(edit self, note: NoteId, heading: Str? = none) {
  var opened = Reader.new(@library, Visit { note })
  if heading is some(name) {
    match @library.notes[note].section(name) {
      some(section) => opened.show_block(section.start)
      none => @message = "This note has no section “{name}”."
    }
  }

  @move_to(opened)
}

// Opens the note that a reference is written in, with that reference selected.
pub fn App.open_source(edit self, reference: Reference) {
  place = reference.sentence.place
  var opened = Reader.new(@library, Visit { note: place.note })
  opened.show_block(place.block, reference.span.start)
  @move_to(opened)
}

fn App.move_to(edit self, take opened: Reader) {
  if @reader is some(current) { @trail.leave(current.visit) }
  @reader = opened
  @screen = :reader
}

pub fn App.follow(edit self, reference: Reference) {
  spec targets = (old @library).targets(reference)

  // If the name fits several notes, they're all offered, and the reader stays where it is.
  claim if targets.size > 1 {
    @choice?.notes == targets and @reader?.visit == (old @reader)?.visit and @trail == old @trail
  }

  claim if targets.size == 1 { @reader?.visit.note == targets[0] }

  notes = @library.targets(reference)
  match notes {
    [] => @message = "No note has that name."
    [note] => @open(note, reference.heading)
    else => @choice = Choice { notes, heading: reference.heading }
  }
}

pub fn App.choose(edit self) {
  choice = @choice.take() else return
  @open(choice.notes[choice.selected], choice.heading)
}

pub fn App.go_back(edit self) {
  current = @reader?.visit else return
  previous = @trail.back(current) else return @message.add("This is the start of the trail.")
  @reader = Reader.new(@library, previous)
}

pub fn App.go_forward(edit self) {
  current = @reader?.visit else return
  next = @trail.forward(current) else return @message.add("This is the end of the trail.")
  @reader = Reader.new(@library, next)
}

pub fn App.jump_along_trail(edit self) {
  position = @trail_row.take() else return
  current = @reader?.visit else return
  @reader = Reader.new(@library, @trail.jump(current, position))
}

pub fn App.search(edit self) {
  @finder.set_filter(@library.notes, "", @finder.tag_row)
  @screen = :search
}
