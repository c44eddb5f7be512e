// The program's state, and what the user can do to it. It knows nothing about keys or drawing.
import ./directory { NoteId }
import ./finder { Finder }
import ./library { Library, Reference }
import ./reader { Reader, Visit }
import ./trail { Trail }

// `search` is the finder with the cursor in its filter.
pub type Screen = finder | search | reader

pub type App {
  // The state is copied for each key, so what's large is shared.
  pub readonly library: Frozen<Library>,
  // What was left out when the folder was read.
  pub readonly problems: Frozen<List<Text>>,
  pub finder: Finder,
  pub reader: Reader? = none,
  pub readonly trail: Trail = Trail.new(),
  pub screen: Screen = :finder,
  // Why the last key didn't do what it usually does.
  pub message: Text = "",
}

pub fn App.new(take library: Library, take problems: List<Text>) -> App {
  App {
    finder: Finder.new(library.notes),
    library: Frozen.of(library),
    problems: Frozen.of(problems),
  }
}

pub fn App.open(edit self, note: NoteId, heading: Str? = none) {
  var opened = Reader.new(@library, Visit { note })
  if heading is some(name) {
    match @library.notes[note].section(name) {
      some(section) => opened.show_block(section.start)
      none => @message = "This note has no section “{name}”."
    }
  }

  @move_to(opened)
}

fn App.move_to(edit self, take opened: Reader) {
  if @reader is some(current) { @trail.leave(current.visit) }
  @reader = opened
  @screen = :reader
}

pub fn App.follow(edit self, reference: Reference) {
  match @library.targets(reference) {
    [] => @message = "No note has that name."
    [note] => @open(note, reference.heading)
    else => @message = "Several notes have that name."
  }
}

pub fn App.go_back(edit self) {
  current = @reader?.visit else return
  previous = @trail.back(current) else return @message.add("This is the start of the trail.")
  @reader = Reader.new(@library, previous)
}

pub fn App.go_forward(edit self) {
  current = @reader?.visit else return
  next = @trail.forward(current) else return @message.add("This is the end of the trail.")
  @reader = Reader.new(@library, next)
}

pub fn App.search(edit self) {
  @finder.set_filter(@library.notes, "", @finder.tag_row)
  @screen = :search
}
