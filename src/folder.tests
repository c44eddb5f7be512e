import file_details
import sim
import system { FakeDisk }
import tasks
import ./backlinks
import ./library { Library }

with Fs, Disk, FileInfo, FileControl = FakeDisk.new()

fn add_files(names: [Str]) {
  for name in names { Fs.files["notes/{name}"] = copy "Text".bytes }
}

test "notes are found at any depth, but not hidden ones or other files" {
  add_files([
    "a.md", "b/c/d.TXT", "e.markdown", "f.png", "md", ".g.md", ".git/h.md", "b/.trash/i.md",
  ])
  contents = load("notes")
  expect contents.notes.map(each => each.path) == ["a.md", "b/c/d.TXT", "e.markdown"]
  expect contents.problems.is_empty()
}

test "a bad byte doesn't lose the note" {
  Fs.files["notes/a.md"] = concat(["caf", [0xe9], " [[b]]"])
  expect load("notes").notes[0].blocks[0].prose.text == "caf\u{fffd} b"
}

test "what can't be read is reported, and the rest is loaded" {
  add_files(["a.md", "b.md", "locked/c.md"])
  file_details.make_symlink("a.md", "notes/link.md")
  Fs.denied = ["notes/b.md", "notes/locked"]
  contents = load("notes")
  expect contents.notes.map(each => each.path) == ["a.md"]
  expect contents.problems.sorted() == [
    "b.md: access is denied",
    "link.md: symbolic links aren't followed",
    "locked: access is denied",
  ]
}

test "a pipe with a note's name is reported, and isn't opened" {
  add_files(["a.md"])
  for name in ["pipe.md", "pipe"] { file_details.make_pipe("notes/{name}", 0o600) }
  contents = load("notes")
  expect contents.notes.map(each => each.path) == ["a.md"]
  expect contents.problems == ["pipe.md: it isn't a regular file"]
}

test "whatever fails, each note is loaded whole, or it or its folder is reported" {
  paths: List<Text> = ["a.md", "b/c.md", "b/d/e.md", "f.md"]
  add_files(paths.map(path => path[..]))
  contents = simulate(() => load("notes")) catch _ { return }  // main reports this failure.
  reported = contents.problems.map(problem => "{problem.cut(':').0}/")
  for path in paths {
    is_loaded = contents.notes.has(note.parse(path, "Text"))
    expect is_loaded != reported.any(prefix => "{path}/".starts_with(prefix))
  }
}

test "a missing folder is a failure" {
  expect load("notes") fails io.Error { reason: :missing, .. }
}

test "a name that's listed but can't be found is reported" {
  add_files(["a.md"])
  Fs.list.answer_next(:ok(["a.md", "gone"]))
  expect load("notes").problems == ["gone: it's listed, but can't be found"]
}

test "a folder that's moved once it has been listed is a failure" {
  Fs.list.answer_next(:ok(["a.md", "b.md"]))
  expect load("notes") fails io.Error { reason: :missing, .. }
}

test "a reading that's stopped partway is a failure, and leaves no note out" {
  add_files(["a.md", "b.md", "c/d.md"])
  contents = simulate(() => tasks.limit_waits(1ms * Sim.below(100), () => load("notes"))) catch _ {
    return
  }

  expect not contents.problems.any(problem => problem.contains("it was stopped"))
}

type ByteOrder = little | big

// Returns a file of these UTF-16 code units, with its mark.
fn marked(units: [u16], order: ByteOrder) -> List<u8> {
  var bytes = List<u8>()
  for unit in [u16(0xfeff)] + units {
    if order is :little { bytes.put_le16(unit) } else { bytes.put_be16(unit) }
  }

  bytes
}

fn loaded(bytes: [u8]) -> Note {
  Fs.files["notes/Win.txt"] = copy bytes
  load("notes").notes[0]
}

fn shown(read_note: Note) -> List<Text> { read_note.blocks.map(block => block.prose.text) }

test "a note in UTF-16 is read, even with an odd last byte, and its links are backlinks" {
  (odd_byte, end) = each(("", ""), ("A", " \u{fffd}"))
  units = "Ask [[Ann]] at the café 🙂.\r\n".to_utf16()
  add_files(["Ann.md"])
  Fs.files["notes/Big.txt"] = marked(units, :big)
  Fs.files["notes/Win.txt"] = concat([marked(units, :little), odd_byte])
  library = Library.new(load("notes").notes)
  expect shown(library.notes[1]) == ["Ask Ann at the café 🙂."]
  expect shown(library.notes[2]) == ["Ask Ann at the café 🙂.{end}"]
  found = backlinks.find(library, 0)
  expect found.linking.size == 2 and found.mentioning.is_empty()
}

test "a file of a byte order mark alone is an empty note" {
  empty = loaded(marked([], each(ByteOrder.all)))
  expect empty.title == "Win" and empty.blocks.is_empty()
}

const full_note = "---\r\naliases: [Zoë]\r\n---\r\n# 東京\r\n[[Ann#Desk]] and Ann. #ops/é"

test "a note is the same in UTF-8 and in marked UTF-16" (rest: Text, order: ByteOrder) {
  for start in ["", full_note, "\u{feff}", "\u{fffe}"] {
    text = start + rest
    expect loaded(marked(text.to_utf16(), order)) == loaded(text)
  }
}

type Surrogate = u16 where 0xd800 <= it <= 0xdfff

test "in UTF-16, half a surrogate pair, or an odd last byte, spoils nothing else" (
  before: Text,
  half: Surrogate,
  after: Text,
  odd_byte: u8,
  order: ByteOrder,
) {
  bytes = marked(before.to_utf16() + [u16(half)] + after.to_utf16(), order)
  expect loaded(bytes) == loaded("{before}\u{fffd}{after}")
  expect loaded(bytes + [odd_byte]) == loaded("{before}\u{fffd}{after}\u{fffd}")
}

test "a file without UTF-16's byte order mark is UTF-8" (rest: List<u8>) {
  starts: List<List<u8>> = [['A', 0], [0, 'A'], [0xff, 0xff], [0xfe, 0xfe], [' ', 0xff, 0xfe]]
  for start in starts {
    for bytes in [start + rest, copy start[..1]] {
      expect loaded(bytes) == note.parse("Win.txt", bytes.utf8_lossy())
    }
  }
}
