// Reads the notes in a folder and those below it.
import io
import ./note { Note }

// `problems` has a line for each file or folder that had to be left out.
pub data Contents { notes: List<Note> = [], problems: List<Text> = [] }

// It fails only if the folder itself can't be listed.
pub fn load(folder: Path) -> Contents {
  var contents = Contents {}
  contents.add_folder(folder, "")

  // If the folder was moved partway through, or a signal stopped the reading, then this fails too.
  // The rest of the notes would otherwise seem to have gone.
  if not contents.problems.is_empty() { _ = io.list_names(folder) }
  contents
}

// Each name is looked up by itself, since one failed lookup would make `io.walk` lose a whole
// folder.
fn Contents.add_folder(edit self, folder: Path, prefix: Str) fails io.Error {
  for name in io.list_names(folder) {
    if name.starts_with(".") { continue }
    path: Path = "{folder}/{name}"
    below = "{prefix}{name}"
    {
      match io.stat_no_follow(path)?.kind {
        some(:folder) => @add_folder(path, "{below}/")
        some(:file) if is_note(name) => @notes.push(note.parse(below, decode(io.read(path))))
        some(:link) => @problems.push("{below}: symbolic links aren't followed")
        some(_) => if is_note(name) { @problems.push("{below}: it isn't a regular file") }
        // It may have been a folder of notes, so it's reported whatever its name.
        none => @problems.push("{below}: it's listed, but can't be found")
      }
    } catch e {
      @problems.push("{below}: {e.reason}")
    }
  }
}

fn is_note(path: Str) -> Bool {
  path.lower_ascii().cut_last('.').1 is some("md" | "markdown" | "txt")
}

// A file is UTF-8, unless it begins with UTF-16's byte order mark.
fn decode(bytes: [u8]) -> Text {
  is_big_endian = match bytes {
    [0xfe, 0xff, ..] => true
    [0xff, 0xfe, ..] => false
    else => return bytes.utf8_lossy()
  }

  units = bytes[2..].chunks(2).map(pair => {
    unit = if is_big_endian { pair.be16(0) } else { pair.le16(0) }
    unit else 0xfffd  // An odd last byte shows as �.
  })

  Text.from_utf16(units)
}
