// Helpers that build a library for a test.
import ./directory { NoteId }
import ./library { Library }
import ./note

// Each file is a path and its text.
pub fn library_of(files: [(Str, Str)]) -> Library {
  Library.new(files.map(((path, text)) => note.parse(path, text)))
}

pub fn id_of(library: Library, path: Str) -> NoteId {
  library.notes.find_where(each => each.path == path) else panic("no note is at {path}")
}
