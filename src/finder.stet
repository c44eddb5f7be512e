// The state of the screen on which a note is chosen.
import ./changes
import ./directory { NoteId }
import ./filter { Tag }
import ./note { Note }

pub type Finder {
  pub readonly tags: Frozen<List<Tag>>,
  pub readonly query: Text = "",
  // Row 0 is all the notes, and the tags come after it.
  pub readonly tag_row: Size = 0,
  pub readonly matches: List<NoteId>,
  // A position in `matches`.
  pub selected: Size = 0,
}

pub fn Finder.new(notes: [Note]) -> Finder {
  claim result.matches == filter.matching(notes, result.query, result.tag())

  Finder { tags: Frozen.of(filter.tag_tree(notes)), matches: filter.matching(notes, "", none) }
}

pub fn Finder.tag(self) -> Str? { @tags.value.get(@tag_row - 1)?.key }

pub fn Finder.chosen(self) -> NoteId? { @matches.get(@selected) }

// A change of filter selects the best match.
pub fn Finder.set_filter(edit self, notes: [Note], query: Str, tag_row: Size) {
  // The list is never left over from another filter.
  claim @query == query and @tag_row == tag_row
  claim if old @matches == filter.matching(notes, old @query, (old self).tag()) {
    @matches == filter.matching(notes, query, @tag())
  }

  if query == @query and tag_row == @tag_row { return }
  (@query, @tag_row, @selected) = (query, tag_row, 0)
  @matches = filter.matching(notes, query, @tag())
}

// Returns the finder for a later reading of the notes. It has the same filter, and the same tag and
// selected file if they're still there.
pub fn Finder.carried_over(self, before: [Note], after: [Note]) -> Finder {
  // Nothing in the tree or the list is left over from the earlier reading.
  claim result.query == @query and result.tags.value == filter.tag_tree(after)
  claim result.matches == filter.matching(after, @query, result.tag())

  var next = Finder.new(after)
  position = next.tags.value.find_where(each => each.key[..] == @tag())
  next.set_filter(after, @query, position.map(at => at + 1) else 0)
  if @chosen() is some(chosen) and changes.same_file(before, chosen, after) is some(id) {
    next.selected = next.matches.find(id) else 0
  }

  next
}
