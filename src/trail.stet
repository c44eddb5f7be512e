// The visits before and after the current one, which the reader holds.
import ./changes
import ./library { Library }
import ./note { Note }
import ./reader { Reader, Visit }

// In both lists, the visit that's nearest to the current one comes last.
pub type Trail { pub readonly earlier: List<Visit> = [], pub readonly later: List<Visit> = [] }

pub fn Trail.new() -> Trail { Trail {} }

pub fn Trail.size(self) -> Size { @earlier.size + @later.size }

// Going somewhere new drops the way forward, as in a browser.
pub fn Trail.leave(edit self, current: Visit) {
  @earlier.push(current)
  @later.clear()
}

pub fn Trail.back(edit self, current: Visit) -> Visit? {
  previous = try @earlier.pop()
  @later.push(current)
  previous
}

pub fn Trail.forward(edit self, current: Visit) -> Visit? {
  next = try @later.pop()
  @earlier.push(current)
  next
}

// Returns the trail for a later reading. Each visit is carried over as if `current` showed it.
pub fn Trail.carried_over(self, current: Reader, next: Frozen<Library>) -> Trail {
  claim follows_files(@earlier, current.library.notes, result.earlier, next.notes)
  claim follows_files(@later, current.library.notes, result.later, next.notes)

  Trail { earlier: carry_over(@earlier, current, next), later: carry_over(@later, current, next) }
}

// Says that just the visits whose files have gone are dropped, and that the others keep their
// files.
spec fn follows_files(former: [Visit], before: [Note], visits: [Visit], after: [Note]) -> Bool {
  visits.map(visit => visit.note)
    == former.filter_map(visit => moved_note(before, visit.note, after))
}

spec fn moved_note(before: [Note], id: Size, after: [Note]) -> Size? {
  path = (try before.get(id)).path
  after.find_where(each => each.path == path)
}

fn carry_over(visits: [Visit], current: Reader, next: Frozen<Library>) -> List<Visit> {
  claim follows_files(visits, current.library.notes, result, next.notes)

  var carried = List<Visit>()
  for index, visit in visits {
    invariant follows_files(visits[..index], current.library.notes, carried, next.notes)

    note = changes.same_file(current.library.notes, visit.note, next.notes) else continue
    carried.push(current.at(current.library, visit).carried_over(next, note).visit)
  }

  carried
}

// Removes the visit that takes the place of a current one that has gone.
pub fn Trail.take_nearest(edit self) -> Visit? { @earlier.pop() else @later.pop() }

// Returns every visit, oldest first.
pub fn Trail.visits(self, current: Visit) -> List<Visit> {
  @earlier + [current] + @later.reversed()
}

// Goes back or forward to a position in `visits`.
pub fn Trail.jump(edit self, current: Visit, position: Size) -> Visit {
  require position <= @earlier.size + @later.size
  claim result == (old self).visits(current)[position]

  // Only the position changes, so the whole trail can still be walked.
  claim @earlier.size == position and @visits(result) == (old self).visits(current)

  all = @visits(current)
  (@earlier, @later) = (all[..position], all[position + 1..].reversed())
  all[position]
}

fn can_return(trail: Trail, here: Visit, there: Visit) -> Bool {
  var walked = trail
  walked.leave(here)
  returned_to = walked.back(there)
  returned_to == here and walked.earlier == trail.earlier
}

// Going back returns to the very spot that was left, with the way back from there as it was.
claim every trail: Trail, here: Visit, there: Visit {
  if can_return(trail, here, there) returns answer { answer }
}

fn can_undo_back(trail: Trail, here: Visit) -> Bool {
  var walked = trail
  previous = walked.back(here) else return trail.earlier.is_empty() and walked == trail
  returned_to = walked.forward(previous)
  returned_to == here and walked == trail
}

// Going forward undoes going back.
claim every trail: Trail, here: Visit { can_undo_back(trail, here) }
