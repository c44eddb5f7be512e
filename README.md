# Linked Notes Reader

Reads a folder of interlinked notes in the terminal. It filters them by title and nested tag, and
shows a note with the sections that it embeds filled in. A side pane lists the sentences that link to
the note, and then those that only mention it. You can follow either kind, and retrace your steps.

    stet build
    tmp/main sample

Give it your own folder in place of `sample`. It opens 5,000 notes (20 MB) in about a second.

## Keys
| Where | Key | Does |
|-|-|-|
| The list | `/` | Filters by parts of a title or nickname, and by `#nested/tag` |
| | `t`, `c` | Goes to the tree of tags; clears the filter and the tag |
| | Enter, Esc | Opens a note; returns to the open one |
| A note | ↑ ↓ `j` `k`, Space, PgUp, PgDn, Home, End | Scrolls, or moves in the side pane |
| | → ← `n` `p` | Selects a link or a mention |
| | Tab, `m` | Switches panes; skips to the side pane's mentions |
| | Enter | Follows what's selected, in either pane |
| | `b` or Backspace, `f`, `t` | Goes back; goes forward; lists the trail |
| | `/`, Esc | Finds another note; returns to the list |
| Both | `?`, `q` | Lists the keys; quits |

## Notes
A note is a `.md`, `.markdown` or `.txt` file, at any depth.

    ---
    aliases: [rota, pager]
    tags: [ops/on-call]
    ---
    # On call

    Link to [[Apollo]], to [[Deploys#Rollback|a section]] or to [[ops/Mercury]]. #ops/handbook

    ![[Deploys#Rollback]]

Its title is the `title:` in its front matter, or else a `# heading` that comes first and is the only
one of its level, or else the file's name. `aliases:` or `nicknames:` gives its nicknames. A link may
use any of those names, or a path. `![[…]]` embeds a note or a section. NOTES.md has the finer rules.

## What's proved
- **Backlinks.** Every link that was found, and resolves to a note, is among that note's backlinks,
  and nothing else is listed as a link. The same goes for mentions in other notes, apart from
  sentences that already link. Finding links and sentences in the text is only tested.
- **Ambiguity.** Looking up a name gives all the notes that were filed under it, and no others.
  Following a name that has several offers them all, and doesn't move. Which names a note has is only
  tested.
- **Overlaps.** No two mentions overlap, and one is dropped only for another that overlaps it and is
  at least as long. Finding whole words and measuring them is only tested, against a plain version.
- **Embeds.** Filling in a note's embeds never goes on for ever. What's filled in, and where the
  notice appears, is only tested, against a plain version.
- **The trail.** It gives back the very position that was left, and forward undoes back. That the
  screen then looks the same is only tested.

The limits in package.stet, which are enforced as the program runs, let it read the folder and change
nothing. Loading, filtering, drawing and the keys are only tested. The scripts in test/ run the built
program on a terminal, once with 5,000 notes.
