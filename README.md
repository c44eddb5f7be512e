# Linked Notes Reader

This program is for reading a folder of notes that refer to each other, such as a team's handbook, in
the terminal. You find a note by its title, its nickname or a nested tag, or by searching the text of
every note. It's shown with the sections that it embeds filled in. A side pane lists the sentences that
link to it, and then those that only mention it. You can follow either kind, and retrace your steps
along a trail. The program never changes your notes.

## Running it
Build the program, and give it a folder of notes. `sample` is a small one to try.

    stet build
    tmp/main sample

It starts with a list of the notes. It opens 5,000 of them (20 MB) in about a second.

### An example
1. Type `/deploys` and press Enter. That opens the note Deploys.
2. Press `n` twice to select its link to On call, and Enter to follow that link.
3. Press Tab to go to the side pane, and `m` to skip to the mentions. The first is in Ann Okafor, which
   calls On call by its nickname. Press Enter to open that note, with the word "rota" selected.
4. Press `b` twice to come back. The link to On call is still selected, and the top row shows your trail.

On a terminal of 80 columns and 24 rows, the screen is now this. Press `q` to quit.

     Deploys › On call › Ann Okafor
    ╭ Deploys ───────────────────────────────────────╮╭ Backlinks ─────────────────╮
    │ Deploys                                        ││ Links (2) ──────────────── │
    │ #ops/deploys                                   ││ Apollo                     │
    │                                                ││ Deploys#Rollback           │
    │ Ship small changes, early in the day.          ││                            │
    │                                                ││ On call                    │
    │ Rollback                                       ││ Deploys#Afterward          │
    │                                                ││                            │
    │ • Run ship undo.                               ││ Mentions (2) ───────────── │
    │ • Tell On call, even if it worked.             ││ Apollo Migration           │
    │                                                ││ Until the Apollo Migration │
    │ Afterward                                      ││ is over, the billing       │
    │                                                ││ service has no deploys on  │
    │ On call#Handover                               ││ Fridays.                   │
    │ ┃ Handover                                     ││                            │
    │ ┃                                              ││ Mercury                    │
    │ ┃ Say what's still open, and then read this:   ││ Deploys start here.        │
    │ ┃                                              ││                            │
    │ ┃ Deploys#Afterward                            ││                            │
    │ ┃ ┃ ↻ Stopped here: this embeds itself.        ││                            │
    │                                                ││                            │
    ╰────────────────────────────────────────────────╯╰────────────────────────────╯
    tab pane  n next link  enter follow  b back  t trail  / find  ? keys  q quit

## Keys
| Where | Key | Does |
|-|-|-|
| The list | `/` | Filters by parts of a title or nickname, and by `#nested/tag` |
| | `t`, `c` | Goes to the tree of tags; clears the filter and the tag |
| | Enter, Esc | Opens a note; returns to the open one |
| A note | ↑ ↓ `j` `k`, Space, PgUp, PgDn, Home, End | Scrolls, or moves in the side pane |
| | → ← `n` `p` | Selects a link or a mention |
| | Tab, `m` | Switches panes; skips to the side pane's mentions |
| | Enter | Follows what's selected, in either pane |
| | `b` or Backspace, `f`, `t` | Goes back; goes forward; lists the trail |
| | `/`, Esc | Finds another note; returns to the list |
| | `]`, `[` | Goes to the next or the previous match of the search that opened it |
| Both | `s` | Searches the text of every note |
| | `r` | Reads the folder again |
| | `?`, `q` | Lists the keys; quits |
| The search | ↑ ↓, PgUp, PgDn | Selects a result |
| | Enter, Esc | Opens it; returns to where you were |

## Searching
Press `s`, and type words, phrases in quotes or tags:

    ledger "ship undo" #ops

A note fits if it's under every unquoted #tag, and every term is somewhere in its text, its title or a
nickname. Text in double quotes is one term. Case, accents, spacing and Unicode's form are ignored,
and a term may be part of a word. What's searched is a note's own text as it's shown, so embedded text
is found only where it's written.

Each sentence in which a match starts is a result, and notes that have every term in one sentence come
first. Opening one shows the page's matches on blue, and the current one on magenta. They stay with
that step of the trail.

## Reading again
Nothing is read again until you press `r`, which usually takes about as long as starting does. A message
counts the notes that are new, changed and gone, the steps that it drops from the trail, and the files
that are left out. The list keeps its filter, its tag and its selected file, and the search keeps its
query. The open note and each step of the trail keep their file, the paragraph at their top and their
selected link, wherever those have moved. One that loses either says, when it's next shown, that its
note has changed. If the open note's file has gone, you're shown the list. If the folder can't be read,
or has no notes, you keep all that you had.

## Notes
A note is a `.md`, `.markdown` or `.txt` file, at any depth.

    ---
    aliases: [rota, pager]
    tags: [ops/on-call]
    ---
    # On call

    Link to [[Apollo]], to [[Deploys#Rollback|a section]] or to [[ops/Mercury]]. #ops/handbook

    ![[Deploys#Rollback]]

Its title is the `title:` in its front matter, or else a `# heading` that comes first and is the only
one of its level, or else the file's name. `aliases:` or `nicknames:` gives its nicknames. A link may
use any of those names, or a path. `![[…]]` embeds a note or a section. A tag takes in those below it,
so this note is under #ops.

Text that's indented four columns beyond the margin, its quote's mark or its list item's text is shown
and searched line by line, as it's written. It has to follow a blank line, a heading, a rule, a closing
fence or a line that ends in a colon. Unlike in a fence, its links, embeds, tags and mentions count.

NOTES.md has the finer rules.

## Limits
- A file is read as UTF-16 only if it begins with a UTF-16 byte order mark, of either order. Any other
  is read as UTF-8, so UTF-16 without its mark is garbled, as are the accents of Windows-1252. Neither
  is counted as left out.
- A `---` rule on a note's first line reads as front matter, as far as the next `---`. A line of `...`
  doesn't close front matter.
- Directly under a line of text that doesn't end in a colon, an indented line may just be a wrapped
  sentence, so it's joined. A command there, or in running text, needs backticks to keep its `*` and `_`.
- Directly under a heading, a rule, a fence or a colon, a line that starts with `|` is a table row,
  however far it's indented, so it loses its indent and its emphasis marks. After a blank line it
  starts an indented block.
- A line of tildes starts code, in a .txt note too, and even if it's meant as an underline.
- Markdown links such as `[x](Deploys.md)`, and relative ones such as `[[../Deploys]]`, lead to no note.
- A table needs a bar at the start of each row, or else it's run together as a paragraph.
- `**bold *both***`, and emphasis inside a word, as in `これは**重要**です`, keep their asterisks, so a
  search for a phrase that runs over them finds nothing.
- Wrapped lines are joined with a space, in Chinese and Japanese too, so a word that's split over two
  is neither found nor mentioned.
- A tag in the text ends at a mark such as `.` or `+`, so `#node.js` is #node, and a search for it as
  it's written finds nothing. A number in `tags:` is in the tree and the filter, but the search reads
  `#2024` as a term.
- An apostrophe joins a name to its neighbor, except in a final 's, so "d'Apollo" doesn't mention Apollo.
- A file that's away for one `r` loses its steps of the trail for good, and a note that's empty for one
  loses its place.
- `r` is slower with a long trail of large pages: 5 to 11 seconds after 100 visits to one of 1 MB.
- A title or a nickname of more than 200 characters is never mentioned, and so never beats a shorter
  one. It's still shown, found by the filter and reached by links.
- A tag of more than 20 levels counts as its first 20, in the tree and the filter. Its note shows it as
  it's written.
- There's no dictionary for Korean, Thai or hiragana. A Korean or Thai name is mentioned only between
  spaces or marks, and a hiragana one even inside a longer word.
- With NO_COLOR set, matches are only in italics, and the current one is bold too.

## What's proved and what's only tested
A proved rule holds for every input, and a tested one for the inputs that were tried. A "plain version"
is a second, simple program in the tests, whose answers are compared with the real ones.

The proofs start from the notes as they were parsed, and stop before anything is drawn. They don't rule
out a crash, nor a hang anywhere but in filling in embeds. So all of this is only tested:
- Every note is loaded or reported, even on a simulated disk that fails.
- A file is decoded and split into blocks rightly, with its indented blocks as they're written.
- Its markup, links, headings, names and tags are found, and so are its sections and sentences.
- Names are compared and measured rightly, and case, accents, spacing and Unicode's form are ignored
  where they should be.
- The screen is drawn rightly, and each key does its job.

The limits in package.stet let the program read the folder and change nothing. They're enforced as it
runs.

### Backlinks
- **Proved:** No note that was read is lost.
- **Proved:** A paragraph is listed among a note's links just when it has a link that leads there.
- **Proved:** A note's mentions are just those that were found in other notes, in sentences that don't
  also link to it.
- **Proved:** The side pane has each of the open note's backlinks once, links first, and each can be
  selected. Each entry has a link or a mention to show, as its group says.

### Links and ambiguous names
- **Proved:** A link leads to all the notes that have its name, once each, and to no others. So does a
  mention, counting only titles and nicknames of up to 200 characters.
- **Proved:** Following a name that fits several notes offers them all, and doesn't move. Choosing opens
  the one that was picked.
- **Proved:** A link to a section that the note has opens at its heading.

### Mentions
- **Proved:** No two mentions that are found in a paragraph overlap, and none starts or ends inside an
  e-mail address.
- **Proved:** The step that decides between overlapping titles drops one only for another that overlaps
  it and is at least as long.
- **Only tested:** Every mention is found and recorded, each is whole words, and the earlier of two as
  long wins. Finding them is compared with two plain versions.

### Embeds
- **Proved:** Filling in embeds never goes on for ever.
- **Proved:** A page is the note's own blocks in order, with a notice or the whole source in each embed.
- **Proved:** An embed stops with the notice that it embeds itself just when it leads back to one that
  it's inside. A missing note, a missing section and an ambiguous name each get their own notice.
- **Proved:** Every other embed is filled in, unless its source was filled in further up.
- **Only tested:** Repeats stop only at 200 KB. That's compared with a plain version.

### The trail
- **Proved:** However a note is opened, the position that you left goes on the trail.
- **Proved:** Back, forward and a jump each give back that very position, with its search terms and its
  current match, and lose no other.
- **Proved:** A page's matches depend only on its own step, and only the search opens a note with any.
- **Only tested:** The screen then looks as it did. That's compared with a plain list of screens.

### The filter
- **Proved:** It lists just the notes that are under the chosen tag and fit every word, once each.
- **Proved:** The tree has every tag and its ancestors. Each count is the number of notes that choosing
  the tag lists, with nothing typed.
- **Only tested:** What's typed is split into words rightly, and the list and the tree are in order.
  Those are compared with plain versions.

### The search
- **Proved:** It lists just the notes that are under every tag and have every term, and none for an
  empty query.
- **Proved:** In those notes, it lists each sentence in which a match starts, once, and no other. A note
  with no such sentence is listed alone.
- **Proved:** The results are never left over from an earlier query.
- **Only tested:** The query is read rightly, the results are in order, and their notes are counted
  rightly. Those are compared with a plain version.
- **Only tested:** The right characters are highlighted, a long sentence is cut around its first match,
  and opening it shows that match as the current one.

### Reading again
- **Proved:** If `r` finds no notes, only the message changes.
- **Proved:** If any note is new, changed or gone, then the list, the tags, the search and the open note
  all come from just the notes that a fresh start would have.
- **Proved:** What's typed in the filter and the search is kept.
- **Only tested:** You keep all that you had if the folder can't be read, and the message is right.
- **Only tested:** You keep your place, or are told that it's lost. That includes the chosen tag, the top
  paragraph and what's selected. Three steps of it are proved, but not that `r` puts them together
  rightly, nor which text counts as reading as before:
  - The open note's file is found again, and the trail loses just the steps whose files have gone.
  - A page that reads as before keeps its current match.
  - A selected link stays at the same spot of a paragraph that reads as before, or is marked as lost.

### Checking it yourself
`stet prove` checks the proofs, and `stet test --scripts` runs the tests. Those include the scripts in
test/, which run the built program on a terminal, once with 5,000 notes.
