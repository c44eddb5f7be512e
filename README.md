# Linked Notes Reader

Reads a folder of interlinked notes in the terminal. It filters them by title and nested tag, and
shows a note with the sections that it embeds filled in. A side pane lists the sentences that link to
the note, and then those that only mention it. You can follow either kind, and retrace your steps.
It also searches the text of every note.

    stet build
    tmp/main sample

Give it your own folder in place of `sample`. It opens 5,000 notes (20 MB) in about a second.

## Keys
| Where | Key | Does |
|-|-|-|
| The list | `/` | Filters by parts of a title or nickname, and by `#nested/tag` |
| | `t`, `c` | Goes to the tree of tags; clears the filter and the tag |
| | Enter, Esc | Opens a note; returns to the open one |
| A note | ↑ ↓ `j` `k`, Space, PgUp, PgDn, Home, End | Scrolls, or moves in the side pane |
| | → ← `n` `p` | Selects a link or a mention |
| | Tab, `m` | Switches panes; skips to the side pane's mentions |
| | Enter | Follows what's selected, in either pane |
| | `b` or Backspace, `f`, `t` | Goes back; goes forward; lists the trail |
| | `/`, Esc | Finds another note; returns to the list |
| | `]`, `[` | Goes to the next or the previous match of the search that opened it |
| Both | `s` | Searches the text of every note |
| | `r` | Reads the folder again |
| | `?`, `q` | Lists the keys; quits |
| The search | ↑ ↓, PgUp, PgDn | Selects a result |
| | Enter, Esc | Opens it; returns to where you were |

## Searching
    ledger "ship undo" #ops

A note fits if it's under every unquoted #tag, and every term is somewhere in its text, its title or a
nickname. Text in double quotes is one term. Case, accents, spacing and Unicode's form are ignored,
and a term may be part of a word. What's searched is a note's own text as it's shown, so embedded text
is found only where it's written.

Each sentence in which a match starts is a result, and notes that have every term in one sentence come
first. Opening one shows the page's matches on blue, and the current one on magenta. They stay with
that step of the trail.

## Reading again
Nothing is read again until you press `r`, which usually takes about as long as starting does. A message
counts the notes that are new, changed and gone, the steps that it drops from the trail, and the files
that are left out. The list keeps its filter, its tag and its selected file, and the search keeps its
query. The open note and each step of the trail keep their file, the paragraph at their top and their
selected link, wherever those have moved. One that loses either says, when it's next shown, that its
note has changed. If the open note's file has gone, you're shown the list. If the folder can't be read,
or has no notes, you keep all that you had.

## Notes
A note is a `.md`, `.markdown` or `.txt` file, at any depth.

    ---
    aliases: [rota, pager]
    tags: [ops/on-call]
    ---
    # On call

    Link to [[Apollo]], to [[Deploys#Rollback|a section]] or to [[ops/Mercury]]. #ops/handbook

    ![[Deploys#Rollback]]

Its title is the `title:` in its front matter, or else a `# heading` that comes first and is the only
one of its level, or else the file's name. `aliases:` or `nicknames:` gives its nicknames. A link may
use any of those names, or a path. `![[…]]` embeds a note or a section.

Text that's indented four columns beyond the margin, its quote's mark or its list item's text is shown
and searched line by line, as it's written. It has to follow a blank line, a heading, a rule, a closing
fence or a line that ends in a colon. Unlike in a fence, its links, embeds, tags and mentions count.
A tag takes in those below it, so `#ops` finds the note above. NOTES.md has the finer rules.

## Limits
- A file is read as UTF-16 only if it begins with a UTF-16 byte order mark, of either order. Any other
  is read as UTF-8, so UTF-16 without its mark is garbled, as are the accents of Windows-1252. Neither
  is counted as left out.
- A `---` rule on a note's first line reads as front matter, as far as the next `---`. A line of `...`
  doesn't close front matter.
- Directly under a line of text that doesn't end in a colon, an indented line may just be a wrapped
  sentence, so it's joined. A command there, or in running text, needs backticks to keep its `*` and `_`.
- Directly under a heading, a rule, a fence or a colon, a line that starts with `|` is a table row,
  however far it's indented, so it loses its indent and its emphasis marks. After a blank line it
  starts an indented block.
- A line of tildes starts code, in a .txt note too, and even if it's meant as an underline.
- Markdown links such as `[x](Deploys.md)`, and relative ones such as `[[../Deploys]]`, lead to no note.
- A table needs a bar at the start of each row, or else it's run together as a paragraph.
- `**bold *both***`, and emphasis inside a word, as in `これは**重要**です`, keep their asterisks, so a
  search for a phrase that runs over them finds nothing.
- Wrapped lines are joined with a space, in Chinese and Japanese too, so a word that's split over two
  is neither found nor mentioned.
- A tag in the text ends at a mark such as `.` or `+`, so `#node.js` is #node, and a search for it as
  it's written finds nothing. A number in `tags:` is in the tree and the filter, but the search reads
  `#2024` as a term.
- An apostrophe joins a name to its neighbor, except in a final 's, so "d'Apollo" doesn't mention Apollo.
- A file that's away for one `r` loses its steps of the trail for good, and a note that's empty for one
  loses its place.
- `r` is slower with a long trail of large pages: 5 to 11 seconds after 100 visits to one of 1 MB.
- A title or a nickname of more than 200 characters is never mentioned, and so never beats a shorter
  one. It's still shown, found by the filter and reached by links.
- A tag of more than 20 levels counts as its first 20, in the tree and the filter. Its note shows it as
  it's written.
- There's no dictionary for Korean, Thai or hiragana. A Korean or Thai name is mentioned only between
  spaces or marks, and a hiragana one even inside a longer word.
- With NO_COLOR set, matches are only in italics, and the current one is bold too.

## What's proved
The proofs start from the notes as they were parsed, and stop before anything is drawn. So reading a
file is only tested: decoding it, splitting it into paragraphs and lists, telling its text from its
markup, keeping indented blocks as they're written, and finding its links, headings, names and tags.
So are which names count as the same, and how long a name is. The proofs don't rule out a crash, nor a
hang anywhere but in filling in embeds.

- **Backlinks.** No note is lost from the library. A paragraph has a sentence among a note's links
  just when one of its own links leads to that note. Every mention that was found in another note is
  listed too, unless its sentence already links, and nothing else is. Finding and recording mentions is
  only tested, and so is where a sentence starts and ends.
- **The side pane.** It holds the open note's backlinks, each once. Its numbering reaches them all,
  links first, and each entry has a link or a mention of that note to show, as its group says.
- **Ambiguity.** A link leads to all the notes that have its name, once each, and to no others. So
  does a mention, by titles and nicknames of up to 200 characters alone. Following a name that has
  several offers them all, and doesn't move. Choosing opens the note that was picked.
  A link to a section that the note has opens at its heading, with or without a choice.
- **Overlaps.** No two mentions that are found in a paragraph overlap. The step that decides between
  them drops one only for another that overlaps it and is at least as long. That every title in the
  text reaches that step is only tested, as are finding whole words, measuring titles and breaking
  ties, against two plain versions, one with punctuation, accents and links.
- **E-mail addresses.** No mention that's found in a paragraph starts or ends inside an address. That
  a name beside an address, or one that takes in all of it, is still found is only tested.
- **Embeds.** Filling them in never goes on for ever. A page is the note's own blocks in order, with
  either a notice or the whole source inside each embed, and nothing else. The notice that something
  embeds itself appears just where an embed leads back to one that it's inside. A missing note, a
  missing section and an ambiguous name each get their own notice. Every other embed is filled in,
  unless its source was filled in further up. That repeats stop only at 200 KB is only tested, against
  a plain version, and so is where a section starts and ends.
- **The trail.** Opening a note from the list, a link, a choice, the side pane or the search puts the
  position that was left on the trail. Back, forward and a jump each give back that very position, with
  its search terms and its current match, and lose no other. A page's matches depend only on its own
  step, and only the search opens a note that has any. That the screen then looks the same is only
  tested, against a plain list of screens.
- **The filter.** It lists just the notes that are under the chosen tag and fit every word, once
  each. A tag takes in those that continue it after a slash. The tree has every tag and its ancestors,
  and each count is the number of notes that choosing the tag lists, with nothing typed. Splitting the
  query into words, ignoring case, accents and Unicode's form, and the order of the list and the tree
  are only tested, all but the form against plain versions.
- **The search.** It lists just the notes that are under every tag and have every term. Of those, it
  lists each sentence in which a match starts, once, and no other, or else the note alone. Every match
  in their text starts in a listed sentence. The results are always those of what's typed. Reading the
  query, ignoring case, accents and spacing, where a sentence starts and ends, the order of the results
  and the count of notes are only tested, against a plain version. Which characters are highlighted, how
  a sentence is cut, that the current match is its first and is in view, and that Unicode's form makes no
  difference are only tested too.
- **Reading again.** If `r` finds no notes, only the message changes. If it finds that any note is new,
  changed or gone, then the list, the tags, the search and the open note all come from just the notes
  that a fresh start would have. What's typed in the filter and the search is kept. Keeping all when the
  folder can't be read is only tested, as are the message's counts.
- **Keeping your place after `r`.** This is only tested as a whole, including the chosen tag, the
  scrolling, what stays selected, and that nothing moves if nothing has changed. Some of its parts are
  proved, but not that `r` puts them together rightly. Those parts find the open note's file again, drop
  just the trail's steps whose files have gone, keep the current match on a page that reads as before,
  and either keep a selection at the same spot of a paragraph that reads as before, or mark it as lost.
  Finding the top paragraph again, and telling you of a loss, are only tested.

The limits in package.stet, which are enforced as the program runs, let it read the folder and change
nothing. That every note is loaded or reported is only tested, on a simulated disk that fails. Drawing,
and which key does what, are only tested. The scripts in test/ run the built program on a terminal,
once with 5,000 notes.
