# Reviews

## 2027-01-07, of 411eb03

### What was tried
All of it was with the built program, on a terminal.
- `r` after the folder was moved, replaced by a copy, deleted and made again, or reached through a link
  that was then pointed elsewhere. Also after a subfolder went away and came back, after a note grew,
  shrank or was emptied, and with a filter that no longer fits any note.
- Markdown and front matter that resemble links, tags, lists and code, names that aren't UTF-8, and a pipe.
- About 1,170 random sessions with control characters, combining marks and several scripts, mixing keys,
  searches, edits, `r` and sizes down to one cell. None panicked.
- Paragraphs of 3 to 4 MB, 5,000 notes with one title, and a chain of 5,000 embeds. Nothing took much
  over a second.

No bug was found in `r`. There's one in how a note is read.

### Bug: a number that starts a wrapped line is lost to the search and to mentions
Take Apollo.md, Apollo 11.md and this Net.md, which is one paragraph:

    The gateway listens on port
    8080. We copied that from Apollo
    11. Nobody knows why.

- **Right:** `s` and `8080` gives Net's "The gateway listens on port 8080." Apollo 11 has one mention,
  and Apollo has none. NOTES.md says that a paragraph's lines are joined, that the search misses nothing
  (rule 9), and that the longer title wins (rule 3). It's no list in Markdown either, where only a list
  that starts at 1 may break into a paragraph. With the same words on one line, the search and Apollo 11's
  side pane are right.
- **Seen:** the search says "No results.", though "8080." is on Net's page. Apollo 11 has no mentions, and
  Apollo is given "We copied that from Apollo". The same goes for a bracket: with "(see RFC" above
  "2119) or when.", `2119` finds nothing. Any wrapped text can do this with a year, a port or a ticket's
  number.

### For the owner to decide
Each of these was seen. They follow NOTES.md or README.md, or could fairly be meant, but could hurt a reader.
1. **Should a line of tildes in a .txt note start code?** With "Minutes" underlined by `~~~~~~~`, the rest
   of the note is code, so a later `[[Ann]]` isn't among Ann's backlinks. Nothing warns of it.
2. **Should Markdown links and relative paths count?** `[x](Deploys.md)`, `[[./Deploys]]` and, from a
   subfolder, `[[../Deploys]]` give Deploys no backlink.
3. **Should wrapped Chinese or Japanese be joined without a space?** With "東京" at the end of a line and
   "タワー" at the start of the next, the search for `東京タワー` misses that sentence, and it's listed as a
   mention of 東京 although there's a note 東京タワー.
4. **Is a number in `tags:` a tag?** With `tags: [2024]`, the tree and the filter have #2024, but the
   search for `#2024` says "No results." NOTES.md says that a number isn't a tag.
5. **Should a file in another encoding be reported?** A Windows-1252 note with "café" isn't found by
   `cafe`, and the links of a UTF-16 note without its mark don't count. Neither is counted as left out.
6. **Should `r` in a note say what it left out?** After a symbolic link New.md is added, it says only
   "Read again: nothing has changed". The warning is under the list, and given on quitting.
7. **Should the trail outlast a file that's away for one `r`,** as during a sync or a change of branch?
   Its steps are dropped for good, and a note that's empty for one `r` loses its place.
8. **Should more emphasis be read?** `**bold *both***` and `これは**重要**です` keep their asterisks, so a
   search for a phrase that runs over them, such as `は重要`, finds nothing.
