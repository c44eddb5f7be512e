# Reviews

## 2027-01-07, of 411eb03

### What was tried
All of it was with the built program, on a terminal.
- `r` after the folder was moved, replaced by a copy, deleted and made again, or reached through a link
  that was then pointed elsewhere. Also after a subfolder went away and came back, after a note grew,
  shrank or was emptied, and with a filter that no longer fits any note.
- Markdown and front matter that resemble links, tags, lists and code, names that aren't UTF-8, and a pipe.
- About 1,170 random sessions with control characters, combining marks and several scripts, mixing keys,
  searches, edits, `r` and sizes down to one cell. None panicked.
- Paragraphs of 3 to 4 MB, 5,000 notes with one title, and a chain of 5,000 embeds. Nothing took much
  over a second.

No bug was found in `r`. There's one in how a note is read.

### Bug: a number that starts a wrapped line is lost to the search and to mentions
Take Apollo.md, Apollo 11.md and this Net.md, which is one paragraph:

    The gateway listens on port
    8080. We copied that from Apollo
    11. Nobody knows why.

- **Right:** `s` and `8080` gives Net's "The gateway listens on port 8080." Apollo 11 has one mention,
  and Apollo has none. NOTES.md says that a paragraph's lines are joined, that the search misses nothing
  (rule 9), and that the longer title wins (rule 3). It's no list in Markdown either, where only a list
  that starts at 1 may break into a paragraph. With the same words on one line, the search and Apollo 11's
  side pane are right.
- **Seen:** the search says "No results.", though "8080." is on Net's page. Apollo 11 has no mentions, and
  Apollo is given "We copied that from Apollo". The same goes for a bracket: with "(see RFC" above
  "2119) or when.", `2119` finds nothing. Any wrapped text can do this with a year, a port or a ticket's
  number.

### For the owner to decide
Each of these was seen. They follow NOTES.md or README.md, or could fairly be meant, but could hurt a reader.
1. **Should a line of tildes in a .txt note start code?** With "Minutes" underlined by `~~~~~~~`, the rest
   of the note is code, so a later `[[Ann]]` isn't among Ann's backlinks. Nothing warns of it.
2. **Should Markdown links and relative paths count?** `[x](Deploys.md)`, `[[./Deploys]]` and, from a
   subfolder, `[[../Deploys]]` give Deploys no backlink.
3. **Should wrapped Chinese or Japanese be joined without a space?** With "東京" at the end of a line and
   "タワー" at the start of the next, the search for `東京タワー` misses that sentence, and it's listed as a
   mention of 東京 although there's a note 東京タワー.
4. **Is a number in `tags:` a tag?** With `tags: [2024]`, the tree and the filter have #2024, but the
   search for `#2024` says "No results." NOTES.md says that a number isn't a tag.
5. **Should a file in another encoding be reported?** A Windows-1252 note with "café" isn't found by
   `cafe`, and the links of a UTF-16 note without its mark don't count. Neither is counted as left out.
6. **Should `r` in a note say what it left out?** After a symbolic link New.md is added, it says only
   "Read again: nothing has changed". The warning is under the list, and given on quitting.
7. **Should the trail outlast a file that's away for one `r`,** as during a sync or a change of branch?
   Its steps are dropped for good, and a note that's empty for one `r` loses its place.
8. **Should more emphasis be read?** `**bold *both***` and `これは**重要**です` keep their asterisks, so a
   search for a phrase that runs over them, such as `は重要`, finds nothing.

## 2027-01-07, a second review, of e615a37

The code is the same as above, so that review's bug and questions are still open.

### What was tried
All of it was with the built program, on a terminal, and aimed at what the first review left out.
- Runbooks with indented commands, tables, task lists, fences in lists, nested front matter, and
  terminal escapes in a note and in a file's name.
- The same word spelled in two of Unicode's ways, in eight scripts, as a link, a filter and a search.
- 100 rounds of moving about a page, opening a search result, resizing and going back, with the screens
  compared. Also long lists of notes, tags, results and choices, and keys pressed over a choice.
- A folder that's hidden, inside another, too deep to read or not a folder, no terminal, and three signals.
- `r` on 5,000 notes with a trail of up to 200 steps, and pages that embed up to 1,000 notes.

Files that are denied by permissions still haven't been tried, since this session runs as root too.

### Bug 1: an indented `# comment` cuts an embed short, and takes away the note's title
Take this runbook.md:

    # Release runbook

    ## Rollback

    Run this:

        # stop the workers first
        systemctl stop workers

    Then restore the database.

    ## Contacts

Oncall.md holds `![[runbook#Rollback]]` and `See [[Release runbook]].`

- **Right:** Oncall shows all of Rollback, down to "Then restore the database." The note's title is
  "Release runbook", and the link opens it and is among its backlinks. That's what happens without the
  comment's line. In Markdown, a line that's indented by four spaces outside a list isn't a heading.
  NOTES.md says that indented text isn't code, so that its links count, but not that it makes headings.
- **Seen:** the embed ends at "Run this:", with no notice, so the steps of the rollback are missing. The
  note is listed as "runbook". Following `[[Release runbook]]` says "No note has that name.", and that
  link isn't among the backlinks. On the note's own page the comment has lost its `#`, so it reads like
  a command. A tab does the same as four spaces.

### Bug 2: the filter and the search miss Japanese and Korean that's stored decomposed
Take ガイド.md, 서울.md, and Trip.md holding "Read ガイド in 서울 now." Save the names and the text in
Unicode's form NFD, as files from a Mac are often named. So ガ is U+30AB U+3099, and 서 is U+1109 U+1165.
Then type `ガイド` or `서울` in the usual, composed form.

- **Right:** the filter lists that note, and the search gives it and Trip's sentence. The two forms are
  the same text, and look alike. The search misses nothing (rule 9), and both ignore accents. A link that's
  typed composed does reach the decomposed ガイド, and `café`, `Việt` and `йод` are found in either form.
- **Seen:** the filter says "No note fits.", and the search says "No results." It's the same with composed
  notes and a decomposed query, and with Tamil `கொடி` and Bengali `বোন`.

### Bug 3, a small one: the percentage above a page is missing or wrong until the next key
Log.md holds `[[Ann]]` and the 100 paragraphs "Entry 1." to "Entry 100." On 80 columns and 24 rows, open
it from the list, and its pane is titled "Log · 9%". Follow the link, and press `b`.

- **Right:** "Log · 9%" again, since going back puts me exactly where I was (rule 5). A title with no
  percentage otherwise means that the whole note is in view.
- **Seen:** just "Log", until another key is pressed. The same goes for reaching Log by a link, by the side
  pane or by `f`. After the terminal grows to 50 rows it still says 9%, and the next key makes that 22%.

### For the owner to decide
Each of these was seen too. They're numbered on from those above.

9. **Should commands outside a fence be shown as they're written?** In an indented block of a .txt note,
   `rm -rf /srv/*/tmp/*` is shown as `rm -rf /srv//tmp/`, and `if [[ -z "$A" || -z "$B" ]]; then` as
   `if | -z "$B"; then`. A reader who copies one gets another command. `__init__.py` is shown as
   `init.py`, and the search for `__init__` finds nothing.
10. **Should a table without bars at its edges be a table?** `Owner | Project` above `--- | ---` and its
    rows is run together as one paragraph. A row that ends in "Apollo" above one that starts with "11" is
    then a mention of Apollo 11.
11. **Should `...` close front matter,** as it does in YAML and Pandoc? If such a note has a `---` rule
    further down, all the text above that is read as front matter. A paragraph "Tags: secret words"
    vanishes from the page and the search, and one that starts with "Title:" renames the note.
12. **Should a tag be found as it's written?** `#node.js`, `#v1.2` and `#c++` in a note's text are the tags
    #node, #v1 and #c, so the search for any of the three as written says "No results."
13. **Is "d'Apollo" a mention of Apollo?** It isn't, and nor is "l'Apollo 11" or "Ann'll". French and
    Italian notes would lose many mentions.
14. **Is `r` quick enough with a long trail?** README.md says that it takes about as long as starting,
    which was 1 second. After 100 visits to a page of 1 MB it took 5 seconds, and 11 if that page embeds
    1,000 notes.
