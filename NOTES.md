# Notes

## Open questions
There are none.

## Rules that always hold
1. Every link that leads to a note is among that note's backlinks, however long the name, and nothing else is listed as a link.
2. When a name fits several notes, I choose. The reader never guesses.
3. A mention is whole words, and where two overlap, the longer title wins. A name of over 200 characters is never a mention.
4. Every note opens, whatever it embeds. One that embeds itself stops with a notice.
5. Going back or forward along the trail puts me exactly where I was, with that step's highlights and current match, whatever I've searched for since. After `r` too, it puts me at the text that I left, or tells me that it has changed.
6. My notes are never changed, and one that can't be read is never left out in silence.
7. A note reads the same, with the same names, tags, links and mentions, whether it's saved as UTF-8 or as marked UTF-16.
8. Part of an e-mail address is never a mention.
9. The search misses nothing and invents nothing. In the notes that fit, each sentence where a match starts is listed once, and no other is. Unicode's form, in a note or in what's typed, makes no difference to that, to the filter or to the highlights.
10. After `r`, the list, the tags, the search, the open note and any note that I then open have just what a fresh start would give them, embeds and side pane included.
11. If the folder can't be read again, or has no notes, I keep all that I had.
12. An indented block is shown with every character that was written, and loses no link, whatever is above it.
13. A sentence that wraps onto an indented line still reads as one, unless it wraps after a colon.

## Other rules
These are the rules that neither SPEC.md nor README.md gives.

### Reading a file
- Hidden files and folders are skipped. Symbolic links, unreadable files, names that vanish, and pipes or devices with a note's name are counted under the list, and named on quitting. Bytes that aren't UTF-8 show as �, and in UTF-16 so does half of a surrogate pair, or an odd last byte.
- The program exits with 1 if the folder can't be read or has no notes at the start, or if there's no terminal.
- Front matter is shown, and its links count. The title, nicknames and tags are left out of it, unless they hold a link or a line of comment. A value may wrap, and may use YAML's quotes and escapes. `null` and `~` are no value. A # starts a comment only if it's a word by itself, so `tags: #ops` and `title: Bug #12` are kept.
- The lines of a paragraph are joined, in .txt files too, and in a quote even if the later ones have no `>`. In mid-paragraph, in a quote or a list item too, only `1.` or `1)` starts a numbered list, and any other number is text. Under a list item, a number that starts to the left of that item's text is a later item.
- A line that's indented by four columns or a tab, in a quote or a list item too, is never a heading or part of one, and underlines none. A heading in a quote is neither a title nor a section.
- A line of three or more of one of `*`, `-` and `_`, with only spaces or tabs between them, is a rule. That holds in a quote, but not after a bullet or in an indented block. A spaced one never opens or closes front matter, or makes a heading of the line above it.
- Only fences and backticks make code, which holds no links, tags or mentions. A fence may be indented. Its code runs to a fence that's indented less than four columns further, or else to the end of its quote or its note. But in the middle of an indented block, a fence that the block doesn't close is text, as a traceback's `~~~^^^` is.
- In the text, a number such as #12 isn't a tag. A tag may be in emphasis of either kind, as in `_#ops_`. It never ends in an underscore, but `#on_call` keeps its own. It can't follow an underscore that's in a word or escaped, so `a_#no` is no tag.
- A sentence ends at a full stop, ! or ? and a space, but not inside a link or a mention, or after a common abbreviation such as "Dr.". Nor does it end after "etc.", "a.m.", "p.m." or an English month's short name, in any case, if a lower-case letter or a digit comes next. "Sept." is such a name, but "May." isn't. A sentence never runs past its paragraph or list item.

### Indented blocks
- An indented block may also start the note's text, or a quote. It runs until a line that's indented less, and no blank row is added above it. A list's later item doesn't start one, however far in the whole list is. A tab is four columns and is shown as four spaces, but after a bullet it's measured to the next tab stop.
- The colon above one ends a paragraph or a list item. It may be full-width (：), and may have any spaces after it, but no markup, as `**Run this:**` has. Under it, a line that would start a list item or a quote does.
- Each line of an indented block is one sentence. A mention can't wrap there. A link may, from the colon's line above too, and is selected and listed on its first line, brackets included. A shell's `[[ -z "$A" ]]` is a link to no note, so it's red and can be selected, but nothing in an indented block is struck through.

### Links, embeds and mentions
- Names are compared without regard to case or spacing, but accents and invisible characters count. No kind of name outranks another: one note's title and another's nickname or file name are ambiguous.
- A link may give a title or a heading with or without its markup, and a file with or without its extension. `[[/Name]]` means the file at the top of the folder, and `[[[Name]]]` is a link in brackets. Of two headings that are alike, the first is meant. A link to a section that's missing counts, and opens the note at its top with a message.
- An embed of a missing note, a missing section or an ambiguous name shows a notice. Following an ambiguous one offers the choice, and opens that note. A note's embed of its own section is a loop only if that section leads back to the embed.
- Every embedded section is filled in the first time. Once a page has repeated 200 KB of them, further repeats say "already shown above", or embeds that double at each level would never finish.
- In the side pane, an embed counts as a link. A sentence is listed once, and as a link if it both links and mentions. A very long one is cut to 200 bytes on each side. An ambiguous link is listed under each note that it could mean, and marked as ambiguous. A note's link to itself is listed after the others, and its mentions of itself aren't listed.
- Only titles and nicknames that have a letter or a digit are mentioned, and not file names or paths. There's no mention in a link's text, a tag or a URL, which starts with `scheme://`, or with a `www.` that isn't in an e-mail address. The text of a Markdown `[text](file.md)` may have one.
- "Ann's" and "Ann-like" mention Ann, but "Ann_2" and "Ann.txt" don't. Nor does "Annex" with soft hyphens, joiners or direction marks in it. Words are those of the text as it's shown, so `[[Jo]]Ann` is one. Each Chinese or Japanese ideograph is a word. Length is in characters, with accents composed and a run of spaces as one. Of two titles that are as long, the earlier wins.
- An e-mail address is a run of ASCII letters, digits and `. _ % + -`, then `@`, then two or more runs of ASCII letters, digits and hyphens, joined by dots. A name may take in the whole of one. "@Ann" is no address, and mentions Ann.

### The list, the search and the trail
- The filter ignores case, spacing and accents, in a #tag as in a title. It lists exact titles and nicknames first, and then those that start with what was typed.
- The row of keys under the list fits on 80 columns, so it leaves out Esc while it has `c`.
- In a search, a straight double quote opens or closes a term even inside a word. Spaces at a term's ends don't count, and a term with nothing else, or only accents, is ignored. An unquoted word is a tag if it starts as a tag in a note's text would, so `#c++` is one, but `#`, `#12` and `#!/bin/sh` are terms.
- Text is compared in its composed form, and shown as it's stored. So `カ` doesn't find ガ, nor `우` 울, nor `=` ≠. A match takes in a whole letter, with its marks.
- The search reads an embed's label, like a link's, and a Markdown `[text](file.md)` as it's shown. Bullets, rules, and an embed's caption or notice hold no matches. A match may run past a sentence's end, but not past its paragraph, list item, heading, table row, or line of code, of an indented block or of front matter.
- Each of the search's two groups of notes is in the order of the unfiltered list, and a note's results are in the order that they're written. A change to the query selects the first result. A result shows its note's path, and the first nickname that has a match. Its sentence takes one row, and is cut so that the first match that starts in it shows.
- On a page, matches that overlap count as one, but those that only touch don't. A result with no sentence has no current match, and `]` or `[` then goes to the first, if an embed has one. At either end they bring the current match back into view.
- Opening a note after going back drops the way forward. The trail isn't saved.
- A message that's too long for the footer covers the page's last rows until the next key, and doesn't move the page.

### Reading again
- `r` does nothing in the help, a choice or the list of the trail.
- `r` counts notes by their paths, so a renamed file is one new and one gone, and one that can no longer be read has gone. A note has changed if its own text has, even where that doesn't show, but not for another encoding or other line endings. What's left out is as of the last reading that found notes.
- In the list, a tag that has gone gives way to all notes, and a file that's no longer listed to the first. The search selects its first result if anything has changed.
- The steps of the trail whose files have gone are dropped. If the open note's has, the message names the file, without counting it as a step. Esc then returns to the nearest earlier step, or else the nearest later one.
- A page reads as before if it shows the same text in the same kinds of block, with its embeds and notices, whatever its title and wherever its links lead. It then doesn't move, and keeps its selection if that's still a link or a mention.
- On any other page, the top paragraph is the first text in view, and a list item's number counts as part of it. A page that's at its top stays there. If the top paragraph has changed or gone, the page stays as many rows from the top as it can, with any link that's kept in view. A link is dropped if its paragraph has changed or gone, or no longer fits under the top.
- Of paragraphs that are alike, the top is the one nearest the old place, or the earlier of two, but one that has the selected link in view comes first. The link's is the one nearest its old distance from the top.
- A top paragraph that has left the view is lost, like one that has changed. "Log has changed." comes after any other message, `r`'s included, and stays until a key is pressed.
- A page keeps its search terms, and its current match if the block that it's in reads as before. The side pane's selection keeps to its sentence, or else goes to the first. One that's at the top, while the keys are in the note, stays at the top.
