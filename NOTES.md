# Notes

## Open questions
- **How are notes written?** The spec names no format. This program reads the common one: Markdown or plain text with `[[links]]`, `![[embeds]]`, `#tags` and front matter.
- **Is a note's link to itself a backlink?** The side pane lists sentences "elsewhere", but "every link that resolves" has to appear. The second wins: such links are listed, after the others. A note's mentions of itself aren't.
- **Whose backlink is an ambiguous link?** It's listed for every note that it could mean, and marked as ambiguous.
- **Does a note that embeds one of its own sections embed itself?** Only if that section leads back to the embed. Otherwise it's filled in.

## Rules that always hold
1. Every link that leads to a note is among that note's backlinks, and nothing else is listed as a link.
2. When a name fits several notes, I choose. The reader never guesses.
3. A mention is whole words, and where two overlap, the longer title wins.
4. Every note opens, whatever it embeds. One that embeds itself stops with a notice.
5. Going back along the trail puts me exactly where I was.
6. My notes are never changed, and one that can't be read is never left out in silence.
