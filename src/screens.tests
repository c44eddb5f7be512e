// Helpers that cut a screen's text into its parts.

// The rows inside the left panel, which is 0, or the right one, without the spaces at their ends.
fn panel_rows(screen: Str, panel: Size) -> List<Text> {
  screen.lines()
    .filter_map(line => line.split_text("│").get(1 + panel * 2).map(row => "{row.trim()}"))
}

fn without_blanks(rows: [Text]) -> List<Text> { rows.filter(row => row != "") }

// All of the open note's rows that are in view.
pub fn page_rows(screen: Str) -> List<Text> { panel_rows(screen, 0) }

// The helpers below leave out blank rows.
pub fn page_text(screen: Str) -> List<Text> { without_blanks(page_rows(screen)) }

// A heading is without the line that's drawn after it.
pub fn side_rows(screen: Str) -> List<Text> {
  without_blanks(panel_rows(screen, 1).map(row => "{row.replace("─", "").trim()}"))
}

pub fn tag_rows(screen: Str) -> List<Text> { without_blanks(panel_rows(screen, 0)) }

// The list of notes, without the filter and the line above it.
pub fn list_rows(screen: Str) -> List<Text> { without_blanks(panel_rows(screen, 1))[2..] }

// The search's count and its results, without the query, the scrollbar or the keys.
pub fn result_rows(screen: Str) -> List<Text> {
  rows = panel_rows(screen, 0).map(row => "{row.trim_suffix("┃").trim()}")
  without_blanks([rows[1]] + rows[3..rows.size - 1])
}

// The last of 24 rows, which has all of a short message.
pub fn message(screen: Str) -> Text { screen.lines()[23] }

// All that's under the panels, with its rows joined.
pub fn footer_text(screen: Str) -> Text {
  rows = screen.lines()
  bottom = rows.find_last_where(row => row.starts_with("╰")) else panic("it has a panel")
  rows[bottom + 1..].map(row => row.trim()).join(" ")
}
