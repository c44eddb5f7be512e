// How the screen's rows are shared out. Under a note they go, from the top, to the trail, the panes
// and the footer.
import extra/tui { Run }

pub const trail = 1

// A pane's top and bottom borders.
const borders = 2

// The row of keys always fits in this many columns.
const widest_keys = 80

fn keys(columns: Size) -> Size {
  if columns < widest_keys { 2 } else { 1 }
}

// The footer has the keys or a message. That's shown whole, so a long one takes rows from the
// panes.
pub fn footer(message: Str, columns: Size) -> Size {
  max(tui.wrap([Run { text: message }], max(columns, 1)).size, keys(columns))
}

// How many rows of a note are in view above the keys. The note scrolls by this height even while a
// long message covers some of them, so that it doesn't move.
pub fn page(screen_columns: Size, screen_rows: Size) -> Size {
  inside_pane(screen_rows - trail - keys(screen_columns))
}

// How many rows a pane shows. For the note's, it's `page` less those that a message covers.
pub fn inside_pane(pane_rows: Int) -> Size { max(pane_rows - borders, 0) }
