// Says which of the quotes and list items above it a line is still inside.

// A quote or a list item, with the columns of its mark and of its text.
pub data Container { is_quote: Bool, mark: Size, text: Size }

// The marks that a line starts with, and the column of what follows them, if anything does.
pub data Margin { marks: List<Container> = [], text: Size? = none }

pub data Nesting {
  // How many of the containers the line continues.
  depth: Size,
  // The quotes that it starts straight after those, and how many it's then inside.
  new_quotes: List<Container>,
  quotes: Size,
  // The containers that its other marks would start.
  opened: List<Container>,
  // Whether it has a bullet, and no list item ends at it.
  starts_list: Bool,
  // Whether the rest of it is four columns beyond their text, or else the margin. A list's later
  // item isn't, however far in the whole list is.
  is_four_further_in: Bool,
}

// `above` has the outermost first.
pub fn Nesting.new(above: [Container], margin: Margin) -> Nesting {
  var depth: Size = 0, edge: Size = 0, rest = margin.marks[..]
  for container in above {
    if container.is_quote {
      own = rest.first() else break
      if not own.is_quote or own.mark >= container.mark + 4 { break }
      (edge, rest) = (own.text, rest[1..])
    } else {
      if (rest.first()?.mark else margin.text) is some(start) and start < container.text { break }
      edge = container.text
    }

    depth += 1
  }

  (has_bullet, ended) = (rest.first()?.is_quote == false, above[depth..])
  is_later_item = has_bullet and ended.first()?.is_quote == false
  var new_quotes = List<Container>()
  while rest.first() is some(own) and own.is_quote and own.mark < edge + 4 {
    new_quotes.push(own)
    (edge, rest) = (own.text, rest[1..])
  }

  Nesting {
    depth,
    new_quotes,
    quotes: margin.marks.size - rest.size,
    opened: rest,
    starts_list: has_bullet and ended.all(each => each.is_quote),
    is_four_further_in: (rest.first()?.mark else margin.text else edge) >= edge + 4
      and not is_later_item,
  }
}
