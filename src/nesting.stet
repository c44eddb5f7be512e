// Says which of the quotes and list items above it a line is still inside.

// A quote or a list item, with the columns of its mark and of its text.
pub data Container { is_quote: Bool, mark: Size, text: Size }

// The marks that a line starts with, and the column of what follows them, if anything does.
pub data Margin { marks: List<Container> = [], text: Size? = none }

pub data Nesting {
  // The containers that the line continues, outermost first, and those that it doesn't.
  kept: [Container],
  left: [Container],
  // Those that its other marks would start.
  opened: [Container],
}

pub fn Nesting.new(above: [Container], margin: Margin) -> Nesting {
  var depth: Size = 0, rest = margin.marks[..]
  for container in above {
    if container.is_quote {
      if not (rest.first() is some(own) and own.is_quote and own.mark < container.mark + 4) {
        break
      }

      rest = rest[1..]
    } else if (rest.first()?.mark else margin.text) is some(start) and start < container.text {
      break
    }

    depth += 1
  }

  Nesting { kept: above[..depth], left: above[depth..], opened: rest }
}

pub fn Nesting.quotes(self) -> Size { @kept.count(each => each.is_quote) }

// Says whether the line has a bullet, and no list item ends at it.
pub fn Nesting.starts_list(self) -> Bool {
  @opened.first()?.is_quote == false and @left.all(each => each.is_quote)
}
