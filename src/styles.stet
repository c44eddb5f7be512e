// The program's colors. They're the terminal's own, so they suit a light or a dark one.
import extra/tui { Style }
import ./blocks
import ./library { Library, Reference }
import ./prose { MarkKind }

pub const muted = Style { dim: true }
pub const warning = Style { color: :yellow }

pub fn border(is_active: Bool) -> Style {
  if is_active { Style { color: :cyan, bold: true } } else { muted }
}

pub fn of_block(block: blocks.Block) -> Style {
  Style { ..of_kind(block.kind), italic: block.quotes > 0 }
}

table of_kind(kind: blocks.Kind) -> Style {
  :heading(1)                                       => Style { bold: true, underline: true }
  :heading(_)                                       => Style { bold: true }
  :code or :indented                                => Style { color: :green }
  :field or :rule                                   => muted
  :paragraph or :item(_, _) or :table_row or :blank => Style {}
}

pub table of_mark(kind: MarkKind) -> Style {
  :code         => Style { color: :green }
  :url          => muted
  :rest_of_link => Style { color: :cyan }
  :tag          => Style { color: :magenta }
  :strong       => Style { bold: true }
  :emphasis     => Style { italic: true }
}

pub fn of_reference(library: Library, reference: Reference) -> Style {
  if reference.kind is :mention { return Style { underline: true } }
  match library.targets(reference).size {
    // A shell's [[ -z "$A" ]] leads to no note, but mustn't look crossed out.
    0 => Style {
      color: :red,
      strike: library.block(reference.sentence.place).kind is not :indented,
    }
    1 => Style { color: :cyan, underline: true, bold: true }
    else => Style { color: :yellow, underline: true, bold: true }
  }
}

// A link keeps its color, unless that's red, which couldn't be read. Reverse video is left to the
// selection, and italics show where colors are turned off.
pub fn of_match(under: Style, is_current: Bool) -> Style {
  Style {
    ..under,
    color: if under.color is :cyan | :yellow { under.color } else { :white },
    background: if is_current { :magenta } else { :blue },
    bold: under.bold or is_current,
    italic: true,
    dim: false,
  }
}
