// A range of bytes in a text.
pub data Span { start: Size, end: Size }

pub fn Span.of(self, text: Str) -> Str { text[@start..@end] }

pub fn Span.overlaps(self, other: Span) -> Bool { @start < other.end and other.start < @end }
