// The twelve invisible marks that Unicode has for controlling the direction of text. With them,
// "One Hundred Nine" can be displayed as "Nine Hundred One". Other characters that have a
// direction, such as U+070F, don't count.

const marks = [
  "\u{61c}",
  "\u{200e}",
  "\u{200f}",
  "\u{202a}",
  "\u{202b}",
  "\u{202c}",
  "\u{202d}",
  "\u{202e}",
  "\u{2066}",
  "\u{2067}",
  "\u{2068}",
  "\u{2069}",
]

pub fn has_mark(text: Str) -> Bool { marks.any(mark => text.contains(mark)) }
