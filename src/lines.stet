// The lines of a file of notes, which end with LF, CR or CR LF, in any mix.

// Whether the byte at this place ends a line. A CR LF counts once, at its LF.
fn ends_at(text: Str, at: Int) -> Bool {
  require 0 <= at < text.size

  text[at] == '\n' or (text[at] == '\r' and text.get(at + 1) != '\n')
}

// Counts the line ends in a range of bytes. It takes the whole text, since the range could stop
// between a CR and its LF.
pub fn count_ends(text: Str, from: Int, to: Int) -> Int {
  require 0 <= from <= to <= text.size
  claim result == number_at(text, to) - number_at(text, from)

  var count = 0
  for at in from..to {
    if ends_at(text, at) { count += 1 }
  }

  count
}

// The number of the line that has the byte at this place.
pub spec fn number_at(text: Str, at: Int) -> Int {
  if not (0 < at <= text.size) { return 1 }
  number_at(text, at - 1) + if ends_at(text, at - 1) { 1 } else { 0 }
}

// Whether there's a whole line that's blank. What comes before the first line end, or after the
// last, is only part of a line.
pub fn has_blank_line(text: Str) -> Bool {
  claim result == any end in 0..text.size {
    any previous in 0..end {
      is_line(text, previous, end) and text[previous + 1..end].is_blank()
    }
  }

  var last_end: Int? = none
  for at in 0..text.size {
    invariant if last_end is some(it) { 0 <= it < at and ends_at(text, it) }
    invariant every done in 0..at {
      if ends_at(text, done) { last_end is some(it) and done <= it }
    }

    if not ends_at(text, at) { continue }
    if last_end is some(previous) and text[previous + 1..at].is_blank() { return true }
    last_end = at
  }

  false
}

// Whether lines end at these two places, and nowhere between them.
spec fn is_line(text: Str, previous: Int, end: Int) -> Bool {
  require 0 <= previous < end < text.size

  ends_at(text, previous)
    and ends_at(text, end)
    and every at in previous + 1..end { not ends_at(text, at) }
}
