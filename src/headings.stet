// Reads a heading, such as {{from: hk velthuis}}, which names the schemes of the passages under it.
import unicode
import ./marks { Piece }
import ./passages { Converter, Heading }
import ./schemes { heading_label }

// The heading that this piece of a file is, if it's one. What follows a mark that isn't closed
// counts too, or the passages under it would be read by the heading before.
pub fn of(converter: Converter, piece: Piece, follows_unclosed: Bool) -> Heading? {
  match piece {
    :passage(body) => read(converter, body)
    :commentary(text) if follows_unclosed and begins_heading(text) => :unusable(:unclosed)
    :commentary(_) | :unclosed => none
  }
}

// The heading that's between these marks, if it's one.
pub fn read(converter: Converter, body: Str) -> Heading? {
  claim if result is some(:names(names)) {
    names.size > 0 and every name in names { converter.knows(name) }
  }

  if not begins_heading(body) { return none }
  (some(_), text) =
    passages.split_label(body) else return :unusable(:misplaced_label(heading_label))
  var names = List<Text>()
  for word in unicode.words(text.replace(",", " ")) {
    name = word.lower_ascii()
    if not converter.knows(name) { return :unusable(:unknown_scheme(name)) }
    names.push_unique(name)
  }

  if names.is_empty() { :absent } else { :names(names) }
}

// Whether a text begins with a heading's label, however that's spaced.
fn begins_heading(text: Str) -> Bool {
  text.cut(':') is (start, some(_)) and unicode.trim(start).equals_no_case_ascii(heading_label)
}
