// Reads a heading, such as {{from: hk velthuis}}, which names the schemes of the passages under it.
import unicode
import ./converters { Converter }
import ./detection { Source }
import ./labels { misplaced_label, split_label }
import ./marks { Piece }
import ./outcomes { Problem }
import ./schemes { heading_label }
import ./sounds { is_letter }

// What the last heading says about the unlabeled passages under it.
pub type Heading =
  | absent  // There has been none, or it named nothing.
  | names(List<Text>)
  | unusable(Problem)

// What's been said of an unlabeled passage under this heading, or none if it can't be read at all.
// A heading wins over the default scheme.
pub fn Heading.source(self, default_scheme: Text?) -> Source? {
  // Only the default, where there's no heading, declares a scheme.
  claim every name: Text {
    (result == :declared(name)) == (self is :absent and default_scheme == name)
  }

  claim if self is :names(names) { result == :one_of(names) }
  claim if result is some(:one_of(names)) { self is :names(its) and its == names }
  claim (result is none) == (self is :unusable(_))

  match self {
    :absent => if default_scheme is some(name) { :declared(name) } else { :unstated }
    :names(names) => :one_of(names)
    :unusable(_) => none
  }
}

// The heading that this piece of a file is, if it's one. What follows a mark that isn't closed
// counts too, or the passages under it would be read by the heading before.
pub fn of(converter: Converter, piece: Piece, follows_unclosed: Bool) -> Heading? {
  match piece {
    :passage(body) => read(converter, body)
    :commentary(text)
      if follows_unclosed and form_of(converter, text, is_closed: false) is not none =>
        :unusable(:unclosed)
    :commentary(_) | :unclosed => none
  }
}

// The heading that's between these marks, if it's one.
pub fn read(converter: Converter, body: Str) -> Heading? {
  claim if result is some(:names(names)) {
    names.size > 0 and every name in names { converter.knows(name) }
  }

  match try form_of(converter, body, is_closed: true) {
    :unlabeled => :unusable(:misplaced_label(heading_label))
    :misspelled(label) => :unusable(:unknown_scheme(label))
    :well_formed(list) => {
      var names = List<Text>()
      for name in names_in(list) {
        if not converter.knows(name) { return :unusable(:unknown_scheme(name)) }
        names.push_unique(name)
      }

      if names.is_empty() { :absent } else { :names(names) }
    }
  }
}

// The ways of typing a heading.
type Form =
  | well_formed(list: Str)  // {{from: hk}}
  | unlabeled               // {{from hk}}
  | misspelled(Text)        // {{form: hk}}

// Decides whether what follows an opening mark was meant as a heading.
fn form_of(converter: Converter, text: Str, is_closed: Bool) -> Form? {
  (some(label), rest) = split_label(text) else {
    // A table may have a name such as from-x, and then it's that table's label that was meant.
    is_heading =
      labels.has_first_word(text, heading_label) and misplaced_label(converter, text) is none
    return if is_heading { :unlabeled } else { none }
  }

  list = if is_closed { rest } else { leading_names(rest) }
  if label == heading_label { return :well_formed(list) }
  if is_misspelled(converter, label, list) { :misspelled(label) } else { none }
}

// With no closing mark to end a list of names, it ends with its line, or at anything that such a
// list can't have.
fn leading_names(text: Str) -> Str {
  unicode.split_prefix_where(unicode.trim(text), c => {
    is_letter(c) or c.is_digit() or c is '-' | '_' | ',' | ' ' | '\t' | '\u{a0}'
  }).0
}

// Whether an unknown label has only schemes' names after it.
fn is_misspelled(converter: Converter, label: Str, text: Str) -> Bool {
  if converter.knows(label) { return false }
  names = names_in(text)
  not names.is_empty() and names.all(name => converter.knows(name))
}

fn names_in(text: Str) -> List<Text> {
  unicode.words(text.replace(",", " ")).map(word => word.lower_ascii())
}
