// Labels, such as the "hk:" of {{hk: rAma}}: finding one, noticing a slip in one, and adding one.
import unicode
import ./converters { Converter }
import ./schemes
import ./sounds { is_letter, is_punctuation }

// Splits "hk: rAma" into its label and its text.
pub fn split_label(body: Str) -> (Text?, Str) {
  // Only spaces and the label are taken off, so no sound or rule number is lost with them.
  claim body.ends_with(result.1)
  spec dropped = body.bytes[..body.size - result.1.size].trim_chars(" ")
  claim match result.0 {
    some(label) => dropped.lower_ascii() == label.bytes + ":"
    none => dropped.size == 0
  }

  // No space is left before the text.
  claim result.1.get(0) != ' '

  // A label is never overlooked.
  claim (result.0 is not none)
    == (body.trim_start_chars(" ").cut(':') is (name, some(_)) and schemes.is_name(name))

  start = body.trim_start_chars(" ")
  if start.cut(':') is (name, some(text)) and schemes.is_name(name) {
    return (name.lower_ascii(), text.trim_start_chars(" "))
  }

  (none, start)
}

// The label that an unlabeled passage was probably meant to have, and that would be read as
// Sanskrit. Two names may fit, as hk and hk-old do, and then the longer one is meant.
pub fn misplaced_label(converter: Converter, body: Str) -> Text? {
  claim if result is some(name) { converter.knows(name) and split_label(body).0 is none }

  if split_label(body).0 is not none { return none }
  words = from_first_word(body)
  var longest: Str? = none
  for notation in converter.notations {
    name = notation.name()
    fits = match notation {
      :scheme(_) => starts_with_word(words, name)

      // A script's name needs a colon after it, since deva is a word too.
      :script(_) =>
        body.cut(':') is (start, some(_)) and unicode.trim(start).equals_no_case_ascii(name)
    }

    if fits and name.size > (longest?.size else 0) { longest = name }
  }

  copy try longest
}

// Whether this is a passage's first word, which may come after spaces and punctuation.
pub fn has_first_word(body: Str, word: Str) -> Bool {
  starts_with_word(from_first_word(body), word)
}

fn from_first_word(body: Str) -> Str {
  unicode.split_prefix_where(body, c => c.is_space() or is_punctuation(c)).1
}

// Whether a text begins with this word, in either case, and no letter or digit follows.
fn starts_with_word(text: Str, word: Str) -> Bool {
  start = text.first_bytes(word.size)
  start.equals_no_case_ascii(word)
    and not text[start.size..].first_chars(1).chars.any(c => is_letter(c) or unicode.is_digit(c))
}

pub fn with_label(scheme: Str, text: Str) -> Text { "{scheme}:{text}" }

// A converted text as it goes between its marks. Without a label, plain IAST such as chandas
// would be read by her tables in the next run.
pub fn with_target_label(converter: Converter, text: Str) -> Text {
  spec space = if converter.marks.open_ends_with_letter() { " " } else { "" }
  claim result == "{space}{converter.target.name}: {text}"
    or result == "{space}{converter.target.name}:{text}"

  gap = if text.starts_with("\n") or text.starts_with("\r") { "" } else { " " }
  converter.marks.spaced("{converter.target.name}:{gap}{text}")
}
