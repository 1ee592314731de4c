// The first step of passages.convert: writes a clear passage in the target script, with a label.
import unicode
import ./converters { Converter }
import ./detection { Reading }
import ./headings { Heading }
import ./outcomes { Outcome, Problem }
import ./rule_numbers
import ./schemes { heading_label }
import ./sounds { is_letter, is_punctuation }
import ./understanding { Meaning, understand }

// Any other passage is left, and so is one that can't be written safely.
pub fn rewrite(converter: Converter, body: Str, heading: Heading = :absent) -> Outcome {
  claim if result is :converted(new_body, _) { keeps_meaning(converter, body, heading, new_body) }
  claim if understand(converter, body, heading) is :unclear(problem) { result == :left(problem) }

  // A clear passage is converted to the target script, unless that's needless or unsafe.
  claim if understand(converter, body, heading) is :understood(meaning, detected) {
    spec is_needless = (converter.saves_labels and split_label(body).0 == converter.target.name)
      or has_no_letters(meaning.sounds)
    spec wanted = labeled(converter, converter.write(meaning.sounds, meaning.numbers))
    if is_needless {
      result is :unchanged
    } else if has_stray_bar(converter, body, detected) {
      result == :left(:stray_bar)
    } else if number_after_consonant(meaning) is some(number) {
      result == :left(:number_touches_letters(number))
    } else if is_one_passage(converter, wanted)
        and keeps_meaning(converter, body, heading, wanted) {
      result is :converted(new_body, _) and new_body == wanted
    } else {
      result is :left(:reads_back_differently | :marks_between_numbers)
    }
  }

  match understand(converter, body, heading) {
    :unclear(problem) => :left(problem)
    :understood(meaning, detected) => {
      if is_finished(converter, body, meaning) { return :unchanged }
      if has_stray_bar(converter, body, detected) { return :left(:stray_bar) }
      if number_after_consonant(meaning) is some(number) {
        return :left(:number_touches_letters(number))
      }

      new_body = labeled(converter, converter.write(meaning.sounds, meaning.numbers))
      if problem_reading_back(converter, new_body, meaning) is some(problem) {
        return :left(problem)
      }

      :converted(new_body, detected)
    }
  }
}

// Whether both passages can be read, and have the same sounds and the same rule numbers. The
// new one has a label, so it needs no heading.
spec fn keeps_meaning(converter: Converter, body: Str, heading: Heading, new_body: Str) -> Bool {
  understand(converter, body, heading) is :understood(before, _)
    and understand(converter, new_body, :absent) is :understood(after, _)
    and after.sounds == before.sounds
    and after.numbers == before.numbers
    and after.joints == before.joints
}

spec fn has_no_letters(reading: Reading) -> Bool {
  every stretch in reading {
    every sound in stretch { sound is not :letter(_) }
  }
}

// Whether a later run would find this body between its marks.
pub spec fn is_one_passage(converter: Converter, body: Str) -> Bool {
  converter.marks.split(converter.marks.join([:passage(body)])).has(:passage(body))
}

fn is_finished(converter: Converter, body: Str, meaning: Meaning) -> Bool {
  (converter.saves_labels and split_label(body).0 == converter.target.name)
    or meaning.sounds.all(stretch => stretch.all(sound => sound is :punctuation(_)))
}

// Whether a table that fits reads a bar as ḻh where she may have meant a danda. Unlike a doubt,
// this isn't settled by declaring the scheme.
fn has_stray_bar(converter: Converter, body: Str, detected: [Text]) -> Bool {
  if not body.has('|') { return false }
  for notation in converter.notations {
    :scheme(scheme) = notation else continue
    if not detected.has(scheme.name) { continue }
    found = rule_numbers.separate(split_label(body).1) catch _ { panic("it has been understood") }
    if found.stretches.any(it => scheme.spells_stray_bar(unicode.nfc(it))) { return true }
  }

  false
}

// Only the sounds can tell the 3 of a prolonged vowel from that of a reference, such as v3.
fn number_after_consonant(meaning: Meaning) -> Text? {
  claim (result is not none) == any at in 0..min(meaning.numbers.size, meaning.sounds.size) {
    meaning.sounds[at].last() is some(:letter(letter)) and letter.kind == :consonant
  }

  for at, number in meaning.numbers {
    if meaning.sounds[at].last() is some(:letter(letter)) and letter.kind == :consonant {
      return copy number
    }
  }

  none
}

// The scripts are proved to read back, but a new passage could still run into a rule number,
// change what joins its parts, or spell one of the marks. So it's read again, just as a later run
// would read it.
fn problem_reading_back(converter: Converter, body: Str, meaning: Meaning) -> Problem? {
  marked = converter.marks.join([:passage(body)])
  if not converter.marks.split(marked).has(:passage(body)) { return :reads_back_differently }
  :understood(again, _) = understand(converter, body, :absent) else return :reads_back_differently
  if again.joints != meaning.joints { return :marks_between_numbers }
  if again == meaning { none } else { :reads_back_differently }
}

// The label that an unlabeled passage was probably meant to have, and that would be read as
// Sanskrit. A script's name needs a colon after it, since deva is a word too.
pub fn misplaced_label(converter: Converter, body: Str) -> Text? {
  claim if result is some(name) {
    (converter.knows(name) or name == heading_label) and split_label(body).0 is none
  }

  if split_label(body).0 is not none { return none }
  if body.cut(':') is (start, some(_)) {
    name = unicode.trim(start).lower_ascii()
    if converter.knows(name) { return name }
  }

  // Two names may fit, as hk and hk-old do, and then the longer one is meant.
  text = unicode.split_prefix_where(body, c => c.is_space() or is_punctuation(c)).1
  var longest: Str? = if starts_with_word(text, heading_label) { heading_label } else { none }
  for notation in converter.notations {
    :scheme(scheme) = notation else continue
    if starts_with_word(text, scheme.name) and scheme.name.size > (longest?.size else 0) {
      longest = scheme.name
    }
  }

  copy try longest
}

// Whether a text begins with this word, in either case, and no letter or digit follows.
fn starts_with_word(text: Str, word: Str) -> Bool {
  start = text.first_bytes(word.size)
  start.equals_no_case_ascii(word)
    and not text[start.size..].first_chars(1).chars.any(c => is_letter(c) or unicode.is_digit(c))
}

// Without a label, plain IAST such as chandas would be read by her tables in the next run.
pub fn labeled(converter: Converter, text: Str) -> Text {
  spec space = if converter.marks.open_ends_with_letter() { " " } else { "" }
  claim result == "{space}{converter.target.name}: {text}"
    or result == "{space}{converter.target.name}:{text}"

  gap = if text.starts_with("\n") or text.starts_with("\r") { "" } else { " " }
  converter.marks.spaced("{converter.target.name}:{gap}{text}")
}

// Splits "hk: rAma" into its label and its text.
pub fn split_label(body: Str) -> (Text?, Str) {
  // Only spaces and the label are taken off, so no sound or rule number is lost with them.
  claim body.ends_with(result.1)
  spec dropped = body.bytes[..body.size - result.1.size].trim_chars(" ")
  claim match result.0 {
    some(label) => dropped.lower_ascii() == label.bytes + ":"
    none => dropped.size == 0
  }

  // A label is never overlooked.
  claim (result.0 is not none)
    == (body.trim_start_chars(" ").cut(':') is (name, some(_)) and schemes.is_name(name))

  start = body.trim_start_chars(" ")
  if start.cut(':') is (name, some(text)) and schemes.is_name(name) {
    return (name.lower_ascii(), text.trim_start_chars(" "))
  }

  (none, start)
}
