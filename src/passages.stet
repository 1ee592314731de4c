// Converts one passage, or says why it has to be left as it is.
import unicode
import ./converters { Converter }
import ./detection { Attempt, Reading, Source }
import ./outcomes { Alternative, Outcome, Problem }
import ./rule_numbers
import ./schemes { heading_label }
import ./sounds { is_letter, is_punctuation }

// What the last heading says about the unlabeled passages under it.
pub type Heading =
  | absent  // There has been none, or it named nothing.
  | names(List<Text>)
  | unusable(Problem)

// All that a passage says, whatever it's written in.
pub data Meaning { sounds: Reading, numbers: List<Text>, joints: List<Text?> }

pub type Understanding = understood(Meaning, detected: List<Text>) | unclear(Problem)

pub fn convert(converter: Converter, body: Str, heading: Heading = :absent) -> Outcome {
  claim if result is :converted(new_body, _) { says_the_same(converter, body, heading, new_body) }
  claim if understand(converter, body, heading) is :unclear(problem) { result == :left(problem) }

  // A clear passage is converted to the target script, unless that's needless or unsafe.
  claim if understand(converter, body, heading) is :understood(meaning, detected) {
    spec is_needless = (converter.saves_labels and split_label(body).0 == converter.target.name)
      or has_no_letters(meaning.sounds)
    spec wanted = labeled(converter, converter.write(meaning.sounds, meaning.numbers))
    if is_needless {
      result is :unchanged
    } else if has_stray_bar(converter, body, detected) {
      result == :left(:stray_bar)
    } else if number_after_consonant(meaning) is some(number) {
      result == :left(:number_touches_letters(number))
    } else if is_one_passage(converter, wanted)
        and says_the_same(converter, body, heading, wanted) {
      result is :converted(new_body, _) and new_body == wanted
    } else {
      result is :left(:reads_back_differently | :marks_between_numbers)
    }
  }

  match understand(converter, body, heading) {
    :unclear(problem) => :left(problem)
    :understood(meaning, detected) => {
      if is_finished(converter, body, meaning) { return :unchanged }
      if has_stray_bar(converter, body, detected) { return :left(:stray_bar) }
      if number_after_consonant(meaning) is some(number) {
        return :left(:number_touches_letters(number))
      }

      new_body = labeled(converter, converter.write(meaning.sounds, meaning.numbers))
      if problem_reading_back(converter, new_body, meaning) is some(problem) {
        return :left(problem)
      }

      :converted(new_body, detected)
    }
  }
}

// Whether both passages can be read, and have the same sounds and the same rule numbers. The
// new one has a label, so it needs no heading.
pub spec fn says_the_same(
  converter: Converter,
  body: Str,
  heading: Heading,
  new_body: Str,
) -> Bool {
  understand(converter, body, heading) is :understood(before, _)
    and understand(converter, new_body, :absent) is :understood(after, _)
    and after.sounds == before.sounds
    and after.numbers == before.numbers
    and after.joints == before.joints
}

spec fn has_no_letters(reading: Reading) -> Bool {
  every stretch in reading {
    every sound in stretch { sound is not :letter(_) }
  }
}

// Whether a later run would find this body between its marks.
pub spec fn is_one_passage(converter: Converter, body: Str) -> Bool {
  converter.marks.split(converter.marks.join([:passage(body)])).has(:passage(body))
}

fn is_finished(converter: Converter, body: Str, meaning: Meaning) -> Bool {
  (converter.saves_labels and split_label(body).0 == converter.target.name)
    or meaning.sounds.all(stretch => stretch.all(sound => sound is :punctuation(_)))
}

// Whether a table that fits reads a bar as ḻh where she may have meant a danda. Unlike a doubt,
// this isn't settled by declaring the scheme.
fn has_stray_bar(converter: Converter, body: Str, detected: [Text]) -> Bool {
  if not body.has('|') { return false }
  for notation in converter.notations {
    :scheme(scheme) = notation else continue
    if not detected.has(scheme.name) { continue }
    found = rule_numbers.separate(split_label(body).1) catch _ { panic("it has been understood") }
    if found.stretches.any(it => scheme.spells_stray_bar(unicode.nfc(it))) { return true }
  }

  false
}

// Only the sounds can tell the 3 of a prolonged vowel from that of a reference, such as v3.
fn number_after_consonant(meaning: Meaning) -> Text? {
  claim (result is not none) == any at in 0..min(meaning.numbers.size, meaning.sounds.size) {
    meaning.sounds[at].last() is some(:letter(letter)) and letter.kind == :consonant
  }

  for at, number in meaning.numbers {
    if meaning.sounds[at].last() is some(:letter(letter)) and letter.kind == :consonant {
      return copy number
    }
  }

  none
}

// The scripts are proved to read back, but a new passage could still run into a rule number,
// change what joins its parts, or spell one of the marks. So it's read again, just as a later run
// would read it.
fn problem_reading_back(converter: Converter, body: Str, meaning: Meaning) -> Problem? {
  marked = converter.marks.join([:passage(body)])
  if not converter.marks.split(marked).has(:passage(body)) { return :reads_back_differently }
  :understood(again, _) = understand(converter, body, :absent) else return :reads_back_differently
  if again.joints != meaning.joints { return :marks_between_numbers }
  if again == meaning { none } else { :reads_back_differently }
}

// The default scheme is only this run's, so it's left out to see what a later run would read.
pub fn understand(
  converter: Converter,
  body: Str,
  heading: Heading,
  uses_default: Bool = true,
) -> Understanding {
  // The sounds are those that detection settled on, given what she has said about the passage.
  spec stated = source_of(converter, split_label(body).0, heading, uses_default)
  claim if result is :understood(meaning, _) {
    spec found = rule_numbers.separate(split_label(body).1)
    meaning.numbers == found.numbers
      and meaning.joints == found.joints()
      and stated is some(source)
      and detection.detect(converter.notations, source, found.stretches).agreed == meaning.sounds
  }

  // A passage that can be read in two ways is ambiguous, and comes with each of its readings.
  spec is_well_labeled = (if stated is some(:declared(name)) {
    converter.knows(name)
  } else {
    true
  }) and misplaced_label(converter, body) is none

  claim if is_well_labeled
      and stated is some(source)
      and rule_numbers.separate(split_label(body).1) returns found {
    spec attempts = detection.detect(converter.notations, source, found.stretches).attempts
    (result is :unclear(:ambiguous(_))) == has_two_readings(attempts)
      and if result is :unclear(:ambiguous(listed)) {
        lists(converter, listed, attempts, found.numbers)
      }
  }

  // Whatever detection settles is understood, unless it's undeclared and there's a doubt about it.
  claim if is_well_labeled
      and stated is some(source)
      and rule_numbers.separate(split_label(body).1) returns found {
    if detection.detect(converter.notations, source, found.stretches).agreed is none {
      result is :unclear(:ambiguous(_) | :nothing_fits(_))
    } else if source is not :declared(_)
        and detection.doubt(converter.notations, source, found.stretches) is some(doubt) {
      result == :unclear(:doubtful(doubt))
    } else {
      result is :understood(_, _)
    }
  }

  // Only a declaration gets a passage past a doubt, and it always does.
  claim if result is :understood(_, _) and stated is some(source) and source is not :declared(_) {
    spec found = rule_numbers.separate(split_label(body).1)
    detection.doubt(converter.notations, source, found.stretches) is none
  }

  claim if result is :unclear(:doubtful(_)) { stated is not some(:declared(_)) }

  // Under a heading that can't be used, only a label gets a passage read.
  claim (result is :unclear(:under_unusable_heading))
    == (heading is :unusable(_)
      and split_label(body).0 is none
      and misplaced_label(converter, body) is none)

  if misplaced_label(converter, body) is some(name) { return :unclear(:misplaced_label(name)) }
  (label, text) = split_label(body)
  source =
    source_of(converter, label, heading, uses_default) else return :unclear(:under_unusable_heading)
  if source is :declared(name) and not converter.knows(name) {
    return :unclear(:unknown_scheme(name))
  }

  found = rule_numbers.separate(text) catch e { return :unclear(:number_touches_letters(e.number)) }
  detected = detection.detect(converter.notations, source, found.stretches)
  fitting = detected.attempts.filter(attempt => attempt.fit is :fits(_))
  if detected.agreed is some(sounds) {
    if source is not :declared(_)
        and detection.doubt(converter.notations, source, found.stretches) is some(doubt) {
      return :unclear(:doubtful(doubt))
    }

    return :understood(
      Meaning { sounds, numbers: found.numbers, joints: found.joints() },
      fitting.map(attempt => attempt.name),
    )
  }

  if fitting.is_empty() { return :unclear(:nothing_fits(detected.attempts)) }
  :unclear(:ambiguous(alternatives(converter, fitting, found.numbers)))
}

// No heading changes how a labeled passage is read.
pub proof fn label_wins(converter: Converter, body: Str, heading: Heading) {
  require split_label(body).0 is not none
  claim if understand(converter, body, heading) returns headed
      and understand(converter, body, :absent) returns plain {
    headed == plain
  }
}

// A label wins over a heading, and a heading over the default scheme.
fn source_of(
  converter: Converter,
  take label: Text?,
  heading: Heading,
  uses_default: Bool,
) -> Source? {
  // Only a label, or the default where there's no heading, declares a scheme.
  claim every name: Text {
    (result == :declared(name))
      == (label == name
        or (label is none
          and heading is :absent
          and uses_default
          and converter.default_scheme == name))
  }

  claim if label is none and heading is :names(names) { result == :one_of(names) }
  claim if result is some(:one_of(names)) { heading == :names(names) }

  if label is some(name) { return :declared(name) }
  match heading {
    :absent => if uses_default and converter.default_scheme is some(name) {
      :declared(name)
    } else {
      :unstated
    }
    :names(names) => :one_of(names)
    :unusable(_) => none
  }
}

// The label that an unlabeled passage was probably meant to have, and that would be read as
// Sanskrit. A script's name needs a colon after it, since deva is a word too.
pub fn misplaced_label(converter: Converter, body: Str) -> Text? {
  claim if result is some(name) {
    (converter.knows(name) or name == heading_label) and split_label(body).0 is none
  }

  if split_label(body).0 is not none { return none }
  if body.cut(':') is (start, some(_)) {
    name = unicode.trim(start).lower_ascii()
    if converter.knows(name) { return name }
  }

  // Two names may fit, as hk and hk-old do, and then the longer one is meant.
  text = unicode.split_prefix_where(body, c => c.is_space() or is_punctuation(c)).1
  var longest: Str? = if starts_with_word(text, heading_label) { heading_label } else { none }
  for notation in converter.notations {
    :scheme(scheme) = notation else continue
    if starts_with_word(text, scheme.name) and scheme.name.size > (longest?.size else 0) {
      longest = scheme.name
    }
  }

  copy try longest
}

// Whether a text begins with this word, in either case, and no letter or digit follows.
fn starts_with_word(text: Str, word: Str) -> Bool {
  start = text.first_bytes(word.size)
  start.equals_no_case_ascii(word)
    and not text[start.size..].first_chars(1).chars.any(c => is_letter(c) or unicode.is_digit(c))
}

spec fn has_two_readings(attempts: [Attempt]) -> Bool {
  any one in attempts {
    any other in attempts {
      one.fit is :fits(_) and other.fit is :fits(_) and one.fit != other.fit
    }
  }
}

// Whether each scheme that fits is listed under its own reading, and nothing else is listed.
spec fn lists(
  converter: Converter,
  listed: [Alternative],
  attempts: [Attempt],
  numbers: [Text],
) -> Bool {
  (every attempt in attempts {
    if attempt.fit is :fits(sounds) {
      any it in listed {
        it.schemes.has(attempt.name) and it.text == converter.spelled(sounds, numbers)
      }
    }
  })
    and every it in listed {
      every name in it.schemes { gives(converter, attempts, numbers, name, it.text) }
    }
}

spec fn gives(
  converter: Converter,
  attempts: [Attempt],
  numbers: [Text],
  name: Str,
  text: Str,
) -> Bool {
  any attempt in attempts {
    attempt.name == name
      and attempt.fit is :fits(sounds)
      and text == converter.spelled(sounds, numbers)
  }
}

// The readings of an ambiguous passage's spelling by these schemes, as a report would list them.
pub fn readings(converter: Converter, spelling: Str, take names: List<Text>) -> List<Alternative> {
  found = rule_numbers.separate(spelling) catch _ {
    panic("whether a number touches letters doesn't depend on which spaces are around it")
  }

  detected = detection.detect(converter.notations, :one_of(names), found.stretches)
  alternatives(converter, detected.attempts, found.numbers)
}

fn alternatives(converter: Converter, attempts: [Attempt], numbers: [Text]) -> List<Alternative> {
  claim lists(converter, result, attempts, numbers)

  var schemes_by_text = Map<Text, List<Text>>()
  for at, attempt in attempts {
    invariant every done in attempts[..at] {
      if done.fit is :fits(sounds) {
        any text, names in schemes_by_text {
          names.has(done.name) and text == converter.spelled(sounds, numbers)
        }
      }
    }

    invariant every text, names in schemes_by_text {
      every name in names { gives(converter, attempts, numbers, name, text) }
    }

    if attempt.fit is :fits(sounds) {
      schemes_by_text.get_or_insert(converter.write(sounds, numbers), []).push(attempt.name)
    }
  }

  schemes_by_text.map((text, names) => Alternative { text, schemes: names })
}

// Without a label, plain IAST such as chandas would be read by her tables in the next run.
pub fn labeled(converter: Converter, text: Str) -> Text {
  spec space = if converter.marks.open_ends_with_letter() { " " } else { "" }
  claim result == "{space}{converter.target.name}: {text}"
    or result == "{space}{converter.target.name}:{text}"

  gap = if text.starts_with("\n") or text.starts_with("\r") { "" } else { " " }
  converter.marks.spaced("{converter.target.name}:{gap}{text}")
}

const blanks = ascii_set(" \t\r\n")

// A passage's text, with each run of blanks as one space and none at its ends.
pub fn spelling(text: Str) -> Text {
  text.split_in(blanks).filter(word => not word.is_empty()).join(" ")
}

// Splits "hk: rAma" into its label and its text.
pub fn split_label(body: Str) -> (Text?, Str) {
  // Only spaces and the label are taken off, so no sound or rule number is lost with them.
  claim body.ends_with(result.1)
  spec dropped = body.bytes[..body.size - result.1.size].trim_chars(" ")
  claim match result.0 {
    some(label) => dropped.lower_ascii() == label.bytes + ":"
    none => dropped.size == 0
  }

  // A label is never overlooked.
  claim (result.0 is not none)
    == (body.trim_start_chars(" ").cut(':') is (name, some(_)) and schemes.is_name(name))

  start = body.trim_start_chars(" ")
  if start.cut(':') is (name, some(text)) and schemes.is_name(name) {
    return (name.lower_ascii(), text.trim_start_chars(" "))
  }

  (none, start)
}
