// Works out what a passage says, or why that isn't clear.
import ./ambiguity
import ./converters { Converter }
import ./detection { Attempt, Reading, Source }
import ./headings { Heading }
import ./labels { misplaced_label, split_label }
import ./outcomes { Problem }
import ./rule_numbers

// All that a passage says, whatever it's written in.
pub data Meaning { sounds: Reading, numbers: List<Text>, joints: List<Text?> }

pub type Understanding = understood(Meaning, detected: List<Text>) | unclear(Problem)

// The default scheme is only this run's, so it's left out to see what a later run would read.
pub fn understand(
  converter: Converter,
  body: Str,
  heading: Heading,
  uses_default: Bool = true,
) -> Understanding {
  // The sounds are those that detection settled on, given what she has said about the passage.
  spec stated = source_of(converter, split_label(body).0, heading, uses_default)
  claim if result is :understood(meaning, _) {
    spec found = rule_numbers.separate(split_label(body).1)
    meaning.numbers == found.numbers
      and meaning.joints == found.joints()
      and stated is some(source)
      and detection.detect(converter.notations, source, found.stretches).agreed == meaning.sounds
  }

  // A passage that can be read in two ways is ambiguous, and comes with each of its readings.
  spec is_well_labeled = (if stated is some(:declared(name)) {
    converter.knows(name)
  } else {
    true
  }) and misplaced_label(converter, body) is none

  claim if is_well_labeled
      and stated is some(source)
      and rule_numbers.separate(split_label(body).1) returns found {
    spec attempts = detection.detect(converter.notations, source, found.stretches).attempts
    (result is :unclear(:ambiguous(_))) == has_two_readings(attempts)
      and if result is :unclear(:ambiguous(listed)) {
        ambiguity.lists(converter, listed, attempts, found.numbers)
      }
  }

  // Whatever detection settles is understood, unless it's undeclared and there's a doubt about it.
  claim if is_well_labeled
      and stated is some(source)
      and rule_numbers.separate(split_label(body).1) returns found {
    if detection.detect(converter.notations, source, found.stretches).agreed is none {
      result is :unclear(:ambiguous(_) | :nothing_fits(_))
    } else if source is not :declared(_)
        and detection.doubt(converter.notations, source, found.stretches) is some(doubt) {
      result == :unclear(:doubtful(doubt))
    } else {
      result is :understood(_, _)
    }
  }

  // Only a declaration gets a passage past a doubt, and it always does.
  claim if result is :understood(_, _) and stated is some(source) and source is not :declared(_) {
    spec found = rule_numbers.separate(split_label(body).1)
    detection.doubt(converter.notations, source, found.stretches) is none
  }

  claim if result is :unclear(:doubtful(_)) { stated is not some(:declared(_)) }

  // Under a heading that can't be used, only a label gets a passage read.
  claim (result is :unclear(:under_unusable_heading))
    == (heading is :unusable(_)
      and split_label(body).0 is none
      and misplaced_label(converter, body) is none)

  if misplaced_label(converter, body) is some(name) { return :unclear(:misplaced_label(name)) }

  (label, text) = split_label(body)
  source =
    source_of(converter, label, heading, uses_default) else return :unclear(:under_unusable_heading)
  if source is :declared(name) and not converter.knows(name) {
    return :unclear(:unknown_scheme(name))
  }

  found = rule_numbers.separate(text) catch e { return :unclear(:number_touches_letters(e.number)) }
  detected = detection.detect(converter.notations, source, found.stretches)
  fitting = detected.attempts.filter(attempt => attempt.fit is :fits(_))
  if detected.agreed is some(sounds) {
    if source is not :declared(_)
        and detection.doubt(converter.notations, source, found.stretches) is some(doubt) {
      return :unclear(:doubtful(doubt))
    }

    return :understood(
      Meaning { sounds, numbers: found.numbers, joints: found.joints() },
      fitting.map(attempt => attempt.name),
    )
  }

  if fitting.is_empty() { return :unclear(:nothing_fits(detected.attempts)) }
  :unclear(:ambiguous(ambiguity.alternatives(converter, fitting, found.numbers)))
}

// No heading changes how a labeled passage is read.
pub proof fn label_wins(converter: Converter, body: Str, heading: Heading) {
  require split_label(body).0 is not none
  claim if understand(converter, body, heading) returns headed
      and understand(converter, body, :absent) returns plain {
    headed == plain
  }
}

// A label wins over a heading, and a heading over the default scheme.
fn source_of(
  converter: Converter,
  take label: Text?,
  heading: Heading,
  uses_default: Bool,
) -> Source? {
  // Only a label, or the default where there's no heading, declares a scheme.
  claim every name: Text {
    (result == :declared(name))
      == (label == name
        or (label is none
          and heading is :absent
          and uses_default
          and converter.default_scheme == name))
  }

  claim if label is none and heading is :names(names) { result == :one_of(names) }
  claim if result is some(:one_of(names)) { heading == :names(names) }

  if label is some(name) { return :declared(name) }
  match heading {
    :absent => if uses_default and converter.default_scheme is some(name) {
      :declared(name)
    } else {
      :unstated
    }
    :names(names) => :one_of(names)
    :unusable(_) => none
  }
}

spec fn has_two_readings(attempts: [Attempt]) -> Bool {
  any one in attempts {
    any other in attempts {
      one.fit is :fits(_) and other.fit is :fits(_) and one.fit != other.fit
    }
  }
}
