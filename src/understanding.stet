// Works out what a passage says, or why that isn't clear.
import ./ambiguity
import ./converters { Converter }
import ./detection { Attempt, Reading, Source, compose }
import ./labels { misplaced_label, split_label }
import ./numerals { separate, texts_of }
import ./outcomes { Problem }

// All that a passage says, whatever it's written in. A numeral's role is left out, since it can
// depend on the scheme. The 3 of Velthuis huu/3 passes for a rule number until it's converted.
pub data Meaning { sounds: Reading, numerals: List<Text>, joints: List<Text?> }

// A stray bar keeps a passage from being converted, but not from being understood, since a decision
// may still choose its reading.
pub type Understanding =
  | understood(Meaning, detected: List<Text>, has_stray_bar: Bool)
  | unclear(Problem)

// A passage is read as its label says. `if_unlabeled` is what's been said of one that has no label,
// as Heading.source gives it.
pub fn understand(
  converter: Converter,
  body: Str,
  if_unlabeled: Source? = :unstated,
) -> Understanding {
  // The sounds are those that detection settled on, given what she has said about the passage.
  spec stated = source_of(split_label(body).0, if_unlabeled)
  claim if result is :understood(meaning, _, _) {
    spec found = separate(split_label(body).1)
    meaning.numerals == texts_of(found.numerals)
      and meaning.joints == found.joints()
      and stated is some(source)
      and detection.detect(converter.notations, source, compose(found.stretches)).agreed
        == meaning.sounds
  }

  // A passage that can be read in two ways is ambiguous, and comes with each of its readings.
  spec is_well_labeled = misplaced_label(converter, body) is none
    and if stated is some(:declared(name)) { converter.knows(name) } else { true }
  claim if is_well_labeled
      and stated is some(source)
      and separate(split_label(body).1) returns found {
    spec attempts = detection.detect(converter.notations, source, compose(found.stretches)).attempts
    (result is :unclear(:ambiguous(_))) == has_two_readings(attempts)
      and if result is :unclear(:ambiguous(listed)) {
        ambiguity.lists(converter, listed, attempts, texts_of(found.numerals))
      }
  }

  // Whatever detection settles is understood, unless it's undeclared and there's a doubt about it.
  claim if is_well_labeled
      and stated is some(source)
      and separate(split_label(body).1) returns found {
    if detection.detect(converter.notations, source, compose(found.stretches)).agreed is none {
      result is :unclear(:ambiguous(_) | :nothing_fits(_))
    } else if source is not :declared(_)
        and detection.doubt(converter.notations, source, compose(found.stretches)) is some(doubt) {
      result == :unclear(:doubtful(doubt))
    } else {
      result is :understood(_, _, _)
    }
  }

  // Only a declaration gets a passage past a doubt, and it always does.
  claim if result is :understood(_, _, _)
      and stated is some(source)
      and source is not :declared(_) {
    spec found = separate(split_label(body).1)
    detection.doubt(converter.notations, source, compose(found.stretches)) is none
  }

  claim if result is :unclear(:doubtful(_)) { stated is not some(:declared(_)) }

  // A bar is looked for in the tables that were detected, whether or not she declared one.
  claim if result is :understood(_, detected, has_stray_bar) {
    spec found = separate(split_label(body).1)
    has_stray_bar
      == detection.has_stray_bar(converter.notations, detected, compose(found.stretches))
  }

  // Under a heading that can't be used, only a label gets a passage read.
  claim (result is :unclear(:under_unusable_heading))
    == (if_unlabeled is none
      and split_label(body).0 is none
      and misplaced_label(converter, body) is none)

  if misplaced_label(converter, body) is some(name) { return :unclear(:misplaced_label(name)) }

  (label, text) = split_label(body)
  source = source_of(label, if_unlabeled) else return :unclear(:under_unusable_heading)
  if source is :declared(name) and not converter.knows(name) {
    return :unclear(:unknown_scheme(name))
  }

  found = separate(text) catch e { return :unclear(:letters_against_number(e.number)) }
  composed = compose(found.stretches)
  detected = detection.detect(converter.notations, source, composed)
  fitting = detected.attempts.filter(attempt => attempt.fit is :fits(_))
  if fitting.is_empty() { return :unclear(:nothing_fits(detected.attempts)) }
  sounds = detected.agreed else {
    // Some candidate fits, so they can only have failed to agree by reading it in two ways.
    prove has_two_readings(detected.attempts) by {
      prove fitting[0].fit is :fits(first) and detected.agreed != first
    }

    listed = ambiguity.alternatives(converter, fitting, texts_of(found.numerals))
    return :unclear(:ambiguous(listed))
  }

  if source is not :declared(_)
      and detection.doubt(converter.notations, source, composed) is some(doubt) {
    return :unclear(:doubtful(doubt))
  }

  names = fitting.map(attempt => attempt.name)
  has_stray_bar = detection.has_stray_bar(converter.notations, names, composed)
  meaning = Meaning { sounds, numerals: texts_of(found.numerals), joints: found.joints() }
  :understood(meaning, names, has_stray_bar)
}

// Neither a heading nor the default scheme changes how a labeled passage is read.
pub proof fn label_wins(converter: Converter, body: Str, if_unlabeled: Source?) {
  require split_label(body).0 is not none
  claim if understand(converter, body, if_unlabeled) returns headed
      and understand(converter, body) returns plain {
    headed == plain
  }
}

fn source_of(label: Text?, if_unlabeled: Source?) -> Source? {
  claim if label is some(name) { result == :declared(name) } else { result == if_unlabeled }

  if label is some(name) { :declared(name) } else { if_unlabeled }
}

spec fn has_two_readings(attempts: [Attempt]) -> Bool {
  any one in attempts {
    any other in attempts {
      one.fit is :fits(_) and other.fit is :fits(_) and one.fit != other.fit
    }
  }
}
