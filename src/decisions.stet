// Her answers to the questions, each of which gives a scheme for one ambiguous spelling.
import ./converters { Converter }
import ./detection { Reading }
import ./labels { split_label }
import ./lines
import ./outcomes { Outcome }
import ./rewriting { rewrite }
import ./understanding { understand }

// The second step of passages.convert. If the first found the passage ambiguous, and a decision
// settles it, it's given that label and rewritten again.
pub fn settle(converter: Converter, body: Str, take undecided: Outcome) -> Outcome {
  // Only an ambiguous passage is affected.
  claim if undecided is not :left(:ambiguous(_)) { result == undecided }

  // It can only become one of the readings that would have been listed.
  claim if undecided is :left(:ambiguous(listed)) and result is :converted(new_body, _) {
    any reading in listed {
      new_body == labels.with_target_label(converter, reading.text)
    }
  }

  // A settled passage is treated as if it had the label, and any other as if there were no
  // decision.
  claim match as_decided(converter, body, undecided) {
    some(labeled) => match rewrite(converter, labeled) {
      :converted(new_body, _) => result is :converted(saved, _) and saved == new_body
      as_labeled => result == as_labeled
    }
    none => result == undecided
  }

  :left(:ambiguous(listed)) = undecided else return undecided
  scheme = converter.decisions.get(spelling_of(body)) else return undecided
  labeled = labels.with_label(scheme, body)
  :understood(meaning, _, _) = understand(converter, labeled) else return undecided
  chosen = converter.write(meaning.sounds, meaning.numerals)
  if not listed.any(reading => reading.text == chosen) { return undecided }
  match rewrite(converter, labeled) {
    :converted(new_body, _) => :converted(new_body, ["decided"])
    as_labeled => as_labeled
  }
}

// The passage with its decision's label, if it's ambiguous and that scheme's reading is listed.
pub spec fn as_decided(converter: Converter, body: Str, undecided: Outcome) -> Text? {
  :left(:ambiguous(listed)) = undecided else return none
  labeled = labels.with_label(try converter.decisions.get(spelling_of(body)), body)
  :understood(meaning, _, _) = understand(converter, labeled) else return none
  is_listed = any reading in listed {
    reading.text == converter.spelled(meaning.sounds, meaning.numerals)
  }

  if is_listed { labeled } else { none }
}

const blanks = ascii_set(" \t\r\n")

// A passage's text, with each run of blanks as one space and none at its ends.
pub fn spelling_of(text: Str) -> Text {
  text.split_in(blanks).filter(word => not word.is_empty()).join(" ")
}

// A mistake in the file of decisions.
pub data DecisionError { line_number: Int, message: Text }

data Mistake { message: Text }
data Decision { spelling: Text, scheme: Text, sounds: Reading }

// Parses a file that's marked as the notes are, and returns the scheme for each spelling in it.
pub fn parse(converter: Converter, file: Str) -> Map<Text, Text> {
  var by_spelling = Map<Text, Decision>()
  pieces = converter.marks.split(file)
  for at, piece in pieces {
    {
      match piece {
        :passage(body) if not body.trim_start().starts_with("?:") => {
          decision = read(converter, body)
          if by_spelling.get_or_insert(decision.spelling, decision).sounds != decision.sounds {
            fail Mistake { message: "an earlier decision gives {decision.spelling} other sounds" }
          }
        }
        :unclosed => fail Mistake { message: "this decision isn't closed" }
        :passage(_) | :commentary(_) => {}
      }
    } catch Mistake { message } {
      offset = converter.marks.join(pieces[..at]).size
      fail DecisionError { line_number: 1 + lines.count_ends(file, 0, offset), message }
    }
  }

  Map.of(by_spelling.values(), decision => (decision.spelling, decision.scheme))
}

fn read(converter: Converter, body: Str) -> Decision {
  (some(scheme), text) = split_label(body)
    else fail Mistake { message: "a decision has to begin with a scheme's name and a colon" }
  if not converter.knows(scheme) { fail Mistake { message: "there's no table named {scheme}" } }
  spelling = spelling_of(text)
  match understand(converter, labels.with_label(scheme, spelling)) {
    :understood(meaning, _, _) => Decision { spelling, scheme, sounds: meaning.sounds }
    :unclear(:letters_against_number(number)) => fail Mistake {
      message: "{spelling} has letters against the number {number}",
    }
    :unclear(_) => fail Mistake { message: "{scheme} can't read {spelling}" }
  }
}
