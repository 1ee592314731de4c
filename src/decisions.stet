// Her answers to the questions, each of which gives a scheme for one ambiguous spelling.
import ./passages { Converter, Heading, Outcome }

// Converts a passage. If it's ambiguous, and a decision settles it, it's given that label first.
pub fn convert(converter: Converter, body: Str, heading: Heading) -> Outcome {
  // Only an ambiguous passage is affected.
  spec undecided = converter.convert(body, heading)
  claim if undecided is not :left(:ambiguous(_)) { result == undecided }

  // It can only become one of the readings that would have been listed.
  claim if undecided is :left(:ambiguous(listed)) and result is :converted(new_body, _) {
    any reading in listed { new_body == converter.labeled(reading.text) }
  }

  // A settled passage is treated as if it had the label, and any other as if there were no
  // decision.
  claim match settled(converter, body, heading) {
    some(labeled) => match converter.convert(labeled) {
      :converted(new_body, _) => result is :converted(saved, _) and saved == new_body
      as_labeled => result == as_labeled
    }
    none => result == undecided
  }

  outcome = converter.convert(body, heading)
  :left(:ambiguous(listed)) = outcome else return outcome
  scheme = converter.decisions.get(passages.spelling(body)) else return outcome
  labeled = with_label(scheme, body)
  :understood(meaning, _) = converter.understand(labeled, :absent) else return outcome
  chosen = converter.write(meaning.sounds, meaning.numbers)
  if not listed.any(reading => reading.text == chosen) { return outcome }
  match converter.convert(labeled) {
    :converted(new_body, _) => :converted(new_body, ["decided"])
    as_labeled => as_labeled
  }
}

// The passage with its decision's label, if it's ambiguous and that scheme's reading is listed.
pub spec fn settled(converter: Converter, body: Str, heading: Heading) -> Text? {
  :left(:ambiguous(listed)) = converter.convert(body, heading) else return none
  labeled = with_label(try converter.decisions.get(passages.spelling(body)), body)
  :understood(meaning, _) = converter.understand(labeled, :absent) else return none
  is_listed = any reading in listed {
    reading.text == converter.spelled(meaning.sounds, meaning.numbers)
  }

  if is_listed { labeled } else { none }
}

fn with_label(scheme: Str, text: Str) -> Text { "{scheme}:{text}" }
