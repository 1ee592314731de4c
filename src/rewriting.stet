// The first step of passages.convert: writes a clear passage in the target script, with a label.
import ./converters { Converter }
import ./detection { Reading, Source }
import ./labels { split_label }
import ./numerals
import ./outcomes { Outcome }
import ./read_back
import ./understanding { Meaning, understand }

// A passage is left if it isn't clear, or if it can't be written safely.
pub fn rewrite(converter: Converter, body: Str, if_unlabeled: Source? = :unstated) -> Outcome {
  claim if result is :converted(new_body, _) {
    keeps_meaning(converter, body, if_unlabeled, new_body)
  }

  spec typed = understand(converter, body, if_unlabeled)
  claim if typed is :unclear(problem) { result == :left(problem) }

  // A clear passage is converted to the target script, unless that's needless or unsafe.
  claim if typed is :understood(meaning, _, has_stray_bar) {
    spec is_needless = (converter.saves_labels and split_label(body).0 == converter.target.name)
      or has_no_letters(meaning.sounds)
    spec wanted =
      labels.with_target_label(converter, converter.write(meaning.sounds, meaning.numerals))
    if is_needless {
      result is :unchanged
    } else if has_stray_bar {
      result == :left(:stray_bar)
    } else if numerals.after_consonant(meaning.numerals, meaning.sounds) is some(number) {
      result == :left(:letters_against_number(number))
    } else if read_back.is_one_passage(converter, wanted)
        and keeps_meaning(converter, body, if_unlabeled, wanted) {
      result is :converted(new_body, _) and new_body == wanted
    } else {
      result is :left(:reads_back_differently | :marks_between_numbers)
    }
  }

  match understand(converter, body, if_unlabeled) {
    :unclear(problem) => :left(problem)
    :understood(meaning, detected, has_stray_bar) => {
      if is_finished(converter, body, meaning) { return :unchanged }
      if has_stray_bar { return :left(:stray_bar) }
      if numerals.after_consonant(meaning.numerals, meaning.sounds) is some(number) {
        return :left(:letters_against_number(number))
      }

      new_body =
        labels.with_target_label(converter, converter.write(meaning.sounds, meaning.numerals))
      if read_back.problem(converter, new_body, :absent, meaning) is some(problem) {
        return :left(problem)
      }

      :converted(new_body, detected)
    }
  }
}

// Whether both passages can be read, and have the same sounds and the same rule numbers. The
// new one has a label, so it needs no heading.
spec fn keeps_meaning(
  converter: Converter,
  body: Str,
  if_unlabeled: Source?,
  new_body: Str,
) -> Bool {
  understand(converter, body, if_unlabeled) is :understood(before, _, _)
    and understand(converter, new_body) is :understood(after, _, _)
    and after.sounds == before.sounds
    and after.numerals == before.numerals
    and after.joints == before.joints
}

spec fn has_no_letters(reading: Reading) -> Bool {
  every stretch in reading {
    every sound in stretch { sound is not :letter(_) }
  }
}

fn is_finished(converter: Converter, body: Str, meaning: Meaning) -> Bool {
  (converter.saves_labels and split_label(body).0 == converter.target.name)
    or meaning.sounds.all(stretch => stretch.all(sound => sound is :punctuation(_)))
}
