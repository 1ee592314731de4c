// Has the last word on a passage: what's saved in its place, or why it's left as it is.
import ./converters { Converter }
import ./decisions
import ./detection { compose }
import ./headings { Heading }
import ./labels { split_label }
import ./numerals { separate }
import ./outcomes { Outcome }
import ./read_back
import ./rewriting { rewrite }
import ./understanding { understand }

// There are three steps. The passage is rewritten with a label, and if it's ambiguous, a decision
// may settle it. Only then may the label come off, so that whatever would be listed still is.
pub fn convert(converter: Converter, body: Str, heading: Heading = :absent) -> Outcome {
  claim if result is :converted(saved, _) { says_the_same(converter, body, heading, saved) }

  // One space or a line break parts it from a mark that ends with a letter. Others get no space.
  claim if result is :converted(saved, _) {
    if converter.marks.open_ends_with_letter() {
      saved.get(0) is some('\n' | '\r') or (saved.get(0) == ' ' and saved.get(1) != ' ')
    } else {
      saved.get(0) != ' '
    }
  }

  // The last step only affects a converted passage, and only if she asked for it.
  spec undecided = rewrite(converter, body, heading.source(converter.default_scheme))
  spec with_label = decisions.settle(converter, body, undecided)
  claim if converter.saves_labels or with_label is not :converted(_, _) { result == with_label }

  // It loses just its label, unless that's needless or unsafe.
  claim if not converter.saves_labels and with_label is :converted(labeled, detected) {
    spec bare = converter.marks.spaced(split_label(labeled).1)
    if bare == body {
      result is :unchanged
    } else if read_back.is_one_passage(converter, bare)
        and says_the_same(converter, body, heading, bare) {
      result is :converted(saved, shown) and saved == bare and shown == detected
    } else {
      result == :left(:reads_back_differently)
    }
  }

  // With no heading to narrow them, none of her tables can take a bare passage for other sounds.
  claim if not converter.saves_labels and heading is :absent and result is :converted(saved, _) {
    understand(converter, saved, heading.source(default_scheme: none)) is :understood(meaning, _, _)
      and if split_label(saved) is (none, text) and separate(text) returns found {
        every notation in converter.notations {
          if notation is :scheme(_)
              and notation.read(compose(found.stretches).stretches) is :fits(sounds) {
            sounds == meaning.sounds
          }
        }
      }
  }

  rewritten = rewrite(converter, body, heading.source(converter.default_scheme))
  decided = decisions.settle(converter, body, rewritten)
  if converter.saves_labels { decided } else { without_label(converter, body, heading, decided) }
}

// Takes the label off a converted passage, or leaves the passage if its sounds depend on that.
fn without_label(
  converter: Converter,
  body: Str,
  heading: Heading,
  take outcome: Outcome,
) -> Outcome {
  :converted(labeled, detected) = outcome else return outcome
  bare = converter.marks.spaced(split_label(labeled).1)
  if bare == body { return :unchanged }
  is_safe = understand(converter, labeled) is :understood(meaning, _, _)
    and read_back.problem(converter, bare, heading, meaning) is none
  if is_safe { :converted(bare, detected) } else { :left(:reads_back_differently) }
}

// What's listed with labels is listed without them, for the same reason, and nothing else becomes
// ambiguous.
pub proof fn stays_listed(converter: Converter, body: Str, heading: Heading) {
  require converter.saves_labels
  claim if convert(converter, body, heading) returns usual
      and convert(Converter { ..converter, saves_labels: false }, body, heading) returns bare {
    if usual is :left(_) or bare is :left(:ambiguous(_)) { bare == usual }
  }
}

// Whether the saved passage has the sounds and rule numbers that she typed. What she typed is read
// with its decision's label, if it has one. What's saved is read under its heading, if it's bare.
pub spec fn says_the_same(converter: Converter, body: Str, heading: Heading, saved: Str) -> Bool {
  source = heading.source(converter.default_scheme)
  typed = match decisions.as_decided(converter, body, rewrite(converter, body, source)) {
    some(labeled) => understand(converter, labeled)
    none => understand(converter, body, source)
  }

  later = if converter.saves_labels {
    understand(converter, saved)
  } else {
    understand(converter, saved, heading.source(default_scheme: none))
  }

  typed is :understood(before, _, _) and later is :understood(after, _, _) and after == before
}
