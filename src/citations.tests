import ./converters { Converter }
import ./passages
import ./samples { all_texts }
import ./scripts { Script }

table Space | text: Str {
  space     | " "
  tab       | "\t"
  lf        | "\n"
  cr        | "\r"
  cr_lf     | "\r\n"
  no_break  | "\u{a0}"
}

// One of these with a plain space on each side, any of which may be missing.
data Spacing { has_first: Bool, middle: Space?, has_last: Bool }

fn Spacing.text(self) -> Text {
  "{if @has_first { " " } else { "" }}{@middle?.text else ""}{if @has_last { " " } else { "" }}"
}

// Expects the passage to be listed for its number, or else converted with the number kept.
fn expect_citation(is_cited: Bool, converter: Converter, body: Str, number: Str) {
  if is_cited {
    expect passages.convert(converter, body) == :left(:letters_against_number(number))
  } else {
    expect passages.convert(converter, body) is :converted(new_body, _)
      and new_body.contains(number)
  }
}

test "a word before a number is Sanskrit unless it has the form of a source" (
  start: Spacing,
  space: Space,
  target: Script,
) {
  converter = samples.converter(target)

  // Only SLP1 has an f, so the passage is clear without a label too.
  opening = each("slp1: ", "kft (", "slp1: 2.1 kft,{start.text()}")
  size = each(1..=5)
  for word in all_texts("Pa", size) {
    is_capitals = not word.has('a')
    is_short_name = word.starts_with("P") and size <= 4
    for (between, is_cited) in [
      (copy space.text, is_capitals),
      (".{space.text}", is_capitals or is_short_name),
      (" .{space.text} ", is_capitals or is_short_name),
      (",{space.text}", false),
      ("..{space.text}", false),
      ("{space.text}(", false),
    ] {
      expect_citation(is_cited, converter, "{opening}{word}{between}6.1.77 iti", "6.1.77")
    }
  }
}

test "letters after a number are Sanskrit unless they have the form of a verse's part" (
  gap: Spacing,
  padding: Spacing,
  target: Script,
) {
  converter = samples.converter(target)
  opening = each("slp1: te ", "kft ")
  (open, close) = each(("(", ")"), ("[", "]"), (" ", ""), ("(", "]"), ("(", ""), (" ", ")"))
  for letters in all_texts("abcde", 1) + all_texts("abcd", 2) + ["A", "abc"] {
    for rest in ["", " iti"] {
      is_alone = "{open}{close}" is "()" | "[]" or (open == " " and close == "" and rest == "")
      is_cited = is_alone and letters is "a" | "b" | "c" | "d" | "ab" | "cd"
      body = "{opening}2.47{gap.text()}{open}{letters}{padding.text()}{close}{rest}"
      expect_citation(is_cited, converter, body, "2.47")
    }
  }
}
