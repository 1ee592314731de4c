import ./marks { Marks }
import ./samples { under }
import ./scripts { Script }

fn unlabeling(target: Script) -> Converter {
  Converter { ..samples.converter(target), saves_labels: false }
}

fn outcome(target: Script, names: Str, body: Str) -> Outcome {
  convert(unlabeling(target), body, under(names))
}

const unsafe = Outcome.left(:reads_back_differently)

test outcome {
  :deva, "", " HK:guNa "       => :converted("गुण ", ["hk"])
  :iast, "", "hk:\r\n guNa"    => :converted("\r\n guṇa", ["hk"])
  :deva, "slp1", "guRa 1.1.2"  => :converted("गुण 1.1.2", ["slp1"])
  :deva, "", "deva: गुण"        => :converted("गुण", ["deva"])
  :deva, "", "deva: गुण्3"       => :left(:letters_against_number("3"))
  :deva, "", "गुण"              => :unchanged
  :deva, "", " गुण"             => :converted("गुण", ["deva"])
  :deva, "", "गुण्3"             => :left(:letters_against_number("3"))
  :iast, "", "ra\u{304}ma"     => :converted("rāma", ["iast"])
  :deva, "", "hk: 1.1.1"       => :unchanged
  :deva, "", "deva: 1.1.1"     => :unchanged
  :deva, "", "deva:"           => :unchanged
  :iast, "", "hk: ca"          => :converted("ca", ["hk"])
  :iast, "", "slp1: prauga"    => :converted("pra·uga", ["slp1"])
  :iast, "hk", "dharma"        => :unchanged
  :iast, "hk", "iast: dharma"  => :converted("dharma", ["iast"])
  :iast, "iast", "hk: chandas" => :converted("chandas", ["hk"])
}

test "a passage is left if a later run would read it otherwise, or not at all" {
  (names, body) = each(
    ("", "hk: chandas"),
    ("", "iast: dharma"),
    ("", "धर्म"),
    ("itrans", "hk: chandas"),
    ("slp1", "Darma"),
    ("deva", "hk: ca"),
    ("", "iast: īḷe"),
    ("", "hk: a-1:2"),
  )
  expect convert(samples.converter(:iast), body, under(names)) is not :left(_)
  expect outcome(:iast, names, body) == unsafe
}

test "a passage is left if her only table would misread it" {
  converter = Converter {
    ..samples.converter_with(samples.tables_named(["slp1"]), :iast),
    saves_labels: false,
    default_scheme: each(none, some("slp1")),
  }

  expect convert(converter, "Darma", :absent) == unsafe
  expect convert(converter, "DAtu", :absent) == :converted("dhātu", ["slp1"])
}

test "no label is taken off under a heading that can't be used" {
  expect convert(unlabeling(each(Script.all)), "hk: guNa", :unusable(:unclosed)) == unsafe
}

test "a passage is left if its bare text would look like a label" {
  expect outcome(:iast, "", "hk: a-1:2 guNa") == unsafe
}

test "what only a label would make unsafe is still listed" {
  converter = Converter { ..unlabeling(:deva), marks: Marks { open: "<", close: ":" } }
  expect convert(converter, each("rAma", "राम"), :absent) == unsafe
}

fn saved_after(open: Str, saves_labels: Bool, body: Str) -> Outcome {
  marks = Marks { open, close: "}" }
  convert(Converter { ..samples.converter(:deva), marks, saves_labels }, body, under("hk"))
}

test saved_after {
  `{\dn`, true, "\nca"     => :converted(" deva:\nच", ["hk"])
  `{\dn`, false, " \r\nca" => :converted("\r\nच", ["hk"])
  `{\dn`, false, "\nच"     => :unchanged
  `{\dn`, false, "च"       => :converted(" च", ["deva"])
  `{\dn`, false, "  च"     => :converted(" च", ["deva"])
  `{\dn`, false, "1.1"     => :unchanged
  `{\सं`, false, "ca"       => :converted(" च", ["hk"])
  `{\dn `, true, " ca"     => :converted("deva: च", ["hk"])
  `{\dn2`, false, " ca"    => :converted("च", ["hk"])
}

test "a passage is left if the space after its mark would spell the other mark" {
  marks = Marks { open: "<s", close: " च" }
  converter = Converter { ..unlabeling(:deva), marks }
  expect convert(converter, "hk:ca", :absent) == unsafe
}

test "the default scheme and the decisions don't count for reading back" {
  declared = Converter { ..unlabeling(:iast), default_scheme: "hk" }
  expect convert(declared, "guNa", :absent) == :converted("guṇa", ["hk"])
  expect convert(declared, "dharma", :absent) == :unchanged
  expect convert(declared, "slp1: Darma", :absent) == unsafe

  scheme = each("hk", "iast")
  decided = Converter { ..unlabeling(:iast), decisions: Map.of_pairs([("dharma", copy scheme)]) }
  expect convert(decided, "dharma", :absent) == :unchanged
  expect convert(decided, "slp1: Darma", :absent) == unsafe
}

// Bits of a passage that the schemes and scripts read in different ways, or that get it listed.
table Token | text: Str {
  a         | "a"
  aa        | "aa"
  c         | "c"
  d         | "d"
  h         | "h"
  capital   | "D"
  long_a    | "A"
  roman     | "ī"
  vedic     | "ḷe"
  deva      | "छ"
  dot       | "."
  bar       | "|"
  space     | " "
  three     | "3"
  number    | " 1.1 "
}

type Tokens = List<Token> where it.size <= 5

const sources = ["", "hk", "itrans", "velthuis", "slp1", "iast", "deva"]

test "what's listed stays listed, and no later run gives a saved passage other sounds" (
  tokens: Tokens,
  target: Script,
) {
  with_labels = samples.converter(target)
  without = Converter { ..with_labels, saves_labels: false }
  later_runs = sources.map(name => Converter {
    ..with_labels,
    default_scheme: if name.is_empty() { none } else { copy name },
  })

  text = tokens.map(it => it.text).join("")
  for label in sources {
    body = if label.is_empty() { copy text } else { "{label}: {text}" }
    for heading in sources.map(name => under(name)) + [under("hk slp1"), :unusable(:unclosed)] {
      before = convert(with_labels, body, heading)
      after = convert(without, body, heading)
      if before is :left(_) or after is :left(:ambiguous(_)) { expect after == before }

      // Devanagari can't be taken for anything else.
      if target == :deva and heading is not :unusable(_) and before is :converted(_, _) {
        expect after is not :left(_)
      }

      :converted(saved, _) = after else continue
      if before is :converted(labeled, _) { expect labeled == "{target.name}: {saved}" }
      expect convert(without, saved, heading) == :unchanged
      :understood(typed, _, _) = understand(
        with_labels,
        body,
        heading.source(with_labels.default_scheme),
      ) else panic("it was converted")
      for later in later_runs {
        match understand(later, saved, heading.source(later.default_scheme)) {
          :understood(again, _, _) => expect again == typed
          :unclear(problem) =>
            expect later.default_scheme is not none and problem is :nothing_fits(_)
        }
      }
    }
  }
}

// Bits of an SLP1 passage. None but the bar has a ḻ.
table Slp1  | text: Str | begins_with_vowel: Bool = false | ends_with_vowel: Bool = false {
  bar       | "|"
  vowel     | "a"       | true                            | true
  vocalic   | "f"       | true                            | true
  syllable  | "kE"      | false                           | true
  closed    | "uz"      | true                            | false
  visarga   | "H"
  danda     | "."
  space     | " "
  dash      | "-"
  prolonged | "o3"      | true                            | false
  number    | " (8|4) "
}

type Slp1Bits = List<Slp1> where it.size <= 3

test "however its scheme is chosen, a bar is saved as ḻh just where it's between two vowels" (
  before: Slp1Bits,
  after: Slp1Bits,
  saves_labels: Bool,
) {
  bits = [Slp1.vowel] + before + [Slp1.bar] + after
  text = bits.map(bit => bit.text).join("")
  is_sound = every at, bit in bits {
    if bit == :bar {
      bits[at - 1].ends_with_vowel and bits.get(at + 1)?.begins_with_vowel == true
    }
  }

  plain = Converter { ..samples.converter(:deva), saves_labels }
  decided = Converter { ..plain, decisions: Map.of_pairs([(decisions.spelling_of(text), "slp1")]) }
  labeled = convert(plain, "slp1: {text}", :absent)
  for found in [
    labeled,
    convert(Converter { ..plain, default_scheme: "slp1" }, text, :absent),
    convert(plain, text, under("slp1")),
    convert(plain, text, :absent),
    convert(decided, text, :absent),
  ] {
    if not is_sound { expect found is :left(_) }
  }

  // Lh is the way around, and is never in doubt.
  spelled_out = bits.map(bit => if bit == :bar { "Lh" } else { bit.text }).join("")
  with_lh = convert(plain, "slp1: {spelled_out}", :absent)
  if is_sound { expect labeled == with_lh }
  if not bits.has(:number) and not bits.has(:prolonged) { expect with_lh is :converted(_, _) }
}
