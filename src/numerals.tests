import ./outcomes { Alternative, Outcome }
import ./passages
import ./rewriting { converted, outcome }
import ./samples
import ./scripts { Script }

// Shows each number in angle brackets.
fn bracketed(text: Str) -> Text {
  found = separate(text) catch e { return "{e.number} has letters against it" }
  weave(found.stretches, found.numerals.map(numeral => "<{numeral.text}>"))
}

test bracketed {
  ""                            => ""
  "iko yaRaci 6.1.77"           => "iko yaRaci <6.1.77>"
  "(1.1.1-3, 8|4|68)"           => "(<1.1.1-3>, <8|4|68>)"
  "1. rAmaH 2.4.71."            => "<1.> rAmaH <2.4.71.>"
  "uvAca..47.. ||48||"          => "uvAca..<47>.. ||<48>||"
  "वृद्धिरादैच् १।१।१"              => "वृद्धिरादैच् <१।१।१>"
  "o3m o3.m devadatta3. अग्ना३इ" => "o<3>m o<3>.m devadatta<3>. अग्ना<३>इ"
  "hU~3. देव३. a 3. a-3. a|3."   => "hU~<3>. देव<३>. a <3.> a-<3.> a|<3.>"
  "इति॥3. '3."                  => "इति॥<3.> '<3.>"
  "a3.1."                       => "3.1. has letters against it"
  "VI.1.77"                     => "1.77 has letters against it"
  "2.47ab"                      => "2.47 has letters against it"
  "1.1.a"                       => "1.1 has letters against it"
  "P3.1.1"                      => "3.1.1 has letters against it"
  "I 1.1"                       => "1.1 has letters against it"
  "vi. 1. 77"                   => "1. has letters against it"
  "vi 1.4.58, i (2.36)"         => "vi <1.4.58>, i (<2.36>)"
  "div, 7.1.84 kR^I 6.116"      => "div, <7.1.84> kR^I <6.116>"
  "I3 agnA3i, 8.2.107"          => "I<3> agnA<3>i, <8.2.107>"
  "i' 1.1.1"                    => "i' <1.1.1>"
  "Ch.Up. 6.1"                  => "6.1 has letters against it"
  "1.1 BU 1.3.1"                => "1.3.1 has letters against it"
  "Ra\u{304}m. 1.1 Mbh 1.1"     => "Ra\u{304}m. <1.1> Mbh <1.1>"
  "2.47. cd"                    => "2.47. has letters against it"
  "(2.47 a) 2.48 cd."           => "(<2.47> a) <2.48> cd."
  "2.47 a\u{304}"               => "<2.47> a\u{304}"
  "agnA3 a"                     => "agnA<3> a"
  "3sg"                         => "3 has letters against it"
}

fn roles(text: Str) -> List<Role> { separate(text).numerals.map(numeral => numeral.role) }

test roles {
  "o3m hU~3 देव३"  => [:prolongation, :prolongation, :prolongation]
  "a 3 a|3 इति॥3" => [:rule_number, :rule_number, :rule_number]
  "huu/3 he3 3"   => [:rule_number, :prolongation, :rule_number]
}

table Key | text: Str {
  digit   | "1"
  three   | "3"
  dot     | "."
  bar     | "|"
  space   | " "
  letter  | "ā"
}

test "nothing is lost, and no digit is left for a scheme to read" (keys: List<Key>) {
  text = keys.map(key => key.text).join("")
  found = separate(text) catch _ {
    expect keys.has(:letter)
    return
  }

  expect weave(found.stretches, texts_of(found.numerals)) == text
  expect not found.stretches.any(stretch => stretch.has('1') or stretch.has('3'))
  expect not found.numerals.any(it => it.text.contains("ā") or it.text.has(' '))
}

test "a rule number with letters is left, even if the scheme is declared" {
  expect outcome(:deva, "slp1: iko yaRaci VI.1.77") == :left(:letters_against_number("1.77"))
}

test "a rule number's Roman numeral or initial isn't converted as Sanskrit" {
  expect outcome(:deva, each("hk: rAma I. 1. 1", "rAma I-1-1", "vfdDi VI/1/77", "rAma 1.1.1 v3"))
    is :left(:letters_against_number(_))
}

table Digits | text: Str {
  one        | "1"
  three      | "3"
  several    | "077"
  devanagari | "४२"
  kannada    | "೭"
}

// Some of these spell a sound in one scheme or another.
table Joint | text: Str {
  dot       | "."
  two_dots  | ".."
  bar       | "|"
  danda     | "।"
  slash     | "/"
  dash      | "–"
  comma     | ","
  colon     | ":"
}

data RuleNumber { first: Digits, later: LaterParts, has_full_stop: Bool }
type LaterParts = List<(Joint, Digits)> where it.size <= 4

fn RuleNumber.text(self) -> Text {
  later = @later.map(((joint, digits)) => "{joint.text}{digits.text}").join("")
  "{@first.text}{later}{if @has_full_stop { "." } else { "" }}"
}

test "rule numbers keep every character, in every scheme" (first: RuleNumber, last: RuleNumber) {
  (label, word) = each(
    ("hk", "rAma"),
    ("itrans", "raama"),
    ("velthuis", "raama"),
    ("slp1", "rAma"),
    ("iast", "rāma"),
  )
  expect converted(:deva, "{label}: {first.text()} {word} ({last.text()}) {last.text()}")
    == "deva: {first.text()} राम ({last.text()}) {last.text()}"
}

table Gap  | text: Str {
  nothing  | ""
  space    | " "
  new_line | "\n"
  no_break | "\u{a0}"
}

type SpacedParts = List<(Gap, Joint, Gap, Digits)> where 1 <= it.size <= 3

test "however a rule number is spaced, it's kept or its passage is left" (
  first: Digits,
  later: SpacedParts,
  target: Script,
) {
  label = each("hk", "itrans", "velthuis", "slp1", "iast")
  number = later
    .map(((before, joint, after, digits)) => "{before.text}{joint.text}{after.text}{digits.text}")
    .join("")
  word = if target == :iast { "iti" } else { "इति" }
  match outcome(target, "{label}: iti {first.text}{number}") {
    :converted(body, _) => expect body == "{target.name}: {word} {first.text}{number}"
    :unchanged => expect label == target.name

    // No scheme spells a sound with a comma or a dash.
    :left(_) => expect later.any(part => part.1 is not :comma | :dash)
  }
}

table Chapter | numeral: Str {
  one         | "I"
  two         | "II"
  three       | "III"
  four        | "IV"
  five        | "V"
  six         | "VI"
  seven       | "VII"
  eight       | "VIII"
  ten         | "X"
}

test "a rule number with a Roman numeral is left, however it's joined" (
  chapter: Chapter,
  is_lower: Bool,
  before: Gap,
  joint: Joint,
  after: Gap,
) {
  label = each("", "hk: ", "itrans: ", "velthuis: ", "slp1: ")
  start = each("", "iti ", "iti (", "iti 6.", "iti 6-", "iti 6, ", "iti||")
  numeral = if is_lower { chapter.numeral.lower_ascii() } else { copy chapter.numeral }
  body = "{label}{start}{numeral}{before.text}{joint.text}{after.text}1.77"
  if body.starts_with("{numeral}:") {
    expect outcome(:deva, body) == :left(:unknown_scheme(numeral.lower_ascii()))
  } else {
    expect outcome(:deva, body) is :left(:letters_against_number(_))
  }
}

test "a 3 after a letter is converted only if it can prolong a vowel" {
  letter = each(sounds.Letter.all)
  body = "iast: a {Script.iast.write([:letter(letter)])}3"
  if letter.kind == :consonant {
    expect outcome(:deva, body) == :left(:letters_against_number("3"))
  } else {
    expect converted(:deva, body) == "deva: अ {letter.devanagari}3"
  }
}

// What may follow a word. None has the 3 that's tested, or puts a number against it.
table Sequel | text: Str {
  dot        | "."
  bar        | "|"
  bracket    | ")"
  space      | " "
  new_line   | "\n"
  word       | " iti"
  dotted     | ".iti"
  number     | " 8.2.84"
  stop       | " 1."
}

type Sequels = List<Sequel> where it.size <= 4

// An outcome with no 3 in its text.
fn unprolonged(found: Outcome) -> Outcome {
  match found {
    :converted(body, detected) => :converted(body.replace("3", ""), detected)
    :left(:ambiguous(listed)) =>
      :left(:ambiguous(listed.map(it => Alternative { ..it, text: it.text.replace("3", "") })))
    else => found
  }
}

test "the 3 of a prolonged vowel changes nothing about how the rest is read" (
  sequels: Sequels,
  target: Script,
) {
  converter = samples.converter(target)
  rest = sequels.map(it => it.text).join("")
  for label in ["", "hk: ", "itrans: ", "velthuis: ", "slp1: ", "iast: ", "deva: "] {
    for word in ["ehi", "1.1 he", "agnA", "tvaM", "hU~", "agnā", "देव"] {
      found = passages.convert(converter, "{label}{word}3{rest}")
      if word == "hU~" and rest.starts_with(".iti") {
        // Only straight after a letter may a 3 have letters against it.
        expect found == :left(:letters_against_number("3"))
      } else {
        expect unprolonged(found) == passages.convert(converter, "{label}{word}{rest}")
      }
    }
  }
}
