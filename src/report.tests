import ./decisions
import ./lines { has_blank_line }
import ./marks { Marks }
import ./questions { Questions }
import ./rewriting { rewrite }
import ./samples
import ./scripts { Script }
import ./sounds { Letter }

fn reported(text: Str, is_dry_run: Bool = false) -> List<Text> {
  converter = samples.converter(:deva)
  report = describe(converter, "n", notes.convert(converter, text).findings, is_dry_run)
  report.lines().map(line => copy line)
}

test "an ambiguous passage is listed with each reading" {
  expect reported(`{{rAma}} {{deva: च}} {{dharma}}`) == [
    `n:1: {{dharma}} is ambiguous`,
    "    hk, itrans, velthuis: धर्म",
    "    slp1: द्हर्म",
    "n: 1 converted, 1 unchanged, 1 left for you",
  ]
}

test "three readings of a long passage are each listed in full, in a dry run too" {
  count = each(1, 500)
  expect reported("\{\{{"cha\r\n".repeat(count)}\t1.1.1}}", each(false, true))[..4] == [
    "n:1: \{\{{"cha ".repeat(count)} 1.1.1}} is ambiguous",
    "    hk, velthuis: {"छ ".repeat(count)} 1.1.1",
    "    itrans: {"च ".repeat(count)} 1.1.1",
    "    slp1: {"च्ह ".repeat(count)} 1.1.1",
  ]
}

test "every letter is printed as it is, so that two readings can't look the same" {
  text = each(Script.all).write([:letter(each(Letter.all))])
  expect on_one_line(text) == text
}

test "a dry run shows each conversion on one line" {
  expect reported("\n\{\{rAma\r\nrAma}}", true) == [
    `n:2: {{rAma rAma}} would become {{deva: राम राम}} (hk, itrans, slp1)`,
    "n: 1 to convert, 0 unchanged, 0 left for you",
  ]
}

table Line  | typed: Str {
  empty     | ""
  blank     | " \t"
  english   | "the name 1.1.1"
  opening   | `{{hk: rAma`
  closing   | `the name}}`
  ambiguous | `{{ziva}}`
}

table LineEnd | text: Str {
  lf          | "\n"
  cr          | "\r"
  cr_lf       | "\r\n"
}

test "notes are reported and converted alike, whichever line ends they have" (
  lines: List<(Line, LineEnd)>,
) {
  var text = "", with_lf = "", ends = List<Text>()
  for (line, drawn) in lines {
    // A CR and then an LF would be one line end, and not two.
    end = if text.ends_with("\r") and line == :empty and drawn == :lf { LineEnd.cr } else { drawn }
    text.add("{line.typed}{end.text}")
    with_lf.add("{line.typed}\n")
    ends.push(end.text)
  }

  expect reported(text, is_dry_run: true) == reported(with_lf, is_dry_run: true)

  converter = samples.converter(:deva)
  var expected = ""
  for at, line in notes.convert(converter, with_lf).text.lines() { expected.add(line + ends[at]) }
  expect notes.convert(converter, text).text == expected
}

test "a passage that fits nothing shows where each scheme stopped" {
  expect reported(`{{zf@}}`)[..5] == [
    `n:1: {{zf@}} fits no scheme`,
    "    hk can't read f",
    "    itrans can't read z",
    "    velthuis can't read z",
    "    slp1 can't read @",
  ]
  expect reported("\{\{hk: a\u{1b}}}")[..2]
    == ["n:1: \{\{hk: a\u{fffd}}} doesn't fit its scheme", "    hk can't read \u{fffd} (U+001B)"]
}

fn first_line(text: Str) -> Text { reported(text)[0] }

test first_line {
  `{{wx: rAma}}`   => `n:1: {{wx: rAma}} declares wx, which has no table`
  `{{hk: 2.47ab}}` => `n:1: {{hk: 2.47ab}} has letters against the number 2.47`
  `{{hk: 8 | 4}}`  => `n:1: {{hk: 8 | 4}} has marks between numbers that may be part of a rule number`
  `{{hk : rAma}}`  => `n:1: {{hk : rAma}} needs "hk:" straight after its opening mark`
  `{{12"s}}`       => `n:1: {{12"s}} wouldn't read back the same once converted`
  `{{rAma`         => `n:1: {{ isn't closed before the next passage or the end of its paragraph`
}

fn asked(converter: Converter, text: Str) -> List<Text> {
  var all = Questions()
  all.add(converter.marks, "n", notes.convert(converter, text).findings)
  ask(converter, all.ranked()).lines().map(line => copy line)
}

test "a question has just the schemes that were listed, in the order of the tables" {
  text = `{{from: iast slp1}} {{cha}} {{from: slp1 itrans}} {{cha}} {{from: hk}} {{cha}}`
  expect asked(samples.converter(:deva), text)
    == [`{{?: cha}} 2 left, first at n:1`, "    itrans: च", "    slp1: च्ह", "    iast: छ"]
}

test "a question's spelling doesn't run into its closing mark" {
  converter = Converter { ..samples.converter(:iast), marks: Marks { open: "[[", close: "]]" } }
  expect asked(converter, "[[guNa [ca]\n]]")[0] == "[[?: guNa [ca] ]] 1 left, first at n:1"
}

table Token  | text: Str {
  word       | "cha"
  capital    | "I"
  verse_part | "a"
  number     | "1.3"
  three      | "3"
  dot        | "."
  opening    | "("
  closing    | ")"
  space      | " "
  tab        | "\t"
  line_break | " \r\n"
  no_break   | "\u{a0}"
}

type Tokens = List<Token> where it.size <= 6

test "however a passage is spaced, its question has the readings of its report" (
  before: Tokens,
  after: Tokens,
  target: Script,
) {
  converter = samples.converter(target)
  body = "{before.map(it => it.text).join("")} cha {after.map(it => it.text).join("")}"
  list = asked(converter, "\{\{{body}}}")
  if not has_blank_line(body) and rewrite(converter, body) is :left(:ambiguous(listed)) {
    expect list[1..]
      == listed.map(it => "    {it.schemes.join(", ")}: {decisions.spelling_of(it.text)}")
  } else {
    expect list.is_empty()
  }
}
