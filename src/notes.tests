import ./marks { Marks }
import ./samples
import ./scripts { Script }

test "commentary keeps its bytes, and findings have their lines" {
  notes = "\u{feff}1.1.1 rAma\r\n\{\{hk: ziva\r\nca}}\tra\u{304}ma \{\{ziva}}\r\n\{\{ 6.1.77"
  conversion = convert(samples.converter(:deva), notes)
  expect conversion.text
    == "\u{feff}1.1.1 rAma\r\n\{\{deva: शिव\r\nच}}\tra\u{304}ma \{\{ziva}}\r\n\{\{ 6.1.77"
  expect conversion.findings.map(finding => finding.line_number) == [2, 3, 4]
  expect conversion.findings[1].typed == "\{\{ziva}}"
  expect conversion.findings[2].outcome == :left(:unclosed)
}

test "a CR LF is one line end, even if a mark divides it" {
  converter = Converter { ..samples.converter(:deva), marks: Marks { open: "\n>", close: "<" } }
  expect convert(converter, "a\r\n>ca<\r\n>ca<").findings.map(it => it.line_number) == [1, 2]
}

// Each fragment of a file, and what it should become in each script.
table Fragment | typed: Str             | iast: Str               | deva: Str {
  word         | "rAma "                | "rAma "                 | "rAma "
  number       | "6.1.77"               | "6.1.77"                | "6.1.77"
  line_end     | "\r\n"                 | "\r\n"                  | "\r\n"
  unclosed     | "\{\{rAma\n\n"         | "\{\{rAma\n\n"          | "\{\{rAma\n\n"
  stray_close  | "}}"                   | "}}"                    | "}}"
  agreed       | `{{rAma}}`             | `{{iast: rāma}}`        | `{{deva: राम}}`
  declared     | `{{slp1: Cando 1.2.}}` | `{{iast: chando 1.2.}}` | `{{deva: छन्दो 1.2.}}`
  ambiguous    | `{{ziva}}`             | `{{ziva}}`              | `{{ziva}}`
  unfit        | `{{r@ma}}`             | `{{r@ma}}`              | `{{r@ma}}`
  pasted       | `{{वाक्}}`              | `{{iast: vāk}}`         | `{{deva: वाक्}}`
}

type Fragments = List<Fragment> where it.size <= 20

test "matches a model, and a second run changes nothing" (fragments: Fragments, target: Script) {
  converter = samples.converter(target)
  expected = fragments.map(it => if target == :iast { it.iast } else { it.deva }).join("")
  expect convert(converter, fragments.map(it => it.typed).join("")).text == expected
  expect convert(converter, expected).text == expected
}

test "without labels it matches the model, whether or not an earlier run added them" (
  fragments: Fragments,
) {
  converter = Converter { ..samples.converter(:deva), saves_labels: false }
  labeled = fragments.map(it => it.deva).join("")
  expected = labeled.replace("deva: ", "")
  for text in [fragments.map(it => it.typed).join(""), labeled, expected] {
    expect convert(converter, text).text == expected
  }
}

// Each heading, and what {{Sap}} becomes under it. With no heading, that depends on the default.
table Section | heading: Str           | sap: Str? {
  hk          | `{{from: hk}}`         | `{{iast: ṣap}}`
  slp1        | `{{From: slp1, iast}}` | `{{iast: śap}}`
  both        | `{{from: hk slp1}}`    | `{{Sap}}`
  reset       | `{{from:}}`            | none
  unknown     | `{{from: hk wx}}`      | `{{Sap}}`
  unclosed    | `{{from: hk}`          | `{{Sap}}`
  misplaced   | `{{from : hk}}`        | `{{Sap}}`
}

test "a heading reaches just the unlabeled passages before the next one" (
  sections: List<Section>,
  has_default: Bool,
) {
  default_scheme: Text? = if has_default { "slp1" } else { none }
  converter = Converter { ..samples.converter(:iast), default_scheme }
  at_first = if has_default { `{{iast: śap}}` } else { `{{Sap}}` }
  var typed = `{{Sap}}`, expected = copy at_first
  for section in sections {
    sap = section.sap else at_first
    typed.add("{section.heading} \{\{Sap}} \{\{hk: Sap}} \{\{Sap\n\n\{\{Sap}}")
    expected.add("{section.heading} {sap} \{\{iast: ṣap}} \{\{Sap\n\n{sap}")
  }

  expect convert(converter, typed).text == expected
  expect convert(converter, expected).text == expected
}

// What she might type for a heading's label.
table Opening | text: Str {
  right       | "from:"
  no_colon    | "from"
  capitals    | "FROM"
  semicolon   | "From;"
  equals      | "from ="
  dash        | "from-"
  bracketed   | "(from)"
  next_line   | "\r\n from"
  swapped     | "form:"
  shortened   | " Fr:"
  other_word  | "scheme-2:"
}

table Name | text: Str {
  hk       | " hk"
  capitals | " ITRANS"
  comma    | ",velthuis"
  script   | " iast"
  new_line | "\ndeva"
}

type Names = List<Name> where 1 <= it.size <= 3

// SLP1 isn't among the names, and only it reads guNa as guṅa.
test "however a heading is mistyped, the one before it reads nothing under it" (
  opening: Opening,
  names: Names,
) {
  closing = each("}}", ", }}", "} and so", "]] and so", "\nand so", "\n\n}}", " ")
  heading = "\{\{{opening.text}{names.map(name => name.text).join("")}{closing}"
  converter = Converter { ..samples.converter(:iast), default_scheme: each(none, some("slp1")) }
  above = "{each("", `{{from: slp1}}`)} {heading}"
  conversion = convert(converter, above + `{{guNa}} {{hk: guNa}}`)
  expect conversion.text.starts_with(above) and not conversion.text.contains("guṅa")
  if opening != :right or closing is not "}}" | ", }}" {
    expect conversion.text == above + `{{guNa}} {{iast: guṇa}}`
    expect conversion.findings[0].outcome is :left(_)
    expect conversion.findings[1].outcome == :left(:under_unusable_heading)
  }
}
