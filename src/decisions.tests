import ./headings { Heading }
import ./passages
import ./samples { under }
import ./scripts { Script }

fn decided(target: Script, spelling: Str, scheme: Str) -> Converter {
  Converter { ..samples.converter(target), decisions: Map.of_pairs([(copy spelling, copy scheme)]) }
}

test "a decision settles its spelling however it's spaced, and the spaces are kept" {
  converter = decided(:deva, "Ad guNaH", "hk")
  gap = each(" ", "  ", "\t", "\r", "\r\n  ")
  expect passages.convert(converter, " Ad{gap}guNaH{gap}", :absent)
    == :converted("deva: आद्{gap}गुणः{gap}", ["decided"])
  expect passages.convert(converter, "\nAd guNaH", :absent)
    == :converted("deva:\nआद् गुणः", ["decided"])
  for other in ["Ad guNaH 6.1.87", "guNaH", "ad guNaH", "Ad\u{a0}guNaH"] {
    expect passages.convert(converter, other, :absent) is :left(:ambiguous(_))
  }
}

test "the decision's reading has to be listed, though its scheme needn't be" {
  converter = decided(:iast, "chandas", "hk")
  expect passages.convert(converter, "chandas", under("velthuis slp1"))
    == :converted("iast: chandas", ["decided"])
  expect passages.convert(converter, "chandas", under("itrans slp1")) is :left(:ambiguous(_))
}

test "a settled passage is treated as if it had the label" {
  expect passages.convert(decided(:iast, "k.r.s.na", "slp1"), "k.r.s.na", :absent)
    == :converted("iast: k|r|s|na", ["decided"])
  expect passages.convert(decided(:deva, "guN3", "hk"), "guN3", :absent)
    == :left(:letters_against_number("3"))
  expect passages.convert(decided(:iast, "dharma", "iast"), "dharma", :absent) == :unchanged
}

test "a decision changes nothing but an ambiguous passage, and only to a reading that's listed" {
  target = each(Script.all)
  undecided = samples.converter(target)
  headings = ["", "hk", "slp1", "hk slp1", "itrans slp1", "velthuis itrans", "iast slp1"].map(
    names => under(names)
  ) + [Heading.unusable(:unclosed)]
  for spelling in ["guNa", "chandas", "aa", "Sap", "pA.sU.", "k.r.s.na", "īḷe", "ziva 2.47(a)"] {
    for scheme in ["hk", "itrans", "velthuis", "slp1", "iast", "deva"] {
      converter = Converter { ..undecided, decisions: Map.of_pairs([(copy spelling, copy scheme)]) }
      as_labeled = rewrite(undecided, "{scheme}: {spelling}")
      for heading in headings {
        expect passages.convert(converter, "slp1: {spelling}", heading)
          == rewrite(undecided, "slp1: {spelling}")

        before = rewrite(undecided, spelling, heading.source(default_scheme: none))
        after = passages.convert(converter, spelling, heading)
        if before is :left(:ambiguous(listed))
            and as_labeled is :converted(body, _)
            and listed.any(reading => body == "{target.name}: {reading.text}") {
          expect after == :converted(body, ["decided"])
        } else if before is :left(:ambiguous(listed))
            and as_labeled is :unchanged
            and listed.any(reading => reading.text == spelling) {
          expect after == :unchanged
        } else {
          expect after == before
        }
      }
    }
  }
}

// The decisions in a file, or its mistake. The default scheme has no part in them.
fn parsed(file: Str) -> Text {
  converter = Converter { ..samples.converter(:deva), default_scheme: "hk" }
  found = parse(converter, file) catch e { return "{e.line_number}: {e.message}" }
  found.map((spelling, scheme) => "{spelling}={scheme}").join(", ")
}

test parsed {
  ""                            => ""
  "\u{feff}hk: ziva}} \{\{ HK:\tAd\r\n guNaH }} slp1: ca" => "Ad guNaH=hk"
  "\{\{?: r@ma}} \{\{ ?:ziva}} \{\{iast: dharma}}" => "dharma=iast"
  "\{\{hk: Ad guNaH}} \{\{itrans: Ad\n guNaH}}" => "Ad guNaH=hk"
  "\{\{hk: guN3}} \{\{hk:}}"    => "guN3=hk, =hk"
  "\{\{hk: a b}}\r\{\{?: c\r\nd}}\n\{\{hk: guNa\n\n}}" => "4: this decision isn't closed"
  "\{\{?: guNa} \{\{hk: ziva}}" => "1: this decision isn't closed"
  "\n\{\{guNa}}"                => "2: a decision has to begin with a scheme's name and a colon"
  "\{\{hk : guNa}}"             => "1: a decision has to begin with a scheme's name and a colon"
  "\{\{hk?: guNa}}"             => "1: a decision has to begin with a scheme's name and a colon"
  "\{\{kh: guNa}}"              => "1: there's no table named kh"
  "\{\{from: hk}}"              => "1: there's no table named from"
  "\{\{itrans: ziva}}"          => "1: itrans can't read ziva"
  "\{\{hk: ziva 2.47(a)}}"      => "1: ziva 2.47(a) has letters against the number 2.47"
  "\{\{hk: Ad guNaH}}\n\{\{slp1: Ad\nguNaH}}" => "2: an earlier decision gives Ad guNaH other sounds"
}
