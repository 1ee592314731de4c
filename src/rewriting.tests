import ./detection { Attempt }
import ./headings { Heading }
import ./marks { Marks }
import ./outcomes { Alternative }
import ./passages
import ./samples { all_texts }
import ./scripts { Script }
import ./sounds

pub fn outcome(target: Script, body: Str) -> Outcome {
  passages.convert(samples.converter(target), body)
}

pub fn converted(target: Script, body: Str) -> Text? {
  :converted(new_body, _) = outcome(target, body) else return none
  new_body
}

test converted {
  :iast, "rAma"                            => "iast: rāma"
  :deva, "rAma"                            => "deva: राम"
  :deva, " HK:ziva "                       => "deva: शिव "
  :deva, "slp1: iko yaRaci 6.1.77 ."       => "deva: इको यणचि 6.1.77 ।"
  :iast, "slp1: aiuR"                      => "iast: a·iuṇ"
  :iast, "hk:\r\n  rAmo |\r\n  sItA ||1||" => "iast:\r\n  rāmo |\r\n  sītā ||1||"
  :iast, "वृद्धिरादैच् १।१।१"                  => "iast: vṛddhirādaic १।१।१"
  :iast, "hk: a a 8 | 4 | 68"              => "iast: a a 8 | 4 | 68"
  :deva, "hk: ca || 47 || ca || 48 ||"     => "deva: च ॥ 47 ॥ च ॥ 48 ॥"
  :deva, "iast: chandas"                   => "deva: छन्दस्"
  :iast, "velthuis: huu/3"                 => "iast: hūm\u{310}3"
  :deva, "velthuis: o3.m"                  => "deva: ओ3\u{902}"
}

test "a passage that needs no work stays exactly as it is" {
  expect outcome(:iast, each("iast:ra\u{304}ma", "", " 1.1.1 ", "hk: ?")) == :unchanged
}

test "an ambiguous passage has each reading once" {
  expect outcome(:deva, "ziva 1.2") == :left(:ambiguous([
    Alternative { text: "शिव 1.2", schemes: ["hk"] },
    Alternative { text: "षिव 1.2", schemes: ["slp1"] },
  ]))
  expect outcome(:iast, "dharma") == :left(:ambiguous([
    Alternative { text: "dharma", schemes: ["hk", "itrans", "velthuis"] },
    Alternative { text: "d·harma", schemes: ["slp1"] },
  ]))
}

test "a table that doesn't fit casts no doubt on a dot" {
  expect converted(:iast, `"siva.h`) == "iast: śivaḥ"
}

test "a ḷ is in doubt only where it's typed as one, straight between the other letters" {
  expect converted(:deva, "mfxa") == "deva: मृऌअ"
  expect converted(:iast, "ईऌए") == "iast: īḷe"
  expect converted(:deva, "ī·ḷe") == "deva: ईऌए"
}

test "a bar is in doubt only where her table reads it, by itself, as ḻh" {
  expect converted(:iast, "slp1: iti 8|4|68") == "iast: iti 8|4|68"
  expect outcome(:iast, "slp1: iti 8 | 4") == :left(:stray_bar)
  tables = "[mine]\na = a\nā = ā\nkṣa = x\nḻh = |\n|| = ||\n[other]\na = a\nḻ = |"
  converter = samples.converter_with(tables, :iast)
  expect passages.convert(converter, "mine: x|a\u{304} ||")
    == :converted("iast: kṣaḻhā ||", ["mine"])
  expect passages.convert(converter, "mine: a|x") == :left(:stray_bar)
  expect passages.convert(converter, "other: a|") == :converted("iast: aḻ", ["other"])
}

test "a label wins over the default scheme" {
  converter = Converter { ..samples.converter(:iast), default_scheme: "hk" }
  expect passages.convert(converter, "ziva") == :converted("iast: śiva", ["hk"])
  expect passages.convert(converter, "slp1: ziva") == :converted("iast: ṣiva", ["slp1"])
}

// What becomes of a passage under a heading with these names, though SLP1 is the default.
fn outcome_under(names: Str, body: Str) -> Outcome {
  converter = Converter { ..samples.converter(:iast), default_scheme: "slp1" }
  passages.convert(converter, body, samples.under(names))
}

test outcome_under {
  "hk", "ziva"           => :converted("iast: śiva", ["hk"])
  "hk", "slp1: ziva"     => :converted("iast: ṣiva", ["slp1"])
  "slp1 hk", "rAma"      => :converted("iast: rāma", ["hk", "slp1"])
  "hk", "vfdDi"          => :left(:nothing_fits([Attempt { name: "hk", fit: :stops_at('f') }]))
  "hk", "dhātu"          => :converted("iast: dhātu", ["iast"])
  "hk", "धातु"            => :converted("iast: dhātu", ["deva"])
  "iast", "dharma"       => :converted("iast: dharma", ["iast"])
  "deva", "dharma"       => :left(:nothing_fits([Attempt { name: "deva", fit: :stops_at('d') }]))
  "slp1", "pA.sU."       => :left(:doubtful(:dot_before_letter))
  "iast", "agnim īḷe"    => :left(:doubtful(:vedic_l))
  "hk", "agnim īḷe"      => :left(:doubtful(:vedic_l))
  "velthuis", "k.r.s.na" => :converted("iast: kṛṣṇa", ["velthuis"])
}

test "a script that a heading names can make plain letters ambiguous" {
  expect outcome_under("iast itrans", "chandas") == :left(:ambiguous([
    Alternative { text: "candas", schemes: ["itrans"] },
    Alternative { text: "chandas", schemes: ["iast"] },
  ]))
}

test "under a heading that can't be used, only a label gets a passage read" {
  converter = Converter { ..samples.converter(:iast), default_scheme: each(none, some("hk")) }
  heading = Heading.unusable(:unclosed)
  for body in ["ca", "च", "1.1.1", "ca 2.47a"] {
    expect passages.convert(converter, body, heading) == :left(:under_unusable_heading)
  }

  expect passages.convert(converter, "hk: ca", heading) == :converted("iast: ca", ["hk"])
  expect passages.convert(converter, "hk : ca", heading) == :left(:misplaced_label("hk"))
}

test "a wrong declaration isn't overruled by detection" {
  expect outcome(:iast, "hk: vfdDi")
    == :left(:nothing_fits([Attempt { name: "hk", fit: :stops_at('f') }]))
  expect outcome(:iast, "iast: rAma")
    == :left(:nothing_fits([Attempt { name: "iast", fit: :stops_at('A') }]))
  expect outcome(:iast, "kh: rAma") == :left(:unknown_scheme("kh"))
}

test "a passage is left if it would change the marks of a rule number that has spaces" {
  (target, body) = each(
    (Script.deva, "slp1: iko yaRaci 6 . 1 . 77"),
    (Script.deva, "hk: a a 8 | 4 | 68"),
    (Script.iast, "अ अ ८। ४। ६८"),
  )
  expect outcome(target, body) == :left(:marks_between_numbers)
}

test "a passage is left if converting it would change a rule number or spell a mark" {
  expect outcome(:iast, `velthuis: 12"s`) == :left(:reads_back_differently)
  expect outcome(:iast, "अ 8.4.68 अ") == :left(:reads_back_differently)
  converter = Converter { ..samples.converter(:iast), marks: Marks { open: "<", close: "|" } }
  expect passages.convert(converter, "slp1: iti .") == :left(:reads_back_differently)
}

// SLP1 has one key for each sound, so a model needs no parsing. These are the sounds that run
// together in one script or the other.
table Key     | slp1: Str | letter: sounds.Letter {
  a           | "a"       | :a
  i           | "i"       | :i
  u           | "u"       | :u
  ai          | "E"       | :ai
  k           | "k"       | :k
  kh          | "K"       | :kh
  h           | "h"       | :h
  m           | "m"       | :m
  candrabindu | "~"       | :candrabindu
  visarga     | "H"       | :visarga
  avagraha    | "'"       | :avagraha
}

type Keys = List<Key> where 1 <= it.size <= 30

test "any sounds are converted, and keep through both scripts" (keys: Keys) {
  typed = "slp1: {keys.map(key => key.slp1).join("")} (1.1.1)"
  roman = converted(:iast, typed) else panic("IAST was refused")
  deva = converted(:deva, roman) else panic("Devanagari was refused")
  expect converted(:deva, typed) == deva
  expect converted(:iast, deva) == roman

  letters = deva.trim_prefix("deva: ").trim_suffix(" (1.1.1)")
  expect Script.deva.read(letters) == keys.map(key => sounds.Sound.letter(key.letter))
}

test "a full stop with no space after it is a danda only if that's declared" (
  first: Keys,
  second: Keys,
  target: Script,
) {
  (before, after) = each(("", ""), ("iti 1.1 ", ""), ("", "a 1.1 iti"))
  text =
    "{before}{first.map(key => key.slp1).join("")}.a{second.map(key => key.slp1).join("")}" + after
  expect converted(target, text) is none

  declared = converted(target, "slp1: {text}") else panic("a label was refused")
  expect declared.contains(target.write([:letter(:danda)]))
  by_default =
    passages.convert(Converter { ..samples.converter(target), default_scheme: "slp1" }, text)
  if text.first_bytes(3).lower_ascii() is "hk." | "hk'" | "hk~" {
    expect by_default == :left(:misplaced_label("hk"))
  } else {
    expect by_default == :converted(declared, ["slp1"])
  }
}

test "whatever a table spells with dots, only a lone one before a letter needs a label" {
  rows = [each("", "| = ."), each("", "|| = .."), each("", "ṛ = .r"), each("", "ā = a.")]
  undeclared = samples.converter_with("[mine]\na = a\nr = r\n{rows.join("\n")}", :iast)
  declared = Converter { ..undeclared, default_scheme: "mine" }
  for text in all_texts("ar. ", 4) {
    padded = " {text} "
    is_doubtful = rows.has("| = .") and any at in 1..=text.size {
      padded[at] == '.'
        and (padded[at - 1] is 'r' | ' ' or (padded[at - 1] == 'a' and not rows.has("ā = a.")))
        and (padded[at + 1] == 'a' or (padded[at + 1] == 'r' and not rows.has("ṛ = .r")))
    }

    if is_doubtful {
      expect passages.convert(declared, text) is :converted(_, _)
      expect passages.convert(undeclared, text) == :left(:doubtful(:dot_before_letter))
    } else {
      expect passages.convert(undeclared, text) == passages.convert(declared, text)
    }
  }
}

test "a ḷ needs a label just where it could be a consonant, between any two sounds" {
  undeclared = samples.converter(each(Script.all))
  declared = Converter { ..undeclared, default_scheme: "iast" }
  spelling = each("ḷ", "l\u{323}")
  vowels = "a ā i ī u ū ṛ ṝ ḷ ḹ e ai o au".split(' ').list()
  neighbors = sounds.Letter.all.map(it => Script.iast.write([:letter(it)])) + ["", " ", "-"]
  for before in neighbors {
    for after in neighbors {
      text = "1.1 {before}{spelling}{after}"
      as_declared = passages.convert(declared, text)
      expect as_declared is :converted(_, _)
      if vowels.has(before) and (vowels.has(after) or after == "h") {
        expect passages.convert(undeclared, text) == :left(:doubtful(:vedic_l))
      } else {
        expect passages.convert(undeclared, text) == as_declared
      }
    }
  }
}

// The claims let a passage be left if it doesn't read back, which mustn't happen to mere sounds.
test "no two sounds side by side keep a passage from being converted" {
  var all = sounds.Letter.all.map(letter => sounds.Sound.letter(letter))
  for code in 0..0x3000 {
    if Char.of(u32(code)) is some(c) and sounds.Punctuation.of(c) is some(mark) {
      all.push(:punctuation(mark))
    }
  }

  // Two line ends are left out, since a blank line ends a passage. CR LF is only one.
  var pairs = List<sounds.Sound>()
  for first in all {
    for second in all {
      if Script.iast.write([first, second]) is "\n\n" | "\n\r" | "\r\r" { continue }
      pairs.extend([:letter(:o), first, second])
    }
  }

  roman = "iast: {Script.iast.write(pairs)}"
  deva = "deva: {Script.deva.write(pairs)}"
  expect converted(:deva, roman) == deva
  expect converted(:iast, deva) == roman
}
