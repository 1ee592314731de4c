import ./passages
import ./samples

// Beside the sample tables, one that types a visarga as a colon.
fn converter_with_colon() -> Converter {
  mine = "[mine]\nḥ = :\n" + "adehiklmrsv".chars.map(c => "{c} = {c}\n").join("")
  samples.converter_with(samples.tables() + mine, :iast)
}

test "a label on the next line isn't converted as Sanskrit" {
  expect passages.convert(converter_with_colon(), "\nhk: rama\n") is :left(_)
}

test "however a label is spaced, it's obeyed or its passage is left" {
  gaps = ["", " ", "\t", "\n", "\r\n  ", "\u{a0}"]
  before = gaps[each(0..gaps.size)]
  after = gaps[each(0..gaps.size)]
  name = each("hk", "Mine", "velthuis")
  converter = Converter { ..converter_with_colon(), default_scheme: each(none, some("mine")) }
  found = passages.convert(converter, "{before}{name}{after}: rama")
  if before is "" | " " and after == "" {
    expect found == :converted("iast: rama", [name.lower_ascii()])
  } else {
    expect found == :left(:misplaced_label(name.lower_ascii()))
  }
}

test "a table's name is never Sanskrit as an unlabeled passage's first word, but a longer word is" {
  names = ["k", "ka", "ka-ra", "ra_1"]
  rows = "a = a\nā = a\u{304}\nk = k K\nr = r R\nḥ = : A\nbreak = _\n"
  converter = Converter {
    ..samples.converter_with(names.map(name => "[{name}]\n{rows}").join(""), :iast),
    default_scheme: each(none, some("k")),
  }

  for name in names {
    for word in [copy name, name.upper_ascii()] {
      for before in ["", " ", "\r\n", "\u{a0}", "("] {
        for after in ["", " ra", "; ra", ".", "-a", "_a", "\nra", " a: ra"] {
          body = "{before}{word}{after}"
          expect passages.convert(converter, body) == :left(:misplaced_label(copy name))
          expect passages.convert(converter, "k: {body}") is not :left(:misplaced_label(_))
        }
      }
    }
  }

  for body in ["kar", "kra", "ka3", "ka\u{304}", "ra", "ra ka", "1 ka"] {
    expect passages.convert(converter, body) is :converted(_, _)
  }
}

test "Sanskrit that begins with a table's name needs a label, even with a default scheme" {
  converter = Converter { ..samples.converter(:iast), default_scheme: "slp1" }
  expect passages.convert(converter, "Hk.au") == :left(:misplaced_label("hk"))
  expect passages.convert(converter, "slp1: Hk.au") == :converted("iast: ḥk|a·u", ["slp1"])
}
