import ./samples

// What the first opening mark in these notes begins.
fn first_heading(notes: Str) -> Heading? {
  converter = samples.converter(:deva)
  pieces = converter.marks.split(notes)
  of(converter, pieces[1], false) else of(converter, pieces[2], pieces[1] is :unclosed)
}

test first_heading {
  `{{from: hk velthuis}}`                => :names(["hk", "velthuis"])
  `{{ FROM:Slp1,IAST , deva,}}`          => :names(["slp1", "iast", "deva"])
  "\{\{from:\r\n hk\thk\u{a0}itrans\r}}" => :names(["hk", "itrans"])
  `{{from:}}`                            => :absent
  `{{from: , }}`                         => :absent
  `{{from: hk Velthius wx}}`             => :unusable(:unknown_scheme("velthius"))
  `{{from: from}}`                       => :unusable(:unknown_scheme("from"))
  `{{from: hk: rAma}}`                   => :unusable(:unknown_scheme("hk:"))
  `{{from: hk} {{ca}}`                   => :unusable(:unclosed)
  "\{\{from: hk\n\nslp1}}"               => :unusable(:unclosed)
  `{{from}}`                             => :unusable(:misplaced_label("from"))
  `{{Form: HK, deva}}`                   => :unusable(:unknown_scheme("form"))
  `{{form: hk} and so`                   => :unusable(:unclosed)
  `{{form: hk rAma}}`                    => none
  `{{form: hk rAma} and so`              => none
  `{{form:}}`                            => none
  `{{from-x: rAma}}`                     => none
  `{{hk: slp1}}`                         => none
  `{{hk slp1}}`                          => none
  `{{from2 hk}}`                         => none
  `{{fromage: ca}}`                      => none
  `{{hk: from: ca}}`                     => none
  `{{ca, from: hk`                       => none
}

test "however its label is spaced, a heading is obeyed or can't be used" {
  before = each("", " ", "\t", "\n", "\r\n  ", "\u{a0}")
  after = each("", " ", "\t", "\n", "\r\n  ", "\u{a0}")
  start = "\{\{{before}{each("from", "From")}{after}: hk"
  expect first_heading(start) == :unusable(:unclosed)
  if before is "" | " " and after == "" {
    expect first_heading("{start}}}") == :names(["hk"])
  } else {
    expect first_heading("{start}}}") == :unusable(:misplaced_label("from"))
  }
}

test "a table whose name begins with from has labels, and not headings" {
  converter = samples.converter_with("[from-x]\na = a", :deva)
  expect read(converter, each("from-x a", "\nfrom-x: a", "from-x: a")) is none
  expect misplaced_label(converter, "from-x a") == "from-x"
  expect read(converter, "from-y a") == :unusable(:misplaced_label("from"))
}
