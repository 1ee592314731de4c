import ./samples

// The agreed reading in IAST, or a question mark, and then the candidates that fit.
fn detected(declared: Str?, text: Str) -> Text {
  source: Source = if declared is some(name) { :declared(name) } else { :unstated }
  found = detect(samples.converter(:iast).notations, source, compose([copy text]))
  reading = if found.agreed is some(agreed) { Script.iast.write(agreed[0]) } else { "?" }
  fitting = found.attempts.filter(attempt => attempt.fit is :fits(_)).map(attempt => attempt.name)
  "{reading} by {fitting.join(" ")}"
}

test detected {
  none, "rAma"        => "rāma by hk itrans slp1"
  none, "vfdDi"       => "vṛddhi by slp1"
  none, "kR^iShNa"    => "kṛṣṇa by itrans"
  none, `"siva.h`     => "śivaḥ by velthuis"
  none, "ziva"        => "? by hk slp1"
  none, "dharma"      => "? by hk itrans velthuis slp1"
  none, "ziva...rAma" => "? by hk slp1"
  none, "r@ma"        => "? by "
  none, "rāma"        => "rāma by iast"
  none, "ra\u{304}ma" => "rāma by iast"
  none, "राम"         => "rāma by deva"
  none, "rama — iti"  => "rama — iti by hk itrans velthuis slp1"
  "hk", "ziva"        => "śiva by hk"
  "slp1", "ziva"      => "ṣiva by slp1"
  "iast", "dharma"    => "dharma by iast"
  "hk", "vfdDi"       => "? by "
  "wx", "rAma"        => "? by "
}

test "punctuation between two words doesn't rule out a scheme" {
  marks = ".,;!?()[]-–—“”…/+=*<>→√° \t\n".char_list()
  between = "{marks[each(0..marks.size)]}".repeat(each(1..=4))

  // A lone dot before a letter is taken for a spelling, as in k.r.s.na.
  fitting = if between == "." { " by slp1" } else { " by hk slp1" }
  expect detected(none, "ziva{between}rAma").ends_with(fitting)
}

test "a character that's composed into a plain one still gets the scripts tried" {
  expect detected(none, "ca;") == "ca; by hk velthuis slp1"
  expect detected(none, "ca\u{37e}") == "ca; by hk velthuis slp1 iast"
}
