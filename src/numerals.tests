// Shows each number in angle brackets.
fn bracketed(text: Str) -> Text {
  found = separate(text) catch e { return "{e.number} has letters against it" }
  weave(found.stretches, found.numerals.map(numeral => "<{numeral.text}>"))
}

test bracketed {
  ""                            => ""
  "iko yaRaci 6.1.77"           => "iko yaRaci <6.1.77>"
  "(1.1.1-3, 8|4|68)"           => "(<1.1.1-3>, <8|4|68>)"
  "1. rAmaH 2.4.71."            => "<1.> rAmaH <2.4.71.>"
  "uvAca..47.. ||48||"          => "uvAca..<47>.. ||<48>||"
  "वृद्धिरादैच् १।१।१"              => "वृद्धिरादैच् <१।१।१>"
  "o3m o3.m devadatta3. अग्ना३इ" => "o<3>m o<3>.m devadatta<3>. अग्ना<३>इ"
  "hU~3. देव३. a 3. a-3. a|3."   => "hU~<3>. देव<३>. a <3.> a-<3.> a|<3.>"
  "इति॥3. '3."                  => "इति॥<3.> '<3.>"
  "a3.1."                       => "3.1. has letters against it"
  "VI.1.77"                     => "1.77 has letters against it"
  "2.47ab"                      => "2.47 has letters against it"
  "1.1.a"                       => "1.1 has letters against it"
  "P3.1.1"                      => "3.1.1 has letters against it"
  "I 1.1"                       => "1.1 has letters against it"
  "vi. 1. 77"                   => "1. has letters against it"
  "vi 1.4.58, i (2.36)"         => "vi <1.4.58>, i (<2.36>)"
  "div, 7.1.84 kR^I 6.116"      => "div, <7.1.84> kR^I <6.116>"
  "I3 agnA3i, 8.2.107"          => "I<3> agnA<3>i, <8.2.107>"
  "i' 1.1.1"                    => "i' <1.1.1>"
  "Ch.Up. 6.1"                  => "6.1 has letters against it"
  "1.1 BU 1.3.1"                => "1.3.1 has letters against it"
  "Ra\u{304}m. 1.1 Mbh 1.1"     => "Ra\u{304}m. <1.1> Mbh <1.1>"
  "2.47. cd"                    => "2.47. has letters against it"
  "(2.47 a) 2.48 cd."           => "(<2.47> a) <2.48> cd."
  "2.47 a\u{304}"               => "<2.47> a\u{304}"
  "agnA3 a"                     => "agnA<3> a"
  "3sg"                         => "3 has letters against it"
}

fn roles(text: Str) -> List<Role> { separate(text).numerals.map(numeral => numeral.role) }

test roles {
  "o3m hU~3 देव३"  => [:prolongation, :prolongation, :prolongation]
  "a 3 a|3 इति॥3" => [:rule_number, :rule_number, :rule_number]
  "huu/3 he3 3"   => [:rule_number, :prolongation, :rule_number]
}

table Key | text: Str {
  digit   | "1"
  three   | "3"
  dot     | "."
  bar     | "|"
  space   | " "
  letter  | "ā"
}

test "nothing is lost, and no digit is left for a scheme to read" (keys: List<Key>) {
  text = keys.map(key => key.text).join("")
  found = separate(text) catch _ {
    expect keys.has(:letter)
    return
  }

  expect weave(found.stretches, texts_of(found.numerals)) == text
  expect not found.stretches.any(stretch => stretch.has('1') or stretch.has('3'))
  expect not found.numerals.any(it => it.text.contains("ā") or it.text.has(' '))
}
