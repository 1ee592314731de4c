import ./samples

// Each way of typing a passage, its spelling, and whether hk and SLP1 read it in two ways.
table Typed | body: Str      | spelling: Str  | is_ambiguous: Bool {
  plain     | "ziva"         | "ziva"         | true
  padded    | " \tziva\r\n"  | "ziva"         | true
  two_words | "ziva ca"      | "ziva ca"      | true
  broken    | "ziva\r  ca"   | "ziva ca"      | true
  no_break  | "ziva\u{a0}ca" | "ziva\u{a0}ca" | true
  numbered  | "ziva\t1.1"    | "ziva 1.1"     | true
  capital   | "Siva"         | "Siva"         | true
  labeled   | "hk: ziva"     | "ziva"         | false
  clear     | "ca"           | "ca"           | false
  cited     | "ziva 2.47(a)" | "ziva 2.47(a)" | false
}

test "matches a model that counts each spelling" (first: List<Typed>, second: List<Typed>) {
  converter = samples.converter(:deva)
  var questions = Questions(), places = List<(Text, Text, Int)>()
  for (file, all_typed) in [("first", first), ("second", second)] {
    var text = "", line_number = 1
    for typed in all_typed {
      text.add("\{\{{typed.body}}}\n")
      if typed.is_ambiguous { places.push((typed.spelling, file, line_number)) }
      line_number += 1 + typed.body.count("\r")
    }

    questions.add(converter.marks, file, notes.convert(converter, text).findings)
  }

  var expected = List<(Text, Text, Int, Int)>()
  for count in reverse 1..=places.size {
    for at, (spelling, file, line_number) in places {
      is_first = not places[..at].any(it => it.0 == spelling)
      if is_first and places.count(it => it.0 == spelling) == count {
        expected.push((spelling, file, line_number, count))
      }
    }
  }

  expect questions.ranked().map(it => (it.spelling, it.file, it.line_number, it.count)) == expected
}
