// Shows each passage in angle brackets, and an unclosed mark as a question mark.
fn outline(notes: Str, open: Str = "[[", close: Str = "]]") -> Text {
  Marks { open, close }.split(notes)
    .map(piece => match piece {
      :commentary(text) => copy text
      :passage(body) => "<{body}>"
      :unclosed => "?"
    })
    .join("")
}

test outline {
  ""                                 => ""
  "See [[rAma]] and [[sItA]][[ca]]." => "See <rAma> and <sItA><ca>."
  "[[\none\r\ntwo\n]]"               => "<\none\r\ntwo\n>"
  "[[rAma, and so [[sItA]]"          => "?rAma, and so <sItA>"
  "[[rAma\r\n \r\nLater, sItA]]"     => "?rAma\r\n \r\nLater, sItA]]"
  "rAma]] [["                        => "rAma]] ?"
}

test "other marks can be used" {
  expect outline(`\emph{see} \skt{rAma}`, `\skt{`, "}") == `\emph{see} <rAma>`
  expect outline("a «rAma» b", "«", "»") == "a <rAma> b"
}

test "any two line ends with only blanks between them end a passage" {
  first = each("\n", "\r", "\r\n")
  blanks = each("", " ", "\t\u{a0}")
  second = each("\n", "\r", "\r\n")
  body = "rAma{first}{blanks}{second}the name"
  is_one_line_end = "{first}{blanks}{second}" == "\r\n"
  expect outline("[[{body}]]") == if is_one_line_end { "<{body}>" } else { "?{body}]]" }
}
