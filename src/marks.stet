// Finds the marked passages in a file of notes.
import ./lines { has_blank_line }
import ./sounds

// If one mark could be taken for the other, a missing mark would turn commentary into a passage.
pub data Marks { open: Text, close: Text }
  where not open.contains(close) and not close.contains(open)

// Such a mark, as TeX's {\dn, becomes another word if a letter comes straight after it.
pub fn Marks.open_ends_with_letter(self) -> Bool {
  var rest = @open[..]
  rest.next_back() is some(last) and sounds.is_letter(last)
}

// A passage as it's saved after the opening mark.
pub fn Marks.spaced(self, take body: Text) -> Text {
  needs_space = @open_ends_with_letter() and body.get(0) is not some('\n' | '\r')
  if needs_space { " {body}" } else { body }
}

pub type Piece =
  | commentary(Text)
  | passage(Text)  // what's between the marks
  | unclosed       // an opening mark that begins no passage

// A passage has to be closed before the next opening mark, and within its paragraph.
pub fn Marks.split(self, notes: Str) -> List<Piece> {
  claim @spelled(result) == notes.bytes

  // A passage never reaches over a mark, and so never takes in what's between two passages.
  claim every piece in result {
    if piece is :passage(body) { not body.contains(@open) and not body.contains(@close) }
  }

  // Nor does it leave its paragraph.
  claim every piece in result {
    if piece is :passage(body) { not has_blank_line(body) }
  }

  // No passage is missed: every opening mark begins one, unless it really isn't closed.
  claim every piece in result {
    if piece is :commentary(text) { not text.contains(@open) }
  }

  claim every at, piece in result {
    if piece is :unclosed {
      result.get(at + 1) is some(:commentary(text)) and not @closes(text)
    }
  }

  var pieces = List<Piece>(), rest = notes
  loop {
    invariant @spelled(pieces) + rest.bytes == notes.bytes
    invariant if pieces.last() is some(:unclosed) { not @closes(rest.cut_text(@open).0) }
    invariant every at in 1..pieces.size {
      if pieces[at - 1] is :unclosed { pieces[at] is :commentary(text) and not @closes(text) }
    }

    (commentary, after_open) = rest.cut_text(@open)
    pieces.push(:commentary(commentary))
    rest = after_open else return pieces
    if @passage_at_start(rest) is some((body, after_close)) {
      pieces.push(:passage(body))
      rest = after_close
    } else {
      pieces.push(:unclosed)
    }
  }
}

// Returns the passage that `text` begins with, and what follows its closing mark.
fn Marks.passage_at_start(self, text: Str) -> (Str, Str)? {
  claim if result is some((body, after)) {
    text.bytes == body.bytes + @close.bytes + after.bytes
      and not body.contains(@open)
      and not body.contains(@close)
      and not has_blank_line(body)
  }

  claim (result is not none) == @closes(text.cut_text(@open).0)

  (body, some(_)) = text.cut_text(@open).0.cut_text(@close) else return none
  if has_blank_line(body) { return none }
  (body, text[body.size + @close.size..])
}

// Whether a text has a closing mark before any blank line.
spec fn Marks.closes(self, text: Str) -> Bool {
  text.contains(@close) and not has_blank_line(text.cut_text(@close).0)
}

pub fn Marks.join(self, pieces: [Piece]) -> Text {
  claim result.bytes == @spelled(pieces)

  var notes = ""
  for piece in pieces {
    match piece {
      :commentary(text) => notes.add(text)
      :passage(body) => notes.add("{@open}{body}{@close}")
      :unclosed => notes.add(@open)
    }
  }

  notes
}

// The bytes of a file that's made of these pieces.
pub spec fn Marks.spelled(self, pieces: [Piece]) -> [u8] {
  last = pieces.last() else return []
  @spelled(pieces[..pieces.size - 1]) + match last {
    :commentary(text) => text.bytes
    :passage(body) => @open.bytes + body.bytes + @close.bytes
    :unclosed => @open.bytes
  }
}
