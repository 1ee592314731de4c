// Converts the passages in one file of notes.
import ./lines
import ./marks { Piece }
import ./passages { Converter, Outcome }

// What happened at an opening mark. `typed` is the passage as it was, with its marks.
pub data Finding { line_number: Int, typed: Text, outcome: Outcome }

pub data Conversion { text: Text, findings: List<Finding>, pieces: ProofOnly<List<Piece>> }

pub fn convert(converter: Converter, notes: Str) -> Conversion {
  // The new file is the old one, piece for piece, apart from passages that still say the same.
  spec before = converter.marks.split(notes)
  claim converter.marks.spelled(before) == notes.bytes
  claim converter.marks.spelled(result.pieces) == result.text.bytes
  claim result.pieces.size == before.size
  claim every at, piece in before { is_faithful(converter, piece, result.pieces[at]) }

  // Every passage that can be converted is, and the others stay as they were typed.
  claim every at, piece in before { is_result_of(converter, piece, result.pieces[at]) }

  // Every passage is reported once, as it was typed, with its line and what became of it.
  claim result.findings.size == before.count(piece => piece is not :commentary(_))
  claim every at in 0..before.size { is_reported(converter, notes, before, at, result.findings) }

  old_pieces = converter.marks.split(notes)
  var pieces = List<Piece>(), findings = List<Finding>(), line_number = 1, offset = 0
  for at, piece in old_pieces {
    invariant pieces.size == at
    invariant every done in 0..at { is_faithful(converter, old_pieces[done], pieces[done]) }
    invariant every done in 0..at { is_result_of(converter, old_pieces[done], pieces[done]) }
    invariant findings.size == old_pieces[..at].count(it => it is not :commentary(_))
    invariant every done in 0..at { is_reported(converter, notes, old_pieces, done, findings) }
    invariant offset == converter.marks.spelled(old_pieces[..at]).size
    invariant line_number == lines.number_at(notes, offset)

    outcome = outcome_of(converter, piece)
    pieces.push(if outcome is some(:converted(body, _)) { :passage(body) } else { piece })

    typed = converter.marks.join([piece])
    if outcome is some(found) {
      findings.push(Finding { line_number, typed, outcome: found })
    }

    line_number += lines.count_ends(notes, offset, offset + typed.size)
    offset += typed.size
  }

  Conversion { text: converter.marks.join(pieces), findings, pieces: proof_only(pieces) }
}

fn outcome_of(converter: Converter, piece: Piece) -> Outcome? {
  match piece {
    :commentary(_) => none
    :passage(body) => converter.convert(body)
    :unclosed => :left(:unclosed)
  }
}

spec fn is_faithful(converter: Converter, before: Piece, after: Piece) -> Bool {
  after == before
    or (before is :passage(body)
      and after is :passage(new_body)
      and converter.says_the_same(body, :absent, new_body))
}

spec fn is_result_of(converter: Converter, before: Piece, after: Piece) -> Bool {
  if before is :passage(body) and converter.convert(body) is :converted(new_body, _) {
    after is :passage(saved) and saved == new_body
  } else {
    after == before
  }
}

spec fn is_reported(
  converter: Converter,
  notes: Str,
  pieces: [Piece],
  at: Int,
  findings: [Finding],
) -> Bool {
  require 0 <= at < pieces.size

  pieces[at] is :commentary(_) or any finding in findings {
    finding.line_number == lines.number_at(notes, converter.marks.spelled(pieces[..at]).size)
      and finding.typed == converter.marks.spelled([pieces[at]])
      and match pieces[at] {
        :passage(body) => finding.outcome == converter.convert(body)
        else => finding.outcome is :left(:unclosed)
      }
  }
}
