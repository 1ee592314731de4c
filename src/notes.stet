// Converts the passages in one file of notes.
import ./converters { Converter }
import ./headings { Heading }
import ./lines
import ./marks { Piece }
import ./outcomes { Outcome }
import ./passages

// What happened at an opening mark. `typed` is the passage as it was, with its marks.
pub data Finding { line_number: Int, typed: Text, outcome: Outcome }

pub data Conversion { text: Text, findings: List<Finding>, pieces: ProofOnly<List<Piece>> }

pub fn convert(converter: Converter, notes: Str) -> Conversion {
  // The new file is the old one, piece for piece, apart from passages that still say the same.
  spec before = converter.marks.split(notes)
  claim converter.marks.spelled(before) == notes.bytes
  claim converter.marks.spelled(result.pieces) == result.text.bytes
  claim result.pieces.size == before.size
  claim every at in 0..before.size { is_faithful(converter, before, at, result.pieces[at]) }

  // Every passage that can be converted under its heading is. The others, and the headings, stay as
  // they were typed.
  claim every at in 0..before.size { is_result_of(converter, before, at, result.pieces[at]) }

  // Every passage is reported once, as it was typed, with its line and what became of it.
  claim result.findings.size == before.count(piece => not is_silent(converter, piece))
  claim every at in 0..before.size { is_reported(converter, notes, before, at, result.findings) }

  old_pieces = converter.marks.split(notes)
  var pieces = List<Piece>(), findings = List<Finding>(), line_number = 1, offset = 0
  var heading = Heading.absent
  for at, piece in old_pieces {
    invariant pieces.size == at
    invariant every done in 0..at { is_faithful(converter, old_pieces, done, pieces[done]) }
    invariant every done in 0..at { is_result_of(converter, old_pieces, done, pieces[done]) }
    invariant findings.size == old_pieces[..at].count(it => not is_silent(converter, it))
    invariant every done in 0..at { is_reported(converter, notes, old_pieces, done, findings) }
    invariant offset == converter.marks.spelled(old_pieces[..at]).size
    invariant line_number == lines.number_at(notes, offset)
    invariant heading == heading_above(converter, old_pieces, at)

    new_heading = headings.of(converter, piece, pieces.last() is some(:unclosed))
    outcome: Outcome? = match piece {
      :commentary(_) => none
      :unclosed => :left(:unclosed)
      :passage(body) => match new_heading {
        some(:unusable(problem)) => :left(problem)
        some(:absent | :names(_)) => none
        none => passages.convert(converter, body, heading)
      }
    }

    if new_heading is some(next) { heading = next }

    pieces.push(if outcome is some(:converted(body, _)) { :passage(body) } else { piece })

    typed = converter.marks.join([piece])
    if outcome is some(found) {
      findings.push(Finding { line_number, typed, outcome: found })
    }

    line_number += lines.count_ends(notes, offset, offset + typed.size)
    offset += typed.size
  }

  Conversion { text: converter.marks.join(pieces), findings, pieces: proof_only(pieces) }
}

// The last heading before this piece, in its own file.
spec fn heading_above(converter: Converter, pieces: [Piece], at: Int) -> Heading {
  if not (0 < at <= pieces.size) { return :absent }
  headings.of(converter, pieces[at - 1], pieces.get(at - 2) is some(:unclosed))
    else heading_above(converter, pieces, at - 1)
}

spec fn is_faithful(converter: Converter, pieces: [Piece], at: Int, after: Piece) -> Bool {
  require 0 <= at < pieces.size

  heading = heading_above(converter, pieces, at)
  after == pieces[at]
    or (pieces[at] is :passage(body)
      and after is :passage(new_body)
      and passages.says_the_same(converter, body, heading, new_body))
}

spec fn is_result_of(converter: Converter, pieces: [Piece], at: Int, after: Piece) -> Bool {
  require 0 <= at < pieces.size

  if pieces[at] is :passage(body)
      and headings.read(converter, body) is none
      and passages.convert(converter, body, heading_above(converter, pieces, at))
        is :converted(new_body, _) {
    after is :passage(saved) and saved == new_body
  } else {
    after == pieces[at]
  }
}

// Only commentary, and a heading that can be used, aren't reported.
spec fn is_silent(converter: Converter, piece: Piece) -> Bool {
  piece is :commentary(_)
    or (piece is :passage(body) and headings.read(converter, body) is some(:absent | :names(_)))
}

spec fn is_reported(
  converter: Converter,
  notes: Str,
  pieces: [Piece],
  at: Int,
  findings: [Finding],
) -> Bool {
  require 0 <= at < pieces.size

  is_silent(converter, pieces[at]) or any finding in findings {
    finding.line_number == lines.number_at(notes, converter.marks.spelled(pieces[..at]).size)
      and finding.typed == converter.marks.spelled([pieces[at]])
      and match pieces[at] {
        :passage(body) if headings.read(converter, body) is some(:unusable(problem)) =>
          finding.outcome == :left(problem)
        :passage(body) =>
          finding.outcome == passages.convert(converter, body, heading_above(converter, pieces, at))
        else => finding.outcome is :left(:unclosed)
      }
  }
}
