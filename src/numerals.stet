// Takes the digits out of a passage before any scheme sees it, so that the dots in 1.1.1 can't be
// read as dandas, and puts them back afterward.
import unicode
import ./citations
import ./detection { Reading }
import ./sounds { is_letter, parts_words }

// Some digits, and any marks that go with them. They're kept just as they were typed.
pub data Numeral { text: Text, role: Role }

pub type Role =
  | rule_number   // It takes a full stop, and what joins it to the next number has to be kept.
  | prolongation  // The 3 of o3m is part of a word, so her table reads all that follows it.

// A text as its numerals, and the stretches before, between and after them.
pub data Separated { stretches: List<Text>, numerals: List<Numeral> }
  where stretches.size == numerals.size + 1

// Some letters may belong to this number or be Sanskrit, as in 2.47ab or RV 1.1.1.
pub data LettersAgainstNumber { number: Text }

pub fn separate(text: Str) -> Separated {
  // Nothing is lost, changed or moved.
  claim if succeeds {
    woven(result.stretches, texts_of(result.numerals)) == text.bytes
  }

  // No scheme gets to see a digit, or the dots and bars between the parts of a number.
  claim if succeeds {
    every stretch in result.stretches { has_no_digit(stretch.char_list()) }
  }

  claim if succeeds {
    every at in 1..result.numerals.size { has_gap(result.stretches[at].char_list()) }
  }

  // No letter is hidden from the schemes, and only letters against a number are refused.
  claim if succeeds {
    every numeral in result.numerals { is_number(numeral.text.char_list()) }
  }

  claim if fails {
    not has_no_digit(text.char_list()) and text.char_list().any(c => is_letter(c))
  }

  // Anything but a 3 that prolongs a vowel is a rule number.
  claim if succeeds {
    every at, numeral in result.numerals {
      if numeral.role == :prolongation {
        prolongs_vowel(result.stretches[at].char_list(), numeral.text.char_list())
      }
    }
  }

  chars = text.char_list()
  var stretches = List<Text>(), numerals = List<Numeral>(), done = 0
  while chars[done..].find_where(c => unicode.is_digit(c)) is some(offset) {
    // What has been taken out so far spells the text up to here.
    invariant spells(woven(stretches, texts_of(numerals)), chars[..done])
    invariant if numerals.size > 0 { has_gap_before_digit(chars[done..]) }

    start = done + offset
    (size, role) = measure(chars[done..start], chars[start..])
    end = start + size
    number = Text.from_chars(chars[start..end])
    if has_letters_against(chars[..start], role, chars[end..]) {
      fail LettersAgainstNumber { number }
    }

    proof chars_read_back(chars[done..start])
    proof spells_more(woven(stretches, texts_of(numerals)), chars, done, start)
    stretches.push(Text.from_chars(chars[done..start]))
    proof spells_more(woven(stretches, texts_of(numerals)), chars, start, end)
    numerals.push(Numeral { text: number, role })
    done = end
  }

  proof spells_more(woven(stretches, texts_of(numerals)), chars, done, chars.size)
  stretches.push(Text.from_chars(chars[done..]))
  proof utf8_back(woven(stretches, texts_of(numerals)), text.bytes)
  Separated { stretches, numerals }
}

// The size and the role of the numeral that `chars` begins with. It runs to the last digit that
// comes before a letter or a space, and a rule number takes a full stop too.
fn measure(before: [Char], chars: [Char]) -> (Size, Role) {
  require chars.first() is some(first) and unicode.is_digit(first)
  spec size = result.0
  claim size <= chars.size and is_number(chars[..size])
  claim has_gap_before_digit(chars[size..])
  claim (result.1 == :prolongation) == prolongs_vowel(before, chars[..size])

  // A rule number's full stop isn't left behind, where it could be read as a danda.
  claim if chars.get(size) == '.' and result.1 == :rule_number {
    chars.get(size + 1) is some(next) and (next == '.' or is_letter(next))
  }

  limit = chars.find_where(c => is_letter(c) or c.is_space()) else chars.size
  last_digit = chars[..limit].find_last_where(c => unicode.is_digit(c))
    else panic("a number begins with a digit")
  end = last_digit + 1
  role: Role = if prolongs_vowel(before, chars[..end]) { :prolongation } else { :rule_number }
  has_full_stop = role == :rule_number
    and chars.get(end) == '.'
    and not (chars.get(end + 1) is some(next) and (next == '.' or is_letter(next)))
  proof gap_follows(chars, if has_full_stop { end + 1 } else { end }, limit)
  (if has_full_stop { end + 1 } else { end }, role)
}

// A 3 that's inside a word, or ends one, marks a prolonged vowel, as in o3m. A sign that isn't
// typed as a letter may come between the letter and the 3, as in hU~3.
fn prolongs_vowel(before: [Char], digits: [Char]) -> Bool {
  digits is ['3' | '३']
    and before.last() is some(last)
    and not parts_words(last)
    and before.last_items(2).any(c => is_letter(c))
}

// The first numeral that's straight after a consonant, such as the 3 of the reference v3.
// `separate` has to let that through, since only a passage's sounds can tell which letters are
// vowels.
pub fn after_consonant(numerals: [Text], reading: Reading) -> Text? {
  claim (result is not none) == any at in 0..min(numerals.size, reading.size) {
    reading[at].last() is some(:letter(letter)) and letter.kind == :consonant
  }

  for at, numeral in numerals {
    if reading[at].last() is some(:letter(letter)) and letter.kind == :consonant {
      return copy numeral
    }
  }

  none
}

// Whether letters touch a numeral, directly or by a dot, or make a citation with it.
fn has_letters_against(before: [Char], role: Role, after: [Char]) -> Bool {
  if before.last() is some(c) and is_letter(c) { return role == :rule_number }
  leads_to_letter(before.last_items(2).reversed())
    or leads_to_letter(after)
    or citations.is_cited(before, after)
}

// Whether a letter comes first, or straight after a dot.
fn leads_to_letter(chars: [Char]) -> Bool {
  chars.get(if chars.first() == '.' { 1 } else { 0 }) is some(c) and is_letter(c)
}

// The stretches that lie between a rule number and the next numeral, and have no letter. Such a
// stretch may join the parts of one rule number, as in 8 | 4 | 68, or be a danda between two. Every
// other stretch gives none.
pub fn Separated.joints(self) -> List<Text?> {
  claim result.size == @stretches.size
  claim every at in 1..@numerals.size {
    if @numerals[at - 1].role == :rule_number and not @stretches[at].chars.any(c => is_letter(c)) {
      result[at] == @stretches[at]
    }
  }

  List.filled_by(@stretches.size, at => {
    is_joint = 0 < at < @numerals.size
      and @numerals[at - 1].role == :rule_number
      and not @stretches[at].chars.any(c => is_letter(c))
    if is_joint { some(copy @stretches[at]) } else { none }
  })
}

pub fn texts_of(numerals: [Numeral]) -> List<Text> { numerals.map(numeral => copy numeral.text) }

// Puts the numerals back between the stretches.
pub fn weave(stretches: [Text], numerals: [Text]) -> Text {
  require stretches.size == numerals.size + 1
  claim result.bytes == woven(stretches, numerals)

  var text = stretches[0]
  for at, numeral in numerals {
    text.add(numeral)
    text.add(stretches[at + 1])
  }

  text
}

// The bytes of the first stretch, the first numeral, the second stretch, and so on.
pub spec fn woven(stretches: [Text], numerals: [Text]) -> [u8] {
  decreases stretches.size + numerals.size

  if stretches.size > numerals.size {
    return woven(stretches[..stretches.size - 1], numerals) + stretches[stretches.size - 1].bytes
  }

  numeral = numerals.last() else return []
  woven(stretches, numerals[..numerals.size - 1]) + numeral.bytes
}

spec fn has_no_digit(chars: [Char]) -> Bool {
  every c in chars { not unicode.is_digit(c) }
}

spec fn has_gap(chars: [Char]) -> Bool {
  any c in chars { is_letter(c) or c.is_space() }
}

spec fn is_number(chars: [Char]) -> Bool {
  chars.size > 0 and unicode.is_digit(chars[0]) and not has_gap(chars)
}

spec fn has_gap_before_digit(chars: [Char]) -> Bool {
  every at, c in chars {
    if unicode.is_digit(c) { has_gap(chars[..at]) }
  }
}

proof fn gap_follows(chars: [Char], end: Int, limit: Int) {
  require 0 <= end <= limit <= chars.size and has_no_digit(chars[end..limit])
  require if chars.get(limit) is some(c) { is_letter(c) or c.is_space() }
  claim has_gap_before_digit(chars[end..])

  prove every at, c in chars[end..] {
    if unicode.is_digit(c) {
      at > limit - end and chars[end..][..at][limit - end] == chars[limit]
    }
  }
}

spec fn spells(bytes: [u8], chars: [Char]) -> Bool {
  is_utf8(bytes) and utf8_chars(bytes) == chars.map(c => Int(u32(c)))
}

proof fn spells_more(bytes: [u8], chars: [Char], from: Int, to: Int) {
  require 0 <= from <= to <= chars.size and spells(bytes, chars[..from])
  claim spells(bytes + Text.from_chars(chars[from..to]).bytes, chars[..to])
}

proof fn chars_read_back(chars: [Char]) { claim Text.from_chars(chars).char_list() == chars }
