// Takes the rule numbers out of a passage before any scheme sees it, so that the dots in 1.1.1
// can't be read as dandas, and puts them back afterward.
import unicode
import ./citations
import ./sounds { is_letter, parts_words }

// A text as its numbers, and the stretches before, between and after them.
pub data Separated { stretches: List<Text>, numbers: List<Text> }
  where stretches.size == numbers.size + 1

// Some letters may belong to this number or be Sanskrit, as in 2.47ab or RV 1.1.1.
pub data LettersAgainstNumber { number: Text }

pub fn separate(text: Str) -> Separated {
  // Nothing is lost, changed or moved.
  claim if succeeds { woven(result.stretches, result.numbers) == text.bytes }

  // No scheme gets to see a digit, or the dots and bars between the parts of a number.
  claim if succeeds {
    every stretch in result.stretches { has_no_digit(stretch.char_list()) }
  }

  claim if succeeds {
    every at in 1..result.numbers.size { has_gap(result.stretches[at].char_list()) }
  }

  // No letter is hidden from the schemes, and only letters against a number are refused.
  claim if succeeds {
    every number in result.numbers { is_number(number.char_list()) }
  }

  claim if fails {
    not has_no_digit(text.char_list()) and text.char_list().any(c => is_letter(c))
  }

  chars = text.char_list()
  var stretches = List<Text>(), numbers = List<Text>(), done = 0
  while chars[done..].find_where(c => unicode.is_digit(c)) is some(offset) {
    // What has been taken out so far spells the text up to here.
    invariant spells(woven(stretches, numbers), chars[..done])
    invariant if numbers.size > 0 { has_gap_before_digit(chars[done..]) }

    start = done + offset
    end = start + number_size(chars[..start], chars[start..])
    number = Text.from_chars(chars[start..end])
    if has_letters_against(chars[..start], number, chars[end..]) {
      fail LettersAgainstNumber { number }
    }

    proof chars_read_back(chars[done..start])
    proof spells_more(woven(stretches, numbers), chars, done, start)
    stretches.push(Text.from_chars(chars[done..start]))
    proof spells_more(woven(stretches, numbers), chars, start, end)
    numbers.push(number)
    done = end
  }

  proof spells_more(woven(stretches, numbers), chars, done, chars.size)
  stretches.push(Text.from_chars(chars[done..]))
  proof utf8_back(woven(stretches, numbers), text.bytes)
  Separated { stretches, numbers }
}

pub fn Separated.joined(self) -> Text {
  claim result.bytes == woven(@stretches, @numbers)

  var text = @stretches[0]
  for at, number in @numbers {
    text.add(number)
    text.add(@stretches[at + 1])
  }

  text
}

// The stretches that lie between two numbers and have no letter. Such a stretch may join the parts
// of one rule number, as in 8 | 4 | 68, or be a danda between two. Every other stretch gives none,
// and so does one after the 3 of a prolonged vowel.
pub fn Separated.joints(self) -> List<Text?> {
  claim result.size == @stretches.size
  claim every at in 1..@numbers.size {
    if not @stretches[at].chars.any(c => is_letter(c)) and not @is_prolonging(at - 1) {
      result[at] == @stretches[at]
    }
  }

  List.filled_by(@stretches.size, at => {
    is_joint = 0 < at < @numbers.size
      and not @stretches[at].chars.any(c => is_letter(c))
      and not @is_prolonging(at - 1)
    if is_joint { some(copy @stretches[at]) } else { none }
  })
}

fn Separated.is_prolonging(self, at: Int) -> Bool {
  require 0 <= at < @numbers.size

  prolongs_vowel(@stretches[at].char_list(), @numbers[at].char_list())
}

// A 3 straight after a letter isn't a rule number. It marks a prolonged vowel, as in o3m. A sign
// that isn't typed as a letter may come between them, as in hU~3.
fn prolongs_vowel(before: [Char], digits: [Char]) -> Bool {
  digits is ['3' | '३']
    and before.last() is some(last)
    and not parts_words(last)
    and before.last_items(2).any(c => is_letter(c))
}

// A number runs to the last digit that comes before a letter or a space. A rule number takes a full
// stop too.
fn number_size(before: [Char], chars: [Char]) -> Size {
  require chars.first() is some(first) and unicode.is_digit(first)
  claim result <= chars.size and is_number(chars[..result])
  claim has_gap_before_digit(chars[result..])

  // A rule number's full stop isn't left behind, where it could be read as a danda.
  claim if chars.get(result) == '.' and not prolongs_vowel(before, chars[..result]) {
    chars.get(result + 1) is some(next) and (next == '.' or is_letter(next))
  }

  limit = chars.find_where(c => is_letter(c) or c.is_space()) else chars.size
  last_digit = chars[..limit].find_last_where(c => unicode.is_digit(c))
    else panic("a number begins with a digit")
  size = last_digit + 1
  has_full_stop = chars.get(size) == '.'
    and not (chars.get(size + 1) is some(next) and (next == '.' or is_letter(next)))
    and not prolongs_vowel(before, chars[..size])
  proof gap_follows(chars, if has_full_stop { size + 1 } else { size }, limit)
  if has_full_stop { size + 1 } else { size }
}

// Whether letters touch a number, directly or by a dot, or make a citation with it.
fn has_letters_against(before: [Char], number: Str, after: [Char]) -> Bool {
  if before.last() is some(c) and is_letter(c) {
    return not prolongs_vowel(before, number.char_list())
  }

  leads_to_letter(before.last_items(2).reversed())
    or leads_to_letter(after)
    or citations.is_cited(before, after)
}

// Whether a letter comes first, or straight after a dot.
fn leads_to_letter(chars: [Char]) -> Bool {
  chars.get(if chars.first() == '.' { 1 } else { 0 }) is some(c) and is_letter(c)
}

// The bytes of the first stretch, the first number, the second stretch, and so on.
pub spec fn woven(stretches: [Text], numbers: [Text]) -> [u8] {
  decreases stretches.size + numbers.size

  if stretches.size > numbers.size {
    return woven(stretches[..stretches.size - 1], numbers) + stretches[stretches.size - 1].bytes
  }

  number = numbers.last() else return []
  woven(stretches, numbers[..numbers.size - 1]) + number.bytes
}

spec fn has_no_digit(chars: [Char]) -> Bool {
  every c in chars { not unicode.is_digit(c) }
}

spec fn has_gap(chars: [Char]) -> Bool {
  any c in chars { is_letter(c) or c.is_space() }
}

spec fn is_number(chars: [Char]) -> Bool {
  chars.size > 0 and unicode.is_digit(chars[0]) and not has_gap(chars)
}

spec fn has_gap_before_digit(chars: [Char]) -> Bool {
  every at, c in chars {
    if unicode.is_digit(c) { has_gap(chars[..at]) }
  }
}

proof fn gap_follows(chars: [Char], end: Int, limit: Int) {
  require 0 <= end <= limit <= chars.size and has_no_digit(chars[end..limit])
  require if chars.get(limit) is some(c) { is_letter(c) or c.is_space() }
  claim has_gap_before_digit(chars[end..])

  prove every at, c in chars[end..] {
    if unicode.is_digit(c) {
      at > limit - end and chars[end..][..at][limit - end] == chars[limit]
    }
  }
}

spec fn spells(bytes: [u8], chars: [Char]) -> Bool {
  is_utf8(bytes) and utf8_chars(bytes) == chars.map(c => Int(u32(c)))
}

proof fn spells_more(bytes: [u8], chars: [Char], from: Int, to: Int) {
  require 0 <= from <= to <= chars.size and spells(bytes, chars[..from])
  claim spells(bytes + Text.from_chars(chars[from..to]).bytes, chars[..to])
}

proof fn chars_read_back(chars: [Char]) { claim Text.from_chars(chars).char_list() == chars }
