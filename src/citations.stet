// Guesses, by their form alone, whether the letters near a number belong to it, as they do in
// RV 1.1.1, I. 1. 1 and 2.47 cd. They mustn't be converted as Sanskrit.
import unicode
import ./sounds { is_letter, parts_words }

// Whether the number that has these characters before and after it may be part of a citation.
pub fn is_cited(before: [Char], after: [Char]) -> Bool {
  ends_with_reference(before) or starts_with_verse_part(after)
}

// Whether the last word may belong to a number that comes next.
fn ends_with_reference(chars: [Char]) -> Bool {
  claim if result { chars.any(c => is_letter(c)) }

  last = chars.find_last_where(c => is_letter(c) or unicode.is_digit(c)) else return false
  if not is_letter(chars[last]) { return false }
  border = chars[..last].find_last_where(c => not is_letter(c))

  // The I of kR^I and the i of agnA3i only end a longer word.
  if border is some(at) and not is_border(chars[at]) { return false }
  word = chars[border.map(at => at + 1) else 0..=last]
  gap = chars[last + 1..]
  is_roman_numeral(word, gap) or is_source(word, gap)
}

// A chapter's numeral, as in I. 1. 1 or vi-1-77. The gap is what parts it from the number.
fn is_roman_numeral(word: [Char], gap: [Char]) -> Bool {
  // Sanskrit has the words i and vi, so in lower case it takes a mark to join one to a number.
  is_joined = gap.any(c => is_border(c) and not c.is_space() and c is not '(' | '[')
  word.all(c => c is 'I' | 'V' | 'X') or (is_joined and word.all(c => c is 'i' | 'v' | 'x'))
}

// The short title of a work, as in RV 1.1.1, P. 6.1.77 or Mbh. 1.1.
fn is_source(word: [Char], gap: [Char]) -> Bool {
  is_capitals = word.all(c => c is 'A'..='Z')
  is_short_name =
    word.size <= 4 and word.first() is some('A'..='Z') and word.all(c => c is 'A'..='Z' | 'a'..='z')
  match gap.filter(c => not c.is_space())[..] {
    [] => is_capitals
    ['.'] => is_capitals or is_short_name
    else => false
  }
}

// Whether a quarter or a half of a verse comes first, either in brackets or with nothing after it,
// as in 2.47(a) or 2.47 cd.
fn starts_with_verse_part(chars: [Char]) -> Bool {
  claim if result { chars.any(c => is_letter(c)) }

  rest = after_spaces(chars)
  closing_bracket: Char? = match rest.first() {
    some('(') => ')'
    some('[') => ']'
    else => none
  }

  inside = if closing_bracket is none { rest } else { after_spaces(rest[1..]) }
  word = inside[..inside.find_where(c => not is_letter(c)) else inside.size]
  word is ['a'..='d'] | ['a', 'b'] | ['c', 'd']
    and after_spaces(inside[word.size..]).first() == closing_bracket
}

fn after_spaces(chars: [Char]) -> [Char] {
  chars[chars.find_where(c => not c.is_space()) else chars.size..]
}

// A ॥ is left out. The words of a citation are in plain letters, so a passage with both mixes two
// scripts, and is listed as fitting no scheme unless a table spells the ॥.
fn is_border(c: Char) -> Bool { parts_words(c) and c != '॥' }
