// Takes the rule numbers out of a passage before any scheme sees it, so that the dots in 1.1.1
// can't be read as dandas, and puts them back afterward.
import unicode

// A text as its numbers, and the stretches before, between and after them.
pub data Separated { stretches: List<Text>, numbers: List<Text> }
  where stretches.size == numbers.size + 1

// A number touches letters, as in VI.1.77 or 2.47ab, and they may belong to it or be Sanskrit.
pub data TouchesLetters { number: Text }

pub fn separate(text: Str) -> Separated {
  chars = text.char_list()
  var stretches = List<Text>(), numbers = List<Text>(), done = 0
  while chars[done..].find_where(c => unicode.is_digit(c)) is some(offset) {
    start = done + offset
    end = start + number_size(chars[start..])
    number = Text.from_chars(chars[start..end])
    if touches_letters(chars[..start], number, chars[end..]) { fail TouchesLetters { number } }
    stretches.push(Text.from_chars(chars[done..start]))
    numbers.push(number)
    done = end
  }

  stretches.push(Text.from_chars(chars[done..]))
  Separated { stretches, numbers }
}

pub fn Separated.joined(self) -> Text {
  var text = @stretches[0]
  for at, number in @numbers {
    text.add(number)
    text.add(@stretches[at + 1])
  }

  text
}

// A number runs to the last digit that comes before a letter or a space, and takes a full stop too.
fn number_size(chars: [Char]) -> Size {
  limit = chars.find_where(c => is_letter(c) or c.is_space()) else chars.size
  last_digit = chars[..limit].find_last_where(c => unicode.is_digit(c))
    else panic("a number begins with a digit")
  size = last_digit + 1
  has_full_stop = chars.get(size) == '.'
    and not (chars.get(size + 1) is some(next) and (next == '.' or is_letter(next)))
  if has_full_stop { size + 1 } else { size }
}

fn touches_letters(before: [Char], number: Str, after: [Char]) -> Bool {
  // A 3 straight after a letter isn't a rule number. It marks a prolonged vowel, as in o3m.
  if before.last() is some(c) and is_letter(c) { return number.trim_suffix(".") is not "3" | "३" }

  leads_to_letter(before.last_items(2).reversed()) or leads_to_letter(after)
}

// Whether a letter comes first, or straight after a dot.
fn leads_to_letter(chars: [Char]) -> Bool {
  chars.get(if chars.first() == '.' { 1 } else { 0 }) is some(c) and is_letter(c)
}

// Vowel signs and accents count as letters.
fn is_letter(c: Char) -> Bool {
  unicode.is_letter(c) or unicode.category(c) is :nonspacing_mark | :spacing_mark
}
