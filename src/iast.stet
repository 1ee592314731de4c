// Accented Roman letters, as in the International Alphabet of Sanskrit Transliteration.
import ./sounds { Letter, Punctuation, Sound, Unreadable }

// Goes between two sounds that would otherwise read as one: a·i isn't ai, and d·h isn't dh.
const separator: Char = '·'

pub fn write(sounds: [Sound]) -> List<Char> {
  claim result == written(sounds)
  claim sounds_of(result) == sounds by { reads_back(sounds) }
  claim every c in result { is_roman(c) }

  var out = List<Char>()
  for at, sound in sounds {
    invariant out + written(sounds[at..]) == written(sounds)

    out.push(first_char(sound))
    if second_char(sound, sounds.get(at + 1)) is some(second) { out.push(second) }
  }

  out
}

fn first_char(sound: Sound) -> Char {
  match sound {
    :letter(letter) => letter.roman
    :punctuation(c) => c
  }
}

// Returns the rest of a two-character letter, or the separator if the next sound calls for one.
fn second_char(sound: Sound, next: Sound?) -> Char? {
  :letter(letter) = sound else return none
  if letter.roman_second is some(second) { return second }
  if letter_spelled(letter.roman, first_char(try next)) is none { none } else { separator }
}

fn letter_spelled(first: Char, second: Char?) -> Letter? {
  Letter.all.first_where(letter => letter.roman == first and letter.roman_second == second)
}

// The characters have to be composed, as in Unicode's form NFC.
pub fn read(chars: [Char]) -> List<Sound> {
  claim if sounds_of(chars) is some(sounds) { succeeds and result == sounds } else { fails }

  var out = List<Sound>(), at = 0
  while at < chars.size {
    invariant match sounds_of(chars) {
      some(sounds) => sounds_of(chars[at..]) is some(rest) and out + rest == sounds
      none => sounds_of(chars[at..]) is none
    }

    (sound, takes_second) = next_sound(chars[at], chars.get(at + 1))
      else fail Unreadable { character: chars[at] }
    out.push(sound)
    at += if takes_second { 2 } else { 1 }
  }

  out
}

// Returns the sound that begins with `first`, and whether it uses up `second` too.
fn next_sound(first: Char, second: Char?) -> (Sound, Bool)? {
  if Punctuation.of(first) is some(c) { return (:punctuation(c), false) }
  if second is not none and letter_spelled(first, second) is some(letter) {
    return (:letter(letter), true)
  }

  (:letter(try letter_spelled(first, none)), second == separator)
}

// Whether a ḷ stands where Vedic editions print it for the consonant ḻ, as in īḷe and mīḷhuṣe.
// The characters have to be composed.
pub fn has_vedic_l(chars: [Char]) -> Bool {
  any at in 1..chars.size - 1 {
    chars[at] == 'ḷ'
      and is_vowel(chars[at - 1])
      and (is_vowel(chars[at + 1]) or chars[at + 1] == 'h')
  }
}

fn is_vowel(c: Char) -> Bool { letter_spelled(c, none)?.kind == :vowel }

// Punctuation, or a Latin letter or accent by Unicode's charts. That rules out every digit.
pub spec fn is_roman(c: Char) -> Bool {
  c is 'a'..='z' | '\u{e0}'..='\u{17f}' | '\u{1e00}'..='\u{1eff}' | '\u{310}' | '\'' | '|' | '·'
    or sounds.is_punctuation(c)
}

spec fn written(sounds: [Sound]) -> [Char] {
  sound = sounds.first() else return []
  match second_char(sound, sounds.get(1)) {
    some(second) => [first_char(sound), second] + written(sounds[1..])
    none => [first_char(sound)] + written(sounds[1..])
  }
}

spec fn sounds_of(chars: [Char]) -> [Sound]? {
  first = chars.first() else return []
  (sound, takes_second) = try next_sound(first, chars.get(1))
  [sound] + try sounds_of(chars[if takes_second and chars.size > 1 { 2 } else { 1 }..])
}

proof fn reads_back(sounds: [Sound]) {
  claim sounds_of(written(sounds)) == sounds

  sound = sounds.first() else return
  reads_back(sounds[1..])
  one_reads_back(sound, sounds.get(1))
}

proof fn one_reads_back(sound: Sound, next: Sound?) {
  claim match second_char(sound, next) {
    some(second) => next_sound(first_char(sound), second) == (sound, true)
    none => next_sound(first_char(sound), next.map(it => first_char(it))) == (sound, false)
  }
}
