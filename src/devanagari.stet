// Devanagari script. A consonant carries a short a, unless a vowel sign replaces that or a virama
// removes it. Consonants with a virama between them are drawn joined by the font.
import ./sounds { Letter, Punctuation, Sound, Unreadable }

const virama: Char = '\u{94d}'

pub fn write(sounds: [Sound]) -> List<Char> {
  claim result == written(sounds)
  claim sounds_of(result) == sounds by { reads_back(sounds) }
  claim every c in result { is_devanagari(c) }

  var out = List<Char>(), at = 0
  while at < sounds.size {
    invariant 0 <= at <= sounds.size and out + written(sounds[at..]) == written(sounds)

    glyph = glyph_for(sounds[at], sounds.get(at + 1))
    out.push(glyph.base)
    if glyph.mark is some(mark) { out.push(mark) }
    at += glyph.sound_count
  }

  out
}

// A character and the vowel sign or virama on it, which together stand for one or two sounds.
data Glyph { base: Char, mark: Char? = none, sound_count: OneOrTwo = 1 }
type OneOrTwo = Int where 1 <= it <= 2

fn glyph_for(sound: Sound, next: Sound?) -> Glyph {
  match sound {
    :punctuation(c) => Glyph { base: c }
    :letter(letter) if letter.kind != :consonant => Glyph { base: letter.devanagari }
    :letter(consonant) => if next is some(:letter(vowel)) and vowel.kind == :vowel {
      Glyph { base: consonant.devanagari, mark: vowel.vowel_sign, sound_count: 2 }
    } else {
      Glyph { base: consonant.devanagari, mark: virama }
    }
  }
}

pub fn read(chars: [Char]) -> List<Sound> {
  claim if sounds_of(chars) is some(sounds) { succeeds and result == sounds } else { fails }

  var out = List<Sound>(), at = 0
  while at < chars.size {
    invariant match sounds_of(chars) {
      some(sounds) => sounds_of(chars[at..]) is some(rest) and out + rest == sounds
      none => sounds_of(chars[at..]) is none
    }

    spoken = speak(chars[at], chars.get(at + 1)) else fail Unreadable { character: chars[at] }
    out.push(spoken.sound)
    if spoken.vowel is some(vowel) { out.push(:letter(vowel)) }
    at += spoken.char_count
  }

  out
}

// The sounds of one glyph. Only a consonant has a vowel after it.
data Spoken { sound: Sound, vowel: Letter? = none, char_count: OneOrTwo = 1 }

fn speak(base: Char, next: Char?) -> Spoken? {
  if Punctuation.of(base) is some(c) { return Spoken { sound: :punctuation(c) } }
  letter = try Letter.all.first_where(letter => letter.devanagari == base)
  sound = Sound.letter(letter)
  if letter.kind != :consonant { return Spoken { sound } }
  if next == virama { return Spoken { sound, char_count: 2 } }
  if next is some(mark) and vowel_with_sign(mark) is some(vowel) {
    return Spoken { sound, vowel, char_count: 2 }
  }

  Spoken { sound, vowel: :a }
}

fn vowel_with_sign(mark: Char) -> Letter? {
  Letter.all.first_where(vowel => vowel.vowel_sign == mark)
}

// Punctuation, or a Devanagari letter or sign by Unicode's charts. That rules out every digit.
pub spec fn is_devanagari(c: Char) -> Bool {
  c is '\u{900}'..='\u{965}' | '\u{1cf5}' | '\u{1cf6}' or sounds.is_punctuation(c)
}

spec fn written(sounds: [Sound]) -> [Char] {
  sound = sounds.first() else return []
  glyph = glyph_for(sound, sounds.get(1))
  rest = written(sounds[min(glyph.sound_count, sounds.size)..])
  if glyph.mark is some(mark) { [glyph.base, mark] + rest } else { [glyph.base] + rest }
}

spec fn sounds_of(chars: [Char]) -> [Sound]? {
  base = chars.first() else return []
  spoken = try speak(base, chars.get(1))
  rest = try sounds_of(chars[min(spoken.char_count, chars.size)..])
  if spoken.vowel is some(vowel) {
    [spoken.sound, :letter(vowel)] + rest
  } else {
    [spoken.sound] + rest
  }
}

// Whether a character stands by itself, so that it can't be taken as part of the glyph before it.
spec fn is_base(c: Char) -> Bool { c != virama and vowel_with_sign(c) is none }

proof fn glyph_reads_back(sound: Sound, next: Sound?, following: Char?) {
  require if following is some(c) { is_base(c) }

  spec glyph = glyph_for(sound, next)
  claim is_base(glyph.base)
  claim speak(glyph.base, glyph.mark else following) is some(spoken)
    and spoken.sound == sound
    and spoken.char_count == (if glyph.mark is none { 1 } else { 2 })
    and match spoken.vowel {
      some(vowel) => glyph.sound_count == 2 and next == Sound.letter(vowel)
      none => glyph.sound_count == 1
    }
}

proof fn reads_back(sounds: [Sound]) {
  claim sounds_of(written(sounds)) == sounds
  claim if written(sounds).first() is some(c) { is_base(c) }

  sound = sounds.first() else return
  glyph = glyph_for(sound, sounds.get(1))
  later = sounds[glyph.sound_count..]
  reads_back(later)
  glyph_reads_back(sound, sounds.get(1), written(later).first())
}
