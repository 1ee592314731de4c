// The sounds of Sanskrit. Every scheme is read into these, and both scripts are written from them.
import unicode

pub type Kind = vowel | consonant | sign

// `roman` and `roman_second` are the one or two characters of the letter in IAST. `vowel_sign` is
// the form that a vowel takes after a consonant, and the short a has none.
pub table Letter | kind: Kind | roman: Char | roman_second: Char? | devanagari: Char
    | vowel_sign: Char? = none {
  a              | :vowel     | 'a'  | none      | 'अ'
  long_a         | :vowel     | 'ā'  | none      | 'आ' | '\u{93e}'
  i              | :vowel     | 'i'  | none      | 'इ' | '\u{93f}'
  long_i         | :vowel     | 'ī'  | none      | 'ई' | '\u{940}'
  u              | :vowel     | 'u'  | none      | 'उ' | '\u{941}'
  long_u         | :vowel     | 'ū'  | none      | 'ऊ' | '\u{942}'
  vocalic_r      | :vowel     | 'ṛ'  | none      | 'ऋ' | '\u{943}'
  long_vocalic_r | :vowel     | 'ṝ'  | none      | 'ॠ' | '\u{944}'
  vocalic_l      | :vowel     | 'ḷ'  | none      | 'ऌ' | '\u{962}'
  long_vocalic_l | :vowel     | 'ḹ'  | none      | 'ॡ' | '\u{963}'
  e              | :vowel     | 'e'  | none      | 'ए' | '\u{947}'
  ai             | :vowel     | 'a'  | 'i'       | 'ऐ' | '\u{948}'
  o              | :vowel     | 'o'  | none      | 'ओ' | '\u{94b}'
  au             | :vowel     | 'a'  | 'u'       | 'औ' | '\u{94c}'
  k              | :consonant | 'k'  | none      | 'क'
  kh             | :consonant | 'k'  | 'h'       | 'ख'
  g              | :consonant | 'g'  | none      | 'ग'
  gh             | :consonant | 'g'  | 'h'       | 'घ'
  velar_n        | :consonant | 'ṅ'  | none      | 'ङ'
  c              | :consonant | 'c'  | none      | 'च'
  ch             | :consonant | 'c'  | 'h'       | 'छ'
  j              | :consonant | 'j'  | none      | 'ज'
  jh             | :consonant | 'j'  | 'h'       | 'झ'
  palatal_n      | :consonant | 'ñ'  | none      | 'ञ'
  retroflex_t    | :consonant | 'ṭ'  | none      | 'ट'
  retroflex_th   | :consonant | 'ṭ'  | 'h'       | 'ठ'
  retroflex_d    | :consonant | 'ḍ'  | none      | 'ड'
  retroflex_dh   | :consonant | 'ḍ'  | 'h'       | 'ढ'
  retroflex_n    | :consonant | 'ṇ'  | none      | 'ण'
  t              | :consonant | 't'  | none      | 'त'
  th             | :consonant | 't'  | 'h'       | 'थ'
  d              | :consonant | 'd'  | none      | 'द'
  dh             | :consonant | 'd'  | 'h'       | 'ध'
  n              | :consonant | 'n'  | none      | 'न'
  p              | :consonant | 'p'  | none      | 'प'
  ph             | :consonant | 'p'  | 'h'       | 'फ'
  b              | :consonant | 'b'  | none      | 'ब'
  bh             | :consonant | 'b'  | 'h'       | 'भ'
  m              | :consonant | 'm'  | none      | 'म'
  y              | :consonant | 'y'  | none      | 'य'
  r              | :consonant | 'r'  | none      | 'र'
  l              | :consonant | 'l'  | none      | 'ल'
  v              | :consonant | 'v'  | none      | 'व'
  palatal_s      | :consonant | 'ś'  | none      | 'श'
  retroflex_s    | :consonant | 'ṣ'  | none      | 'ष'
  s              | :consonant | 's'  | none      | 'स'
  h              | :consonant | 'h'  | none      | 'ह'
  retroflex_l    | :consonant | 'ḻ'  | none      | 'ळ'
  anusvara       | :sign      | 'ṃ'  | none      | '\u{902}'
  candrabindu    | :sign      | 'm'  | '\u{310}' | '\u{901}'
  visarga        | :sign      | 'ḥ'  | none      | '\u{903}'
  jihvamuliya    | :sign      | 'ẖ'  | none      | 'ᳵ'
  upadhmaniya    | :sign      | 'ḫ'  | none      | 'ᳶ'
  avagraha       | :sign      | '\'' | none      | 'ऽ'
  danda          | :sign      | '|'  | none      | '।'
  double_danda   | :sign      | '|'  | '|'       | '॥'
}

// Vowel signs and accents count as letters.
pub fn is_letter(c: Char) -> Bool {
  unicode.is_letter(c) or unicode.category(c) is :nonspacing_mark | :spacing_mark
}

// Spaces and punctuation, which look the same in every script. The colon isn't here because it's
// often typed for a visarga, and nor is the straight quote, which is part of a letter in Velthuis.
pub fn is_punctuation(c: Char) -> Bool {
  c is ' ' | '\t' | '\n' | '\r' | '\u{a0}' | '.' | ',' | ';' | '!' | '?' | '(' | ')' | '[' | ']'
    | '-' | '–' | '—' | '“' | '”' | '…' | '/' | '+' | '=' | '*' | '<' | '>' | '→' | '√' | '°'
}

// Whether a character comes between words. Others that aren't letters, such as the ^ of kR^I, may
// be part of a spelling.
pub fn parts_words(c: Char) -> Bool { is_punctuation(c) or c is '|' | '।' | '॥' | ':' }

pub type Punctuation = Char where is_punctuation(it)

pub type Sound = letter(Letter) | punctuation(Punctuation)

// A text has this character at a place where the scheme or script can't read it.
pub data Unreadable { character: Char }
