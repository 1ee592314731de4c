// The scholar's keyboard schemes: her tables, and how typed text is read by one of them.
import unicode
import ./iast
import ./scripts { Script }
import ./sounds { Punctuation, Sound, Unreadable }

pub type Scheme {
  pub readonly name: Text,
  spellings: Map<Text, List<Sound>> = Map(),
  longest_spelling: Size = 0,
}
  claim every spelling, _ in @spellings { spelling.size <= @longest_spelling }

// Reads from left to right, and always takes the longest spelling that the table has.
pub fn Scheme.read(self, text: Str) -> List<Sound> {
  claim if @sounds_of(text, follows_dot: false) is some(sounds) {
    succeeds and result == sounds
  } else {
    fails
  }

  var out = List<Sound>(), rest = text, follows_dot = false
  loop {
    invariant match @sounds_of(text, follows_dot: false) {
      some(sounds) => @sounds_of(rest, follows_dot) is some(later) and out + later == sounds
      none => @sounds_of(rest, follows_dot) is none
    }

    if @spelling_at_start(rest) is some(spelling) {
      out.extend(@spellings[spelling])
      rest = rest[spelling.size..]
      follows_dot = false
    } else {
      (character, after) = split_first(rest) else return out
      mark = as_punctuation(character, after, follows_dot) else fail Unreadable { character }
      out.push(:punctuation(mark))
      rest = after
      follows_dot = character == '.'
    }
  }
}

// What a text spells, or none if it doesn't fit the table.
pub spec fn Scheme.sounds_of(self, text: Str, follows_dot: Bool) -> [Sound]? {
  decreases text.size

  if text.size == 0 { return [] }
  if @spelling_at_start(text) is some(spelling) {
    return @spellings[spelling] + try @sounds_of(text[spelling.size..], follows_dot: false)
  }

  (character, after) = try split_first(text)
  mark = try as_punctuation(character, after, follows_dot)
  [Sound.punctuation(mark)] + try @sounds_of(after, character == '.')
}

fn split_first(text: Str) -> (Char, Str)? {
  claim match result {
    some((first, rest)) => utf8_chars(text) == [Int(first)] + utf8_chars(rest)
    none => text.size == 0
  }

  var rest = text
  first = try rest.next_char()
  (first, rest)
}

fn Scheme.spelling_at_start(self, text: Str) -> Str? {
  claim if result is some(found) {
    found.size > 0 and @spellings.has(found) and text.starts_with(found)
  }

  // No spelling is overlooked, however long it is.
  claim every spelling, _ in @spellings {
    if spelling.size > 0 and text.starts_with(spelling) {
      result is some(found) and found.size >= spelling.size
    }
  }

  for size in reverse 1..=min(@longest_spelling, text.size) {
    if text.slice(0, size) is some(start) and @spellings.has(start) { return start }
  }

  none
}

// A lone dot before a letter is some other scheme's spelling, as in k.r.s.na, and not a full stop.
fn as_punctuation(character: Char, after: Str, follows_dot: Bool) -> Punctuation? {
  claim if result is some(kept) { kept == character }
  claim if character != '.' or follows_dot {
    (result is not none) == sounds.is_punctuation(character)
  }

  is_lone_dot = character == '.' and not follows_dot
  if is_lone_dot and starts_with_letter(after) { return none }
  Punctuation.of(character)
}

// Whether reading a text takes a lone dot before a letter for a whole spelling, as SLP1 does in
// ziva.rAma. The dot of a longer spelling doesn't count.
pub fn Scheme.spells_lone_dot(self, text: Str) -> Bool {
  @spells_between(text, ".", (before, after) => {
    not before.ends_with(".") and starts_with_letter(after)
  })
}

// Whether reading a text takes a bar for ḻh anywhere but straight between two vowels.
pub fn Scheme.spells_stray_bar(self, text: Str) -> Bool {
  @spellings.get("|") is some([:letter(:retroflex_l), :letter(:h)])
    and @spells_between(text, "|", (before, after) => {
      not (is_vowel(@spellings.get(before)?.last()) and is_vowel(@spellings.get(after)?.first()))
    })
}

// Whether reading a text takes `spelling` at some place whose neighbors pass a test. A neighbor is
// a spelling or a character that the table lacks, and is empty at either end of the text.
fn Scheme.spells_between(self, text: Str, spelling: Str, passes: fn(Str, Str) -> Bool) -> Bool {
  if not (@spellings.has(spelling) and text.contains(spelling)) { return false }
  var before = text[..0], current = text[..0], rest = text
  loop {
    after = @spelling_at_start(rest) else rest.first_chars(1)
    if current == spelling and passes(before, after) { return true }
    if after.is_empty() { return false }
    before = current
    current = after
    rest = rest[after.size..]
  }
}

fn is_vowel(sound: Sound?) -> Bool { sound is some(:letter(letter)) and letter.kind == :vowel }

fn starts_with_letter(text: Str) -> Bool {
  text.first_chars(1).chars.any(c => unicode.is_letter(c))
}

// Whether a word has the form of a scheme's name.
pub fn is_name(word: Str) -> Bool {
  word.get(0) is some(first)
    and first.is_letter()
    and word.bytes.all(b => b.is_letter() or b.is_digit() or b is '-' | '_')
}

// The label of a heading in the notes, which no table can have as its name.
pub const heading_label = "from"

// A mistake in the tables.
pub data TableError { line_number: Int, message: Text }

// Parses a file of tables, each of which is a `[name]` and then lines of `sounds = spellings`.
pub fn parse(file: Str) -> List<Scheme> {
  var schemes = List<Scheme>(), name_lines = List<Int>()
  for index, untrimmed in unicode.nfc(file.trim_prefix("\u{feff}")).lines() {
    line = unicode.trim(untrimmed)
    if line.is_empty() or line.starts_with("#") { continue }
    {
      if line.strip_prefix("[")?.strip_suffix("]") is some(name) {
        schemes.push(new_scheme(name.lower_ascii(), schemes))
        name_lines.push(index + 1)
      } else {
        edit scheme = schemes.last() else fail Mistake { message: "a [name] has to come first" }
        scheme.add_row(line)
      }
    } catch Mistake { message } {
      fail TableError { line_number: index + 1, message }
    }
  }

  if schemes.is_empty() {
    fail TableError { line_number: 1, message: "there are no tables" }
  }

  if schemes.find_where(scheme => scheme.spellings.is_empty()) is some(at) {
    fail TableError { line_number: name_lines[at], message: "this table is empty" }
  }

  schemes
}

data Mistake { message: Text }

fn new_scheme(take name: Text, earlier: [Scheme]) -> Scheme {
  if not is_name(name) {
    fail Mistake { message: "a name is a plain letter, and then letters, digits, - or _" }
  }

  if Script.from_name(name) is not none { fail Mistake { message: "{name} is a script's name" } }
  if name == heading_label { fail Mistake { message: "{name} is kept for headings" } }
  if earlier.any(scheme => scheme.name == name) {
    fail Mistake { message: "there's already a table named {name}" }
  }

  Scheme { name }
}

fn Scheme.add_row(edit self, row: Str) {
  // Each word after the = and before any comment now spells the sounds on the left.
  claim if succeeds and row.cut('=') is (left, some(right)) {
    spec words = unicode.words(right)
    every spelling in words[..words.find("#") else words.size] {
      @spellings.get(spelling) == parse_sounds(unicode.trim(left))
    }
  }

  // Nothing else becomes a spelling, such as a word of the comment.
  claim if succeeds and row.cut('=') is (_, some(right)) {
    spec words = unicode.words(right)
    every spelling, _ in @spellings {
      (old @spellings).has(spelling) or words[..words.find("#") else words.size].has(spelling)
    }
  }

  // A later row never changes what a spelling stands for.
  claim every spelling, sounds in old @spellings { @spellings.get(spelling) == sounds }

  (left, right) = row.cut('=')
  words = unicode.words(right else "")
  spellings = words[..words.find("#") else words.size]
  if left.is_blank() or spellings.is_empty() {
    fail Mistake { message: "expected a sound, = and its spellings, as in: ā = A aa" }
  }

  // In "ṣ = S #not sh", the last word was surely meant as a comment, and not as a spelling of ṣ.
  all_but_last = spellings[..spellings.size - 1]
  if all_but_last.first_where(it => it.has('#')) is some(word) {
    fail Mistake { message: "put spaces around the # of a comment, or else put {word} last" }
  }

  if all_but_last.first_where(it => it.ends_with(",")) is some(word) {
    fail Mistake { message: "leave out the commas between spellings, or else put {word} last" }
  }

  if spellings.size > 1 and spellings.any(it => it.has('=')) {
    fail Mistake { message: "a row has one =, so a spelling with = needs a row of its own" }
  }

  sounds = parse_sounds(unicode.trim(left))
  for spelling in spellings {
    if spelling.chars.any(c => unicode.is_digit(c)) {
      fail Mistake { message: "{spelling} has a digit, and digits are kept for rule numbers" }
    }

    if @spellings.get(spelling) is some(earlier) and earlier != sounds {
      fail Mistake { message: "{spelling} already spells something else in this table" }
    }

    @spellings[spelling] = sounds
    @longest_spelling = max(@longest_spelling, spelling.size)
  }
}

fn parse_sounds(roman: Str) -> List<Sound> {
  claim if succeeds {
    if roman == "break" { result.is_empty() } else { result == iast.read(roman.char_list()) }
  }

  if roman == "break" { return [] }
  not_iast = Mistake { message: "{roman} isn't a sound in IAST" }
  sounds = iast.read(roman.char_list()) catch _ { fail not_iast }
  if sounds.any(sound => sound is :punctuation(_)) { fail not_iast }
  sounds
}
