// Decides what sounds a passage stands for, or that this can't be decided.
import unicode
import ./iast
import ./schemes { Scheme }
import ./scripts { Script }
import ./sounds { Sound }

// A way of writing that a passage may be in.
pub type Notation = scheme(Scheme) | script(Script)

// The scholar's schemes, and then the two scripts.
pub fn notations(take schemes: List<Scheme>) -> List<Notation> {
  schemes.map(scheme => Notation.scheme(scheme)) + Script.all.map(script => Notation.script(script))
}

pub fn Notation.name(self) -> Str {
  match self {
    :scheme(scheme) => scheme.name
    :script(script) => script.name
  }
}

// The stretches between a passage's numerals, in Unicode's form NFC, as the tables and scripts are.
pub data Composed { stretches: List<Text>, has_special_letter: Bool }

pub fn compose(typed: [Text]) -> Composed {
  claim result.stretches.size == typed.size
  claim every at, stretch in typed { result.stretches[at] == unicode.nfc(stretch) }

  // This goes by what she typed, since composing turns a few special characters into plain ones.
  claim result.has_special_letter == any stretch in typed {
    any c in stretch.chars { Int(c) > 127 and not sounds.is_punctuation(c) }
  }

  Composed {
    stretches: typed.map(stretch => unicode.nfc(stretch)),
    has_special_letter: typed.any(stretch => has_special_letter(stretch)),
  }
}

fn has_special_letter(text: Str) -> Bool {
  text.chars.any(c => Int(c) > 127 and not sounds.is_punctuation(c))
}

// The sounds of each stretch of a passage between its numerals.
pub type Reading = List<List<Sound>>

pub type Fit = fits(Reading) | stops_at(Char)

// Reads the stretches of a `Composed`.
pub fn Notation.read(self, stretches: [Text]) -> Fit {
  claim if result is :fits(reading) {
    reading.size == stretches.size
      and every at, stretch in stretches { @sounds_in(stretch) == reading[at] }
  }

  claim if result is :stops_at(_) {
    any stretch in stretches { @sounds_in(stretch) is none }
  }

  var reading = List<List<Sound>>()
  for at, stretch in stretches {
    invariant reading.size == at

    // Each stretch so far has its own sounds, in the same place.
    invariant every done in 0..at { @sounds_in(stretches[done]) == reading[done] }

    sounds = match self {
      :scheme(scheme) => scheme.read(stretch) catch e { return :stops_at(e.character) }
      :script(script) => script.read(stretch) catch e { return :stops_at(e.character) }
    }

    reading.push(sounds)
  }

  :fits(reading)
}

spec fn Notation.sounds_in(self, stretch: Str) -> [Sound]? {
  match self {
    :scheme(scheme) => scheme.sounds_of(stretch, follows_dot: false)
    :script(script) => if script.read(stretch) returns sounds { sounds } else { none }
  }
}

// What she has said about how a passage was typed.
pub type Source =
  | declared(Str)
  | one_of([Text])  // the names in a heading
  | unstated

// Unless she names a script, a passage in plain letters was typed in one of her schemes. That it
// would also pass for IAST doesn't make it ambiguous.
pub fn Notation.is_candidate(self, source: Source, text: Composed) -> Bool {
  claim if source is :declared(name) { result == (@name() == name) }
  claim if source is :unstated and self is :scheme(_) { result }
  claim if source is :one_of(names) and self is :scheme(_) { result == names.has(@name()) }
  claim if source is not :declared(_) and self is :script(_) {
    result == ((source is :one_of(names) and names.has(@name())) or text.has_special_letter)
  }

  match source {
    :declared(name) => @name() == name
    :one_of(names) if names.has(@name()) => true
    :unstated if self is :scheme(_) => true
    else => self is :script(_) and text.has_special_letter
  }
}

pub data Attempt { name: Text, fit: Fit }

// What each candidate made of a passage, and the reading that they settle on, if they do.
pub data Detection { attempts: List<Attempt>, agreed: Reading? }

pub fn detect(notations: [Notation], source: Source, text: Composed) -> Detection {
  // The reading comes from a real scheme or script, and from the declared one if there is one.
  claim if result.agreed is some(reading) {
    any notation in notations {
      (if source is :declared(name) { name == notation.name() } else { true })
        and notation.read(text.stretches) == :fits(reading)
    }
  }

  // No table of hers reads an undeclared passage in any other way.
  claim if source is :unstated and result.agreed is some(reading) {
    every notation in notations {
      if notation is :scheme(_) and notation.read(text.stretches) is :fits(other) {
        other == reading
      }
    }
  }

  // Nor does any that its heading names.
  claim if source is :one_of(names) and result.agreed is some(reading) {
    every notation in notations {
      if names.has(notation.name()) and notation.read(text.stretches) is :fits(other) {
        other == reading
      }
    }
  }

  // A passage is settled exactly when some candidate fits it, and all that fit agree.
  claim every reading: Reading {
    (result.agreed == reading) == is_agreed(result.attempts, reading)
  }

  // Every candidate is reported, with its own reading.
  claim every notation in notations {
    if notation.is_candidate(source, text) {
      result.attempts.has(Attempt { name: notation.name(), fit: notation.read(text.stretches) })
    }
  }

  // Nothing else is reported, so nothing else can keep a passage from being settled.
  claim every attempt in result.attempts {
    any notation in notations {
      notation.is_candidate(source, text)
        and attempt.name == notation.name()
        and attempt.fit == notation.read(text.stretches)
    }
  }

  var attempts = List<Attempt>()
  for notation in notations {
    if notation.is_candidate(source, text) {
      attempts.push(Attempt { name: notation.name(), fit: notation.read(text.stretches) })
    }
  }

  Detection { agreed: agreed_reading(attempts), attempts }
}

spec fn is_agreed(attempts: [Attempt], reading: Reading) -> Bool {
  (any attempt in attempts { attempt.fit is :fits(its) and its == reading })
    and every attempt in attempts {
      if attempt.fit is :fits(its) { its == reading }
    }
}

fn agreed_reading(attempts: [Attempt]) -> Reading? {
  claim every reading: Reading { (result == reading) == is_agreed(attempts, reading) }

  first = try attempts.first_where(attempt => attempt.fit is :fits(_))
  if attempts.any(attempt => attempt.fit is :fits(_) and attempt.fit != first.fit) { return none }
  :fits(reading) = first.fit else panic("it was chosen because it fits")
  reading
}

// A sign that a reading may not be what she meant, though no candidate reads it in another way.
pub type Doubt = dot_before_letter | vedic_l

// The doubt about an undeclared passage, if any candidate that fits it has one.
pub fn doubt(notations: [Notation], source: Source, text: Composed) -> Doubt? {
  claim (result is none) == every notation in notations {
    if notation.is_candidate(source, text) and notation.read(text.stretches) is :fits(_) {
      every stretch in text.stretches { notation.doubt(stretch) is none }
    }
  }

  for notation in notations {
    if not notation.is_candidate(source, text) { continue }
    for stretch in text.stretches {
      found = notation.doubt(stretch) else continue
      if notation.read(text.stretches) is :fits(_) { return found }
      break
    }
  }

  none
}

fn Notation.doubt(self, stretch: Str) -> Doubt? {
  match self {
    :scheme(scheme) if scheme.spells_lone_dot(stretch) => :dot_before_letter
    :script(:iast) if stretch.contains("ḷ") and iast.has_vedic_l(stretch.char_list()) => :vedic_l
    else => none
  }
}

// Whether one of the named tables reads a bar as ḻh where she may have meant a danda. Unlike a
// doubt, this isn't settled by declaring the scheme.
pub fn has_stray_bar(notations: [Notation], names: [Text], text: Composed) -> Bool {
  text.stretches.any(
    stretch => stretch.has('|') and notations.any(notation => {
      notation is :scheme(scheme) and names.has(scheme.name) and scheme.spells_stray_bar(stretch)
    })
  )
}
