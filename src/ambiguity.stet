// Lists the readings of an ambiguous passage, each with the schemes that give it.
import ./converters { Converter }
import ./detection { Attempt, compose }
import ./numerals { separate, texts_of }
import ./outcomes { Alternative }

// The readings of an ambiguous passage's spelling by these schemes, as a report would list them.
pub fn readings(converter: Converter, spelling: Str, names: [Text]) -> List<Alternative> {
  found = separate(spelling) catch _ {
    panic("whether a number has letters against it doesn't depend on the kind of spaces")
  }

  detected = detection.detect(converter.notations, :one_of(names), compose(found.stretches))
  alternatives(converter, detected.attempts, texts_of(found.numerals))
}

pub fn alternatives(
  converter: Converter,
  attempts: [Attempt],
  numerals: [Text],
) -> List<Alternative> {
  claim lists(converter, result, attempts, numerals)

  var schemes_by_text = Map<Text, List<Text>>()
  for at, attempt in attempts {
    invariant every done in attempts[..at] {
      if done.fit is :fits(sounds) {
        any text, names in schemes_by_text {
          names.has(done.name) and text == converter.spelled(sounds, numerals)
        }
      }
    }

    invariant every text, names in schemes_by_text {
      every name in names { gives(converter, attempts, numerals, name, text) }
    }

    if attempt.fit is :fits(sounds) {
      schemes_by_text.get_or_insert(converter.write(sounds, numerals), []).push(attempt.name)
    }
  }

  schemes_by_text.map((text, names) => Alternative { text, schemes: names })
}

// Whether each scheme that fits is listed under its own reading, and nothing else is listed.
pub spec fn lists(
  converter: Converter,
  listed: [Alternative],
  attempts: [Attempt],
  numerals: [Text],
) -> Bool {
  (every attempt in attempts {
    if attempt.fit is :fits(sounds) {
      any it in listed {
        it.schemes.has(attempt.name) and it.text == converter.spelled(sounds, numerals)
      }
    }
  })
    and every it in listed {
      every name in it.schemes { gives(converter, attempts, numerals, name, it.text) }
    }
}

spec fn gives(
  converter: Converter,
  attempts: [Attempt],
  numerals: [Text],
  name: Str,
  text: Str,
) -> Bool {
  any attempt in attempts {
    attempt.name == name
      and attempt.fit is :fits(sounds)
      and text == converter.spelled(sounds, numerals)
  }
}
