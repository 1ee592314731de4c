// The two scripts that a passage can be converted to.
import ./devanagari
import ./iast
import ./sounds { Sound }

// A case's name is also the label of a passage in that script.
pub type Script = iast | deva

pub fn Script.write(self, sounds: [Sound]) -> Text {
  claim @read(result) == sounds
  claim every c in result.char_list() { @has(c) }

  Text.from_chars(match self {
    :iast => iast.write(sounds)
    :deva => devanagari.write(sounds)
  })
}

pub fn Script.read(self, text: Str) -> List<Sound> {
  match self {
    :iast => iast.read(text.char_list())
    :deva => devanagari.read(text.char_list())
  }
}

pub spec fn Script.has(self, c: Char) -> Bool {
  match self {
    :iast => iast.is_roman(c)
    :deva => devanagari.is_devanagari(c)
  }
}
