// The two scripts that a passage can be converted to.
import ./devanagari
import ./iast
import ./sounds { Sound }

// A case's name is also the label of a passage in that script.
pub type Script = iast | deva

pub fn Script.write(self, sounds: [Sound]) -> Text {
  Text.from_chars(match self {
    :iast => iast.write(sounds)
    :deva => devanagari.write(sounds)
  })
}

pub fn Script.read(self, text: Str) -> List<Sound> {
  match self {
    :iast => iast.read(text.char_list())
    :deva => devanagari.read(text.char_list())
  }
}
