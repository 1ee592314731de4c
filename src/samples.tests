// What several modules' tests share.
import ./converters { Converter }
import ./detection
import ./headings { Heading }
import ./marks { Marks }
import ./schemes
import ./scripts { Script }

const table_bytes: [u8] = embed "../examples/schemes.txt"

pub fn tables() -> Text { table_bytes.utf8_lossy() }

// The text of just these sample tables.
pub fn tables_named(names: [Str]) -> Text {
  file = tables()
  file.split_text("\n\n").filter(it => names.any(name => it.contains("[{name}]"))).join("\n")
}

pub fn converter(target: Script) -> Converter { converter_with(tables(), target) }

// A converter that has the tables in this text, in place of the samples.
pub fn converter_with(file: Str, target: Script) -> Converter {
  notations = detection.notations(schemes.parse(file))
  Converter { notations, marks: Marks { open: "\{\{", close: "}}" }, target }
}

// The heading with these names, which are parted by spaces.
pub fn under(names: Str) -> Heading {
  if names.is_empty() { :absent } else { :names(names.words().map(name => copy name)) }
}

// Every text that's made of this many of these characters.
pub fn all_texts(characters: Str, size: Int) -> List<Text> {
  if size == 0 { return [""] }
  all_texts(characters, size - 1).flat_map(start => characters.chars.map(c => "{start}{c}"))
}
