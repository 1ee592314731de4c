// What several modules' tests share.
import ./detection { Notation }
import ./marks { Marks }
import ./passages { Converter }
import ./schemes
import ./scripts { Script }

pub const tables: [u8] = embed "../examples/schemes.txt"

// The text of just these sample tables.
pub fn tables_named(names: [Str]) -> Text {
  file = tables.utf8_lossy()
  file.split_text("\n\n").filter(it => names.any(name => it.contains("[{name}]"))).join("\n")
}

pub fn notations() -> List<Notation> { detection.notations(schemes.parse(tables.utf8_lossy())) }

pub fn converter(target: Script) -> Converter {
  Converter { notations: notations(), marks: Marks { open: "\{\{", close: "}}" }, target }
}
