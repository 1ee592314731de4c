// What several modules' tests share.
import ./detection { Notation }
import ./schemes

pub const tables: [u8] = embed "../examples/schemes.txt"

pub fn notations() -> List<Notation> { detection.notations(schemes.parse(tables.utf8_lossy())) }
