// The settings of one run: her tables, marks and decisions, and the script that she wants.
import ./detection { Notation, Reading }
import ./marks { Marks }
import ./numerals { weave, woven }
import ./scripts { Script }

pub data Converter {
  notations: List<Notation>,
  marks: Marks,
  target: Script,
  default_scheme: Text? = none,        // declared for every passage with no label and no heading
  decisions: Map<Text, Text> = Map(),  // the scheme that she chose for each spelling
  saves_labels: Bool = true,           // false if she wants converted passages without them
}

pub fn Converter.knows(self, name: Str) -> Bool {
  claim result == any notation in @notations { notation.name() == name }

  @notations.any(notation => notation.name() == name)
}

pub fn Converter.write(self, reading: Reading, numerals: [Text]) -> Text {
  claim result == @spelled(reading, numerals)

  weave(reading.map(sounds => @target.write(sounds)), numerals)
}

// These sounds in the target script, with the numerals between them as they were typed.
pub spec fn Converter.spelled(self, sounds: Reading, numerals: [Text]) -> [u8] {
  woven(sounds.map(stretch => @target.write(stretch)), numerals)
}
