// The settings of one run: her tables, marks and decisions, and the script that she wants.
import ./detection { Notation, Reading }
import ./marks { Marks }
import ./rule_numbers { Separated, woven }
import ./scripts { Script }

pub data Converter {
  notations: List<Notation>,
  marks: Marks,
  target: Script,
  default_scheme: Text? = none,        // declared for every passage with no label and no heading
  decisions: Map<Text, Text> = Map(),  // the scheme that she chose for each spelling
  saves_labels: Bool = true,           // false if she wants converted passages without them
}

pub fn Converter.knows(self, name: Str) -> Bool {
  claim result == any notation in @notations { notation.name() == name }

  @notations.any(notation => notation.name() == name)
}

pub fn Converter.write(self, reading: Reading, numbers: [Text]) -> Text {
  claim result == @spelled(reading, numbers)

  stretches = reading.map(sounds => @target.write(sounds))
  Separated { stretches, numbers: copy numbers }.joined()
}

// These sounds in the target script, with the numbers between them as they were typed.
pub spec fn Converter.spelled(self, sounds: Reading, numbers: [Text]) -> [u8] {
  woven(sounds.map(stretch => @target.write(stretch)), numbers)
}
