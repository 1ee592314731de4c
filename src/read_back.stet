// The check that every new passage has to pass before it's saved, with its label or without.
import ./converters { Converter }
import ./headings { Heading }
import ./outcomes { Problem }
import ./understanding { Meaning, understand }

// The scripts are proved to read back, but a new passage could still run into a rule number, change
// what joins its parts, or spell one of the marks. A bare one in plain letters, such as the IAST
// chandas, could be read by her tables. So it's found and read again, just as a later run would do
// that: under its heading, but with no default scheme and no decisions.
pub fn problem(converter: Converter, body: Str, heading: Heading, meaning: Meaning) -> Problem? {
  marked = converter.marks.join([:passage(body)])
  if not converter.marks.split(marked).has(:passage(body)) { return :reads_back_differently }
  :understood(again, _, _) = understand(converter, body, heading.source(default_scheme: none))
    else return :reads_back_differently
  if again.joints != meaning.joints { return :marks_between_numbers }
  if again == meaning { none } else { :reads_back_differently }
}

// Whether a later run would find this body between its marks.
pub spec fn is_one_passage(converter: Converter, body: Str) -> Bool {
  converter.marks.split(converter.marks.join([:passage(body)])).has(:passage(body))
}
