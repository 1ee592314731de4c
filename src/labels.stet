// Takes the label off a converted passage, if she asks for that and its sounds don't depend on it.
import ./decisions
import ./passages { Converter, Heading, Outcome }

// Converts a passage to what's saved. It's first converted with a label in any case, so that
// whatever would be listed still is.
pub fn convert(converter: Converter, body: Str, heading: Heading) -> Outcome {
  outcome = decisions.convert(converter, body, heading)
  if converter.saves_labels { return outcome }
  :converted(labeled, detected) = outcome else return outcome
  text = passages.split_label(labeled).1
  if text == body { return :unchanged }
  if not reads_back(converter, labeled, text, heading) { return :left(:reads_back_differently) }
  :converted(text, detected)
}

// Whether a later run would find the bare text, and read it as it would with the label. It's read
// under its heading, and by her tables if it's in plain letters, as the IAST chandas is.
fn reads_back(converter: Converter, labeled: Str, text: Str, heading: Heading) -> Bool {
  converter.marks.split(converter.marks.join([:passage(text)])).has(:passage(text))
    and converter.understand(labeled, :absent) is :understood(meaning, _)
    and converter.understand(text, heading, uses_default: false) is :understood(again, _)
    and again == meaning
}
