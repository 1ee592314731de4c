// What can become of a passage, and every reason for leaving one as it is.
import ./detection { Attempt, Doubt }

pub type Outcome =
  | converted(body: Text, detected: List<Text>)
  | unchanged  // It's as she wants it already, or it has no letters.
  | left(Problem)

pub type Problem =
  | ambiguous(List<Alternative>)
  | doubtful(Doubt)
  | stray_bar
  | nothing_fits(List<Attempt>)
  | unknown_scheme(Text)
  | misplaced_label(Text)
  | under_unusable_heading
  | letters_against_number(Text)
  | marks_between_numbers
  | reads_back_differently
  | unclosed

// One reading of an ambiguous passage, in the target script, and the schemes that give it.
pub data Alternative { text: Text, schemes: List<Text> }
