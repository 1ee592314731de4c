// Gathers the ambiguous passages of several files by their spelling, so that each is asked once.
import ./decisions
import ./marks { Marks }
import ./notes { Finding }

pub data Question {
  spelling: Text,
  file: Text,  // where it first appears
  line_number: Int,
  count: Int = 0,
  schemes: List<Text> = [],  // each that was listed for it anywhere
}

pub type Questions { by_spelling: Map<Text, Question> = Map() }

pub fn Questions.new() -> Questions { Questions {} }

pub fn Questions.add(edit self, marks: Marks, file: Str, findings: [Finding]) {
  // Each ambiguous passage is counted once, and nothing else is.
  claim @total() == (old self).total() + findings.count(it => it.outcome is :left(:ambiguous(_)))

  for finding in findings {
    :left(:ambiguous(readings)) = finding.outcome else continue
    spelling = decisions.spelling_of(finding.typed.trim_prefix(marks.open).trim_suffix(marks.close))
    edit question = @by_spelling.get_or_insert(spelling, Question {
      spelling,
      file,
      line_number: finding.line_number,
    })

    question.count += 1
    for reading in readings {
      for name in reading.schemes { question.schemes.push_unique(name) }
    }
  }
}

spec fn Questions.total(self) -> Int { @by_spelling.values().sum(question => question.count) }

// The most frequent comes first. The map and the sort keep ties in order of first appearance.
pub fn Questions.ranked(self) -> List<Question> {
  claim is_permutation(result, @by_spelling.values())
  claim every at in 1..result.size { result[at - 1].count >= result[at].count }

  @by_spelling.values().sorted_by(question => -question.count)
}
