// Words what happened to a file's passages, or the questions that they leave.
import printf
import ./ambiguity
import ./converters { Converter }
import ./notes { Finding }
import ./outcomes { Problem }
import ./questions { Question }

// Lists the passages that were left, and in a dry run the conversions too, and then the counts.
pub fn describe(converter: Converter, file: Str, findings: [Finding], is_dry_run: Bool) -> Text {
  claim every finding in findings {
    result.contains(printed(entry(converter, file, finding, is_dry_run)))
  }

  var report = ""
  for finding in findings {
    report.add(printed(entry(converter, file, finding, is_dry_run)))
  }

  converted = findings.count(finding => finding.outcome is :converted(_, _))
  unchanged = findings.count(finding => finding.outcome is :unchanged)
  left = findings.count(finding => finding.outcome is :left(_))
  verb = if is_dry_run { "to convert" } else { "converted" }
  report.add(printed(["{file}: {converted} {verb}, {unchanged} unchanged, {left} left for you"]))
  report
}

// The lines about one passage.
fn entry(converter: Converter, file: Str, finding: Finding, is_dry_run: Bool) -> List<Text> {
  claim if finding.outcome is :left(_) {
    result.size > 0 and result[0].starts_with("{file}:{finding.line_number}: {finding.typed} ")
  }

  claim if finding.outcome is :left(:ambiguous(readings)) {
    result.size == 1 + readings.size and every at, reading in readings {
      result[1 + at] == "    {reading.schemes.join(", ")}: {reading.text}"
    }
  }

  passage = "{file}:{finding.line_number}: {finding.typed}"
  match finding.outcome {
    :left(problem) => ["{passage} {summary(problem)}"] + details(problem).map(it => "    {it}")
    :converted(body, detected) if is_dry_run => {
      marked = converter.marks.join([:passage(body)])
      ["{passage} would become {marked} ({detected.join(", ")})"]
    }
    :converted(_, _) | :unchanged => []
  }
}

// Lists the questions in her own marks, so that she can save the list and answer them in it.
pub fn ask(converter: Converter, questions: [Question]) -> Text {
  var list = ""
  for question in questions { list.add(printed(question_lines(converter, question))) }
  list
}

fn question_lines(converter: Converter, question: Question) -> List<Text> {
  // Without a gap, the ] of "guNa [ca]" would be read back as the start of the closing mark ]].
  close = converter.marks.close
  runs_into_mark = (question.spelling + close).cut_text(close).0 != question.spelling
  gap = if runs_into_mark { " " } else { "" }
  marked = converter.marks.join([:passage("?: {question.spelling}{gap}")])
  readings = ambiguity.readings(converter, question.spelling, question.schemes)
  ["{marked} {question.count} left, first at {question.file}:{question.line_number}"]
    + details(:ambiguous(readings)).map(it => "    {it}")
}

fn printed(lines: [Text]) -> Text {
  claim result == lines.flat_map(line => on_one_line(line).bytes + "\n")

  var text = ""
  for line in lines { text.add("{on_one_line(line)}\n") }
  text
}

fn summary(problem: Problem) -> Text {
  match problem {
    :ambiguous(_) => "is ambiguous"
    :doubtful(:dot_before_letter) => "has a dot straight before a letter, which may be a full stop"
    :doubtful(:vedic_l) => "has a ḷ that may be the consonant ḻ"
    :stray_bar => "has a bar that may be a danda"
    :nothing_fits([_]) => "doesn't fit its scheme"
    :nothing_fits(_) => "fits no scheme"
    :unknown_scheme(name) => "declares {name}, which has no table"
    :misplaced_label(name) => "needs \"{name}:\" straight after its opening mark"
    :under_unusable_heading => "is under a heading that can't be used"
    :letters_against_number(number) => "has letters against the number {number}"
    :marks_between_numbers => "has marks between numbers that may be part of a rule number"
    :reads_back_differently => "wouldn't read back the same once converted"
    :unclosed => "isn't closed before the next passage or the end of its paragraph"
  }
}

fn details(problem: Problem) -> List<Text> {
  match problem {
    :ambiguous(readings) => readings.map(reading => "{reading.schemes.join(", ")}: {reading.text}")
    :nothing_fits(attempts) => attempts.filter_map(attempt => {
      :stops_at(c) = attempt.fit else return none
      "{attempt.name} can't read {shown(c)}"
    })
    else => []
  }
}

// A character that isn't plain may be invisible, so it gets its code too.
fn shown(c: Char) -> Text {
  if c is '!'..='~' { "{c}" } else { "{c} (U+{Int(c).hex(4).upper_ascii()})" }
}

fn on_one_line(text: Str) -> Text {
  unbroken = text.replace("\r\n", " ").replace("\r", " ").replace("\n", " ")
  printf.replace_control_chars(unbroken.replace("\t", " "))
}
