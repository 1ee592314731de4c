// Words what happened to a file's passages.
import printf
import ./notes { Finding }
import ./passages { Converter, Problem }

// Lists the passages that were left, and in a dry run the conversions too, and then the counts.
pub fn describe(converter: Converter, file: Str, findings: [Finding], is_dry_run: Bool) -> Text {
  var lines = List<Text>()
  for finding in findings {
    heading = "{file}:{finding.line_number}: {finding.typed}"
    match finding.outcome {
      :left(problem) => {
        lines.push("{heading} {summary(problem)}")
        for detail in details(problem) { lines.push("    {detail}") }
      }
      :converted(body, detected) => if is_dry_run {
        marked = converter.marks.join([:passage(body)])
        lines.push("{heading} would become {marked} ({detected.join(", ")})")
      }
      :unchanged => {}
    }
  }

  converted = findings.count(finding => finding.outcome is :converted(_, _))
  unchanged = findings.count(finding => finding.outcome is :unchanged)
  left = findings.count(finding => finding.outcome is :left(_))
  verb = if is_dry_run { "to convert" } else { "converted" }
  lines.push("{file}: {converted} {verb}, {unchanged} unchanged, {left} left for you")
  lines.map(line => "{on_one_line(line)}\n").join("")
}

fn summary(problem: Problem) -> Text {
  match problem {
    :ambiguous(_) => "is ambiguous"
    :nothing_fits([_]) => "doesn't fit its scheme"
    :nothing_fits(_) => "fits no scheme"
    :unknown_scheme(name) => "declares {name}, which has no table"
    :number_touches_letters(number) => "has letters against the number {number}"
    :reads_back_differently => "wouldn't read back the same once converted"
    :unclosed => "isn't closed before the next passage or the end of its paragraph"
  }
}

fn details(problem: Problem) -> List<Text> {
  match problem {
    :ambiguous(readings) => readings.map(reading => "{reading.schemes.join(", ")}: {reading.text}")
    :nothing_fits(attempts) => attempts.filter_map(attempt => {
      :stops_at(c) = attempt.fit else return none
      "{attempt.name} can't read {shown(c)}"
    })
    :unknown_scheme(_) | :number_touches_letters(_) | :reads_back_differently | :unclosed => []
  }
}

// A character that isn't plain may be invisible, so it gets its code too.
fn shown(c: Char) -> Text {
  if c is '!'..='~' { "{c}" } else { "{c} (U+{Int(c).hex(4).upper_ascii()})" }
}

fn on_one_line(text: Str) -> Text {
  printf.replace_control_chars(text.replace("\r\n", " ").replace("\n", " ").replace("\t", " "))
}
