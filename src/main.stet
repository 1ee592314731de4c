// The command: reads the tables, converts each file of notes in place, and prints a report.
import cli
import io
import system
import ./converters { Converter }
import ./decisions
import ./detection
import ./marks { Marks }
import ./notes { Finding }
import ./questions { Questions }
import ./report
import ./schemes
import ./scripts { Script }

// Converts the marked Sanskrit passages in your notes, in place, and lists those that it can't.
data Options {
  files: Files,
  tables: cli.File,      // the file of your schemes' tables
  to: Script,            // accented Roman letters or Devanagari
  from: Text?,           // declare this scheme for every passage with no label and no heading
  decisions: cli.File?,  // your answers to the questions
  open: Text = "\{\{",   // the mark that begins a passage
  close: Text = "}}",    // the mark that ends a passage
  no_labels: Bool,       // leave the deva: or iast: off converted passages
  dry_run: Bool,         // show what would be converted, and change nothing
  questions: Bool,       // list each ambiguous spelling once, and change nothing
}
  where not open.contains(close) and not close.contains(open),
    "--open and --close can't be empty or the same, and one can't be part of the other"

type Files = List<cli.File> where it.size > 0

Options is cli.Cli {
  files as "NOTES",
  tables as "--tables FILE",
  to as "--to",
  from as "--from SCHEME",
  decisions as "--decisions FILE",
  open as "--open MARK",
  close as "--close MARK",
  no_labels as "--no-labels",
  dry_run as "-n --dry-run",
  questions as "--questions"
}

// A dry run writes no file, and nor does a run for questions.
claim before io.update(_, _, _, _) {
  any cli.read<Options>(_, _, _, _, _) returned options {
    not options.dry_run and not options.questions
  }
}

claim never uses files except [files.read, io.update]

// Only `convert_file` saves, and only as the options say.
claim never uses io.update except [convert_file]

claim before convert_file(converter, _, _) {
  any cli.read<Options>(_, _, _, _, _) returned options { follows(converter, options) }
}

spec fn follows(converter: Converter, options: Options) -> Bool {
  converter.target == options.to
    and converter.marks.open == options.open
    and converter.marks.close == options.close
    and converter.default_scheme == options.from.map(name => name.lower_ascii())
    and converter.saves_labels == not options.no_labels
    and (options.decisions is not none or converter.decisions.is_empty())
}

const all_converted: u8 = 0
const some_left: u8 = 1
const trouble: u8 = 2

// A reason to stop, or to skip a file, in words for the user.
data Trouble { message: Text }

fn main() -> u8 {
  // Only a command line that can't be used stops it before the tables.
  claim cli.read<Options> failed _ or load_converter called

  // Trouble with one file doesn't keep the others from their turn.
  claim every load_converter(options) returned _ {
    if options.questions { ask.calls.size == 1 } else { process.calls.size == options.files.size }
  }

  claim before process(_, file, options) { options.files.get(process.calls.size) == file }

  options = cli.read<Options>("sanskrit", reject_repeats: true) catch e { return cli.report(e) }
  converter = load_converter(options) catch e { return complain(e.message) }
  if options.questions { return ask(converter, options) }
  var exit_code = all_converted
  for at, file in options.files {
    invariant process.calls.size == at

    exit_code = max(exit_code, process(converter, file, options))
  }

  exit_code
}

fn load_converter(options: Options) -> Converter {
  claim if succeeds { follows(result, options) }

  // Every table is used, so none is left out of deciding whether a passage is ambiguous.
  claim if succeeds {
    any schemes.parse(_) returned tables {
      every scheme in tables { result.notations.has(:scheme(scheme)) }
    }
  }

  text = io.read_text(options.tables.path()) catch e { fail Trouble { message: e.unquoted() } }
  tables = schemes.parse(text) catch e {
    fail Trouble { message: "{options.tables.text()}:{e.line_number}: {e.message}" }
  }

  var converter = Converter {
    notations: detection.notations(tables),
    marks: Marks { open: options.open, close: options.close },
    target: options.to,
    default_scheme: options.from.map(name => name.lower_ascii()),
    saves_labels: not options.no_labels,
  }

  if converter.default_scheme is some(name) and not converter.knows(name) {
    fail Trouble { message: "--from: {options.tables.text()} has no table named {name}" }
  }

  if options.decisions is some(file) { converter.decisions = load_decisions(converter, file) }

  converter
}

fn load_decisions(converter: Converter, file: cli.File) -> Map<Text, Text> {
  text = io.read_text(file.path()) catch e { fail Trouble { message: e.unquoted() } }
  decisions.parse(converter, text) catch e {
    fail Trouble { message: "{file.text()}:{e.line_number}: {e.message}" }
  }
}

// Converts and reports on one file, and returns its exit code.
fn process(converter: Converter, file: cli.File, options: Options) -> u8 {
  require not options.questions

  // Unless it says that there was trouble, the file was converted and its whole report printed.
  claim if result != trouble {
    last convert_file(_, path, is_dry_run) returned findings
      and path == file.path()
      and is_dry_run == options.dry_run
      and io.printed() == report.describe(converter, file.text(), findings, is_dry_run).bytes
      and (result == some_left) == findings.any(finding => finding.outcome is :left(_))
  }

  // The only trouble is the file of tables or of decisions, or a failure to read or write.
  claim if result == trouble {
    io.is_same_file returned true
      or io.is_same_file failed _
      or convert_file failed _
      or io.write_stdout failed _
  }

  findings = take_turn(converter, file, options) catch e { return complain(e.message) }

  io.write_stdout(report.describe(converter, file.text(), findings, options.dry_run)) catch e {
    return complain("the report on {file.text()} was lost: {e.unquoted()}")
  }

  if findings.any(finding => finding.outcome is :left(_)) { some_left } else { all_converted }
}

// Prints the questions of all the files together, and returns the exit code.
fn ask(converter: Converter, options: Options) -> u8 {
  // Trouble with one file doesn't keep the others from their turn.
  claim take_turn.calls.size == options.files.size
  claim before take_turn(_, file, _) { options.files.get(take_turn.calls.size) == file }

  // Unless it says that there was trouble, no file was skipped, and every question was printed.
  claim if result != trouble {
    not (take_turn failed _)
      and last Questions.ranked(_) returned ranked
      and io.printed() == report.ask(converter, ranked).bytes
      and (result == all_converted) == ranked.is_empty()
  }

  var questions = Questions(), exit_code = all_converted
  for at, file in options.files {
    invariant take_turn.calls.size == at
    invariant exit_code == if take_turn failed _ { trouble } else { all_converted }

    findings = take_turn(converter, file, options) catch e {
      exit_code = complain(e.message)
      continue
    }

    questions.add(converter.marks, file.text(), findings)
  }

  ranked = questions.ranked()
  io.write_stdout(report.ask(converter, ranked)) catch e {
    return complain("the questions were lost: {e.unquoted()}")
  }

  max(exit_code, if ranked.is_empty() { all_converted } else { some_left })
}

// Converts a file that's named as notes, or says why it has to be skipped.
fn take_turn(converter: Converter, file: cli.File, options: Options) -> List<Finding> {
  // The file of decisions is never taken for notes, under any name.
  claim before convert_file(_, path, _) {
    if options.decisions is some(decided) { io.is_same_file(path, decided.path()) returned false }
  }

  {
    if io.is_same_file(file.path(), options.tables.path()) {
      fail Trouble { message: "{file.text()}: it's the file of tables, so it was skipped" }
    }

    if options.decisions is some(decided) and io.is_same_file(file.path(), decided.path()) {
      fail Trouble { message: "{file.text()}: it's the file of decisions, so it was skipped" }
    }

    convert_file(converter, file.path(), options.dry_run or options.questions)
  } catch io.Error(e) {
    fail Trouble { message: e.unquoted() }
  }
}

fn convert_file(converter: Converter, path: Path, is_dry_run: Bool) -> List<Finding> {
  claim if succeeds and not is_dry_run { io.update(path: path) returned _ }
  claim io.update.calls.size <= 1
  claim if succeeds {
    last notes.convert(_, _) returned conversion and result == conversion.findings
  }

  if is_dry_run { return notes.convert(converter, io.read_text(path)).findings }

  var findings = List<Finding>()
  io.update(path, contents => {
    // What's saved is the converted text of what the file held.
    claim if succeeds {
      contents is some(held)
        and held.utf8() is some(text)
        and result == notes.convert(converter, text).text.bytes
    }

    bytes = contents else fail io.error(path, :missing)

    // Writing UTF-8 into a file in an older encoding would garble its commentary in any editor.
    conversion = notes.convert(converter, bytes.utf8() else fail io.error(path, :not_utf8))
    findings = take conversion.findings
    conversion.text.into_bytes()
  })

  findings
}

fn complain(message: Str) -> u8 {
  io.report(trouble, "sanskrit: {system.unquoted_line(message)}")
}
