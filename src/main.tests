// What the tests in runs/ share. They run the real main on a simulated machine.
import server/scenarios { CommandResult, read_file, run_command, write_file }
import ./samples

pub const typed = `1.1.1 {{vfdDirAdEc}} defines vRddhi, as in {{ziva}} and {{hk: zaiva 4.2.24}}.`

// Runs a scene on a machine that has the sample tables in "tables", and `typed` in "notes".
pub fn with_notes(scene: fn()) {
  scenarios.run(main, autostart: false, files: [("notes", typed)], () => {
    write_file("tables", samples.tables())
    scene()
  })
}

pub fn as_lines(lines: [Str]) -> Text { lines.join("\n") + "\n" }

// Runs the command on notes that it mustn't change, with just these of the sample tables.
pub fn expect_report(tables: [Str], options: Str, text: Str, exit_code: u8, report: [Str]) {
  write_file("tables", samples.tables_named(tables))
  write_file("notes", text)
  expect run_command("--tables tables {options} notes")
    == CommandResult { exit_code, stdout: as_lines(report) }
  expect read_file("notes") == text
}

// Expects this report of a dry run, and then that a real run saves each passage as it was shown.
pub fn expect_saved(tables: [Str], options: Str, text: Str, exit_code: u8, report: [Str]) {
  expect_report(tables, "{options} -n", text, exit_code, report)
  var expected = copy text
  for line in report {
    (passage, some(shown)) = line.cut_text(" would become ") else continue
    (_, some(before)) = passage.cut(' ') else panic("a line begins with its place")
    expected = expected.replace_first(before, shown.cut_last_text(" (").0)
  }

  expect run_command("--tables tables {options} notes").exit_code == exit_code
  expect read_file("notes") == expected
}
