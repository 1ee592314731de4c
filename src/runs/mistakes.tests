// Options and files that can't be used.
import server/scenarios { CommandResult, read_file, read_file_bytes, run_command, write_file }
import ../main { as_lines, typed, with_notes }
import ../samples

test "a mistake in the options or the tables stops it before any change" with scenarios {
  (arguments, message) = each(
    ("--tables none", "none: no such file or folder"),
    ("--tables bad", "bad:3: a already spells something else in this table"),
    ("--tables tables --from wx", "--from: tables has no table named wx"),
    ("--tables tables --open # --close #", "--open and --close can't be"),
    ("--tables tables --open=", "--open and --close can't be"),
  )
  with_notes(() => {
    write_file("bad", "[x]\na = a\nā = a\n")
    result = run_command("{arguments} --to deva notes")
    expect result.exit_code == 2 and result.stderr.contains(message)
    expect read_file("notes") == typed
  })
}

test "a mistake in the decisions stops it before any change" with scenarios {
  (file, message) = each(
    ("decided.txt", "decided.txt:3: an earlier decision gives guNa other sounds"),
    ("gone", "gone: no such file or folder"),
    ("latin1", "latin1: it isn't UTF-8 text"),
  )
  with_notes(() => {
    write_file("decided.txt", as_lines([`{{hk: guNa}}`, `{{hk: dhAtu}}`, `{{slp1:  guNa }}`]))
    write_file("latin1", concat([`{{hk: guNa}} caf`, [u8(0xe9)]]))
    write_file("notes", `{{guNa}} {{ca}}`)
    expect run_command("--tables tables --to deva --decisions {file} notes")
      == CommandResult { exit_code: 2, stderr: "sanskrit: {message}\n" }
    expect read_file("notes") == `{{guNa}} {{ca}}`
  })
}

test "a second file of tables doesn't replace the first" with scenarios {
  with_notes(() => {
    write_file("hk.txt", samples.tables_named(["hk"]))
    write_file("slp1.txt", samples.tables_named(["slp1"]))
    write_file("notes", `{{guNa}} and {{dhAtu}}`)
    expect run_command("--tables hk.txt --tables slp1.txt --to deva notes")
      == CommandResult { exit_code: 2, stderr: "sanskrit: --tables was given twice (see --help)\n" }

    expect read_file("notes") == `{{guNa}} and {{dhAtu}}`
  })
}

test "any option with a value stops it if it's repeated, even with the same value" with scenarios {
  options = [
    ("--tables", "tables"),
    ("--to", "deva"),
    ("--from", "hk"),
    ("--decisions", "decided"),
    ("--open", "<"),
    ("--close", ">"),
  ]
  once = options.map(((name, value)) => "{name} {value}").join(" ")
  (repeated, again) = options[each(0..options.size)]
  with_notes(() => {
    write_file("decided", "")
    write_file("notes", "<guNa>")
    expect run_command("{once} notes {repeated}{each(" ", "=")}{again}") == CommandResult {
      exit_code: 2,
      stderr: "sanskrit: {repeated} was given twice (see --help)\n",
    }

    expect read_file("notes") == "<guNa>"
    expect run_command("{once} notes").exit_code == 0
  })
}

test "a repeated switch is harmless" with scenarios {
  (switch, again) = each(
    ("-n", "-n"),
    ("-n", "--dry-run"),
    ("--no-labels", "--no-labels"),
    ("--questions", "--questions"),
  )
  with_notes(() => {
    once = run_command("--tables tables --to deva {switch} notes")
    saved = read_file("notes")
    write_file("notes", typed)
    expect run_command("--tables tables --to deva {switch} {again} notes") == once
    expect once.exit_code == 1 and read_file("notes") == saved
  })
}

test "a file that can't be read is left alone, and the others are converted" with scenarios {
  with_notes(() => {
    latin1 = concat([`{{rAma}} caf`, [u8(0xe9)]])
    write_file("latin1", latin1)
    write_file("good", `{{rAma}}`)
    expect run_command("--tables tables --to iast missing latin1 good") == CommandResult {
      exit_code: 2,
      stdout: "good: 1 converted, 0 unchanged, 0 left for you\n",
      stderr: "sanskrit: missing: no such file or folder\nsanskrit: latin1: it isn't UTF-8 text\n",
    }

    expect read_file("missing") is none
    expect read_file_bytes("latin1") == latin1
    expect read_file("good") == `{{iast: rāma}}`
  })
}

test "the tables are never taken for notes" with scenarios {
  with_notes(() => {
    expect run_command("--tables tables --to deva --open [ --close ] ./tables") == CommandResult {
      exit_code: 2,
      stderr: "sanskrit: ./tables: it's the file of tables, so it was skipped\n",
    }

    expect read_file("tables") == samples.tables()
  })
}

test "the decisions are never taken for notes" with scenarios {
  with_notes(() => {
    write_file("decided", `{{hk: ziva}}`)
    options = "--tables tables --to deva --decisions decided"
    stderr = "sanskrit: ./decided: it's the file of decisions, so it was skipped\n"
    expect run_command("{options} --questions ./decided") == CommandResult { exit_code: 2, stderr }
    expect run_command("{options} ./decided notes") == CommandResult {
      exit_code: 2,
      stdout: "notes: 3 converted, 0 unchanged, 0 left for you\n",
      stderr,
    }

    expect read_file("decided") == `{{hk: ziva}}`
  })
}

test "runs that stop leave the notes for the next, which skips what it can't use" with scenarios {
  with_notes(() => {
    tables = samples.tables_named(["hk", "slp1"])
    text = as_lines([`See {{hk: rAma 1.1.1}} and {{ca}}.`])
    write_file("tables", tables)
    write_file("bad", "[mine]\na = a\nś = S\nṣ = S\n")
    write_file("notes", text)
    for (options, message) in [
      ("--tables bad", "bad:4"),
      ("--tables tables --open # --close #", "--close"),
    ] {
      stopped = run_command("{options} --to deva notes")
      expect stopped.exit_code == 2 and stopped.stdout == "" and stopped.stderr.contains(message)
      expect read_file("notes") == text
    }

    expect run_command("--tables tables --to deva gone tables notes") == CommandResult {
      exit_code: 2,
      stdout: "notes: 2 converted, 0 unchanged, 0 left for you\n",
      stderr: "sanskrit: gone: no such file or folder\n"
        + "sanskrit: tables: it's the file of tables, so it was skipped\n",
    }

    expect read_file("tables") == tables
    expect run_command("--tables tables --to iast -n notes") == CommandResult {
      stdout: as_lines([
        `notes:1: {{deva: राम 1.1.1}} would become {{iast: rāma 1.1.1}} (deva)`,
        `notes:1: {{deva: च}} would become {{iast: ca}} (deva)`,
        "notes: 2 to convert, 0 unchanged, 0 left for you",
      ]),
    }
  })
}
