// The round of --questions and --decisions.
import server/scenarios { CommandResult, read_file, run_command, write_file }
import ../main { as_lines, expect_report, with_notes }

test "asks about each ambiguous spelling once, and changes no file" with scenarios {
  with_notes(() => {
    a = as_lines([
      `{{from: itrans slp1}} {{dhAtu}} {{from:}}`,
      `{{Ad guNaH}} and {{ca}} and {{guNa}}`,
      `{{hk: guNa}} and {{ guNa }} and {{hk: q}}`,
    ])
    write_file("a.txt", a)
    write_file("b.txt", as_lines([`{{Ad`, `  guNaH}} {{guNa}} {{dhAtu}}`, `{{Ad guNaH 6.1.87}}`]))
    stdout = as_lines([
      `{{?: guNa}} 3 left, first at a.txt:2`,
      "    hk, itrans: गुण",
      "    slp1: गुङ",
      `{{?: dhAtu}} 2 left, first at a.txt:1`,
      "    hk, itrans: धातु",
      "    slp1: द्हातु",
      `{{?: Ad guNaH}} 2 left, first at a.txt:2`,
      "    hk, itrans: आद् गुणः",
      "    slp1: आद् गुङः",
      `{{?: Ad guNaH 6.1.87}} 1 left, first at b.txt:3`,
      "    hk, itrans: आद् गुणः 6.1.87",
      "    slp1: आद् गुङः 6.1.87",
    ])
    expect run_command("--tables tables --to deva --questions a.txt b.txt")
      == CommandResult { exit_code: 1, stdout }
    expect run_command("--tables tables --to deva --questions -n gone a.txt tables b.txt")
      == CommandResult {
        exit_code: 2,
        stdout,
        stderr: "sanskrit: gone: no such file or folder\n"
          + "sanskrit: tables: it's the file of tables, so it was skipped\n",
      }

    expect read_file("a.txt") == a
  })
}

test "a passage that's left for another reason isn't a question" with scenarios {
  with_notes(() => {
    write_file("notes", `{{ca}} {{hk: q}} {{ziva 2.47(a)}} {{pA.sU.}} {{from: wx}} {{ziva}} {{ziva`)
    expect run_command("--tables tables --to deva --questions notes") == CommandResult {}
  })
}

test "a decision settles only what would be listed as ambiguous" with scenarios {
  with_notes(() => {
    write_file("decided.txt", as_lines([
      `{{hk: guNa}} 3 left, first at notes.txt:1`,
      "    hk, itrans: गुण",
      "    slp1: गुङ",
      `{{?: dhAtu}} 1 left`,
      `{{HK: Ad guNaH}}`,
      `{{itrans: guNa}} agrees with the first.`,
      `{{hk: Sap}}`,
      `{{velthuis: aa}}`,
    ]))
    text = as_lines([
      `{{guNa}} {{slp1: guNa}} {{dhAtu}}`,
      `{{Ad`,
      `guNaH}}`,
      `{{from: itrans slp1}} {{guNa}}`,
      `{{from: slp1}} {{Sap}}`,
      `{{from: hk slp1}} {{aa}} {{guNa ca}}`,
    ])
    options = "--to deva --decisions decided.txt -n"
    expect_report(["hk", "itrans", "velthuis", "slp1"], options, text, 1, [
      `notes:1: {{guNa}} would become {{deva: गुण}} (decided)`,
      `notes:1: {{slp1: guNa}} would become {{deva: गुङ}} (slp1)`,
      `notes:1: {{dhAtu}} is ambiguous`,
      "    hk, itrans: धातु",
      "    slp1: द्हातु",
      `notes:2: {{Ad guNaH}} would become {{deva: आद् गुणः}} (decided)`,
      `notes:4: {{guNa}} would become {{deva: गुण}} (decided)`,
      `notes:5: {{Sap}} would become {{deva: शप्}} (slp1)`,
      `notes:6: {{aa}} would become {{deva: अअ}} (hk, slp1)`,
      `notes:6: {{guNa ca}} is ambiguous`,
      "    hk: गुण च",
      "    slp1: गुङ च",
      "notes: 6 to convert, 0 unchanged, 2 left for you",
    ])
  })
}

test "decisions and questions are in her own marks" with scenarios {
  with_notes(() => {
    write_file("decided.txt", "<s>hk: chandas</s>\n<s>hk: guNa</s>\n")
    rest = "<s>from: itrans slp1</s>\n<s>chandas</s>\n"
    write_file(
      "notes.txt",
      "<s>guNa</s> <s>chandas</s>\n<s>from: velthuis slp1</s>\n<s>chandas</s>\n{rest}",
    )
    options = "--tables tables --to iast --open <s> --close </s>"
    expect run_command("{options} --decisions decided.txt notes.txt") == CommandResult {
      exit_code: 1,
      stdout: as_lines([
        "notes.txt:5: <s>chandas</s> is ambiguous",
        "    itrans: candas",
        "    slp1: c·handas",
        "notes.txt: 3 converted, 0 unchanged, 1 left for you",
      ]),
    }

    expect read_file("notes.txt")
      == "<s>iast: guṇa</s> <s>iast: chandas</s>\n"
        + "<s>from: velthuis slp1</s>\n<s>iast: chandas</s>\n{rest}"
    expect run_command("{options} --questions notes.txt") == CommandResult {
      exit_code: 1,
      stdout: as_lines([
        "<s>?: chandas</s> 1 left, first at notes.txt:5",
        "    itrans: candas",
        "    slp1: c·handas",
      ]),
    }
  })
}

test "a settled passage is no longer a question" with scenarios {
  with_notes(() => {
    write_file("decided.txt", as_lines([`{{hk: guNa}}`]))
    write_file("notes", as_lines([`{{guNa}} {{ca}} {{hk: q}} {{ziva 2.47(a)}}`]))
    expect run_command("--tables tables --to deva --decisions decided.txt --questions notes")
      == CommandResult {}
  })
}
