// These tests run the real main on a simulated machine.
import server/scenarios {
  CommandResult, check_all_or_nothing, check_concurrent, read_file, read_file_bytes, run_command,
  write_file,
}
import ./samples

const typed = `1.1.1 {{vfdDirAdEc}} defines vRddhi, as in {{ziva}} and {{hk: zaiva 4.2.24}}.`

fn with_notes(scene: fn()) {
  scenarios.run(main, autostart: false, files: [("notes", typed)], () => {
    write_file("tables", samples.tables)
    scene()
  })
}

test "converts in place, and lists what's ambiguous" with scenarios {
  with_notes(() => {
    expect run_command("--tables tables --to deva notes") == CommandResult {
      exit_code: 1,
      stdout: "notes:1: \{\{ziva}} is ambiguous\n    hk: शिव\n    slp1: षिव\n"
        + "notes: 2 converted, 0 unchanged, 1 left for you\n",
    }

    expect read_file("notes")
      == `1.1.1 {{deva: वृद्धिरादैच्}} defines vRddhi, as in {{ziva}} and {{deva: शैव 4.2.24}}.`

    expect run_command("--tables tables --to iast --from HK notes")
      == CommandResult { stdout: "notes: 3 converted, 0 unchanged, 0 left for you\n" }
    expect read_file("notes")
      == `1.1.1 {{iast: vṛddhirādaic}} defines vRddhi, as in {{iast: śiva}} and {{iast: śaiva 4.2.24}}.`
  })
}

test "a dry run changes nothing" with scenarios {
  with_notes(() => {
    result = run_command("--tables tables --to iast -n notes")
    expect result.exit_code == 1
    expect result.stdout.starts_with(
      `notes:1: {{vfdDirAdEc}} would become {{iast: vṛddhirādaic}} (slp1)`
    )
    expect read_file("notes") == typed
  })
}

// Runs the command on notes that it mustn't change, with just these of the sample tables.
fn expect_report(tables: [Str], options: Str, text: Str, exit_code: u8, report: [Str]) {
  write_file("tables", samples.tables_named(tables))
  write_file("notes", text)
  expect run_command("--tables tables {options} notes")
    == CommandResult { exit_code, stdout: report.join("\n") + "\n" }
  expect read_file("notes") == text
}

test "a missing space after a full stop doesn't pick the scheme" with scenarios {
  with_notes(() => {
    text = "\{\{iti bhAvaH.atha zabdaH}}\n\{\{pA.sU.}}\n"
      + "\{\{slp1: rAmaH.sItA}}\n\{\{Bavati. tfptiH}}\n"
    expect_report(["hk", "slp1"], "--to deva -n", text, 1, [
      `notes:1: {{iti bhAvaH.atha zabdaH}} has a dot straight before a letter, which may be a full stop`,
      `notes:2: {{pA.sU.}} has a dot straight before a letter, which may be a full stop`,
      `notes:3: {{slp1: rAmaH.sItA}} would become {{deva: रामः।सीता}} (slp1)`,
      `notes:4: {{Bavati. tfptiH}} would become {{deva: भवति। तृप्तिः}} (slp1)`,
      "notes: 2 to convert, 0 unchanged, 2 left for you",
    ])

    dotted = "\{\{k.r.s.na}}\n\{\{\"si.s.ta}}\n\{\{ziva.rAma}}\n"
    expect_report(["hk", "velthuis", "slp1"], "--to iast -n", dotted, 1, [
      `notes:1: {{k.r.s.na}} is ambiguous`,
      "    velthuis: kṛṣṇa",
      "    slp1: k|r|s|na",
      `notes:2: {{"si.s.ta}} would become {{iast: śiṣṭa}} (velthuis)`,
      `notes:3: {{ziva.rAma}} has a dot straight before a letter, which may be a full stop`,
      "notes: 1 to convert, 0 unchanged, 2 left for you",
    ])
  })
}

test "a citation isn't converted as Sanskrit" with scenarios {
  with_notes(() => {
    cited = "\{\{iko yaNaci (P. 6.1.77)}}\n\{\{slp1: agnim ILe RV 1.1.1}}\n"
      + "\{\{hk: jayam Mbh. 1.1}}\n\{\{hk: te 2.47(a)}}\n\{\{hk: te 2.47 cd}}\n"
      + "\{\{hk: te 2.47 [b] ca}}\n"
    expect_report(["hk", "slp1"], "--to deva", cited, 1, [
      `notes:1: {{iko yaNaci (P. 6.1.77)}} has letters against the number 6.1.77`,
      `notes:2: {{slp1: agnim ILe RV 1.1.1}} has letters against the number 1.1.1`,
      `notes:3: {{hk: jayam Mbh. 1.1}} has letters against the number 1.1`,
      `notes:4: {{hk: te 2.47(a)}} has letters against the number 2.47`,
      `notes:5: {{hk: te 2.47 cd}} has letters against the number 2.47`,
      `notes:6: {{hk: te 2.47 [b] ca}} has letters against the number 2.47`,
      "notes: 0 converted, 0 unchanged, 6 left for you",
    ])

    sanskrit = "\{\{slp1: kartari Sap 3.1.68}}\n\{\{hk: pA. 1.1.1}}\n\{\{hk: 8.4.68 a a}}\n"
      + "\{\{hk: AdezaH. 1.1.56 ca}}\n"
    expect_report(["hk", "slp1"], "--to deva -n", sanskrit, 0, [
      `notes:1: {{slp1: kartari Sap 3.1.68}} would become {{deva: कर्तरि शप् 3.1.68}} (slp1)`,
      `notes:2: {{hk: pA. 1.1.1}} would become {{deva: पा. 1.1.1}} (hk)`,
      `notes:3: {{hk: 8.4.68 a a}} would become {{deva: 8.4.68 अ अ}} (hk)`,
      `notes:4: {{hk: AdezaH. 1.1.56 ca}} would become {{deva: आदेशः. 1.1.56 च}} (hk)`,
      "notes: 4 to convert, 0 unchanged, 0 left for you",
    ])
  })
}

test "a CR by itself ends a line" with scenarios {
  with_notes(() => {
    text = "first\r\{\{hk: rAma\r\rthe name}} is\r\n\{\{ziva\rrAma}}\r\{\{hk: iti\r\nca}}\r"
    expect_report(["hk", "slp1"], "--to deva -n", text, 1, [
      `notes:2: {{ isn't closed before the next passage or the end of its paragraph`,
      `notes:5: {{ziva rAma}} is ambiguous`,
      "    hk: शिव राम",
      "    slp1: षिव राम",
      `notes:7: {{hk: iti ca}} would become {{deva: इति च}} (hk)`,
      "notes: 1 to convert, 0 unchanged, 2 left for you",
    ])

    expect run_command("--tables tables --to deva notes").exit_code == 1
    expect read_file("notes") == text.replace("hk: iti\r\nca", "deva: इति\r\nच")
  })
}

test "a Vedic ḷ doesn't become a vowel" with scenarios {
  with_notes(() => {
    text = "\{\{agnim īḷe}}\n\{\{mīḷhuṣe}}\n\{\{agnim īḻe}}\n\{\{iast: īḷe}}\n"
      + "\{\{kḷpta gamḷ ṛḷk}}\n"
    expect_report(["hk"], "--to deva -n", text, 1, [
      `notes:1: {{agnim īḷe}} has a ḷ that may be the consonant ḻ`,
      `notes:2: {{mīḷhuṣe}} has a ḷ that may be the consonant ḻ`,
      `notes:3: {{agnim īḻe}} would become {{deva: अग्निम् ईळे}} (iast)`,
      `notes:4: {{iast: īḷe}} would become {{deva: ईऌए}} (iast)`,
      `notes:5: {{kḷpta gamḷ ṛḷk}} would become {{deva: कॢप्त गमॢ ऋऌक्}} (iast)`,
      "notes: 3 to convert, 0 unchanged, 2 left for you",
    ])

    expect_report(["hk"], "--to iast", "\{\{mṛḷa}}\n", 1, [
      `notes:1: {{mṛḷa}} has a ḷ that may be the consonant ḻ`,
      "notes: 0 converted, 0 unchanged, 1 left for you",
    ])
  })
}

fn as_lines(lines: [Str]) -> Text { lines.join("\n") + "\n" }

test "a heading narrows the schemes that are tried" with scenarios {
  with_notes(() => {
    text = as_lines([
      `{{guNa}} comes before any heading.`,
      `{{from: hk}}`,
      `{{guNa}} and {{slp1: guRa}} and {{dhātu}}, but {{aadaic.h}}`,
      `{{FROM: slp1, itrans}}`,
      `{{vfdDi}} and {{dhAtu}} and {{pA.sU.}}`,
      `{{from:}}`,
      `{{guNa}} again.`,
    ])
    expect_report(["hk", "itrans", "velthuis", "slp1"], "--to deva -n", text, 1, [
      `notes:1: {{guNa}} is ambiguous`,
      "    hk, itrans: गुण",
      "    slp1: गुङ",
      `notes:3: {{guNa}} would become {{deva: गुण}} (hk)`,
      `notes:3: {{slp1: guRa}} would become {{deva: गुण}} (slp1)`,
      `notes:3: {{dhātu}} would become {{deva: धातु}} (iast)`,
      `notes:3: {{aadaic.h}} doesn't fit its scheme`,
      "    hk can't read .",
      `notes:5: {{vfdDi}} would become {{deva: वृद्धि}} (slp1)`,
      `notes:5: {{dhAtu}} is ambiguous`,
      "    itrans: धातु",
      "    slp1: द्हातु",
      `notes:5: {{pA.sU.}} has a dot straight before a letter, which may be a full stop`,
      `notes:7: {{guNa}} is ambiguous`,
      "    hk, itrans: गुण",
      "    slp1: गुङ",
      "notes: 4 to convert, 0 unchanged, 5 left for you",
    ])
  })
}

test "a heading wins over --from, in its own file, even if it can't be used" with scenarios {
  with_notes(() => {
    write_file("a.txt", as_lines([
      `{{Sap}}`,
      `{{from: hk}} {{Sap}}`,
      `{{from: hk velthius}} {{ca}} {{hk: ca}}`,
      `{{from:}} {{Sap}}`,
      `{{from: itrans}`,
      `{{ca}}`,
      `{{from : hk}} {{ca}}`,
      `{{from: hk}}`,
    ]))
    write_file("b.txt", as_lines([`{{Sap}}`]))
    expect run_command("--tables tables --to iast --from slp1 -n a.txt b.txt") == CommandResult {
      exit_code: 1,
      stdout: as_lines([
        `a.txt:1: {{Sap}} would become {{iast: śap}} (slp1)`,
        `a.txt:2: {{Sap}} would become {{iast: ṣap}} (hk)`,
        `a.txt:3: {{from: hk velthius}} declares velthius, which has no table`,
        `a.txt:3: {{ca}} is under a heading that can't be used`,
        `a.txt:3: {{hk: ca}} would become {{iast: ca}} (hk)`,
        `a.txt:4: {{Sap}} would become {{iast: śap}} (slp1)`,
        `a.txt:5: {{ isn't closed before the next passage or the end of its paragraph`,
        `a.txt:6: {{ca}} is under a heading that can't be used`,
        `a.txt:7: {{from : hk}} needs "from:" straight after its opening mark`,
        `a.txt:7: {{ca}} is under a heading that can't be used`,
        "a.txt: 4 to convert, 0 unchanged, 6 left for you",
        `b.txt:1: {{Sap}} would become {{iast: śap}} (slp1)`,
        "b.txt: 1 to convert, 0 unchanged, 0 left for you",
      ]),
    }
  })
}

test "asks about each ambiguous spelling once, and changes no file" with scenarios {
  with_notes(() => {
    a = as_lines([
      `{{from: itrans slp1}} {{dhAtu}} {{from:}}`,
      `{{Ad guNaH}} and {{ca}} and {{guNa}}`,
      `{{hk: guNa}} and {{ guNa }} and {{hk: q}}`,
    ])
    write_file("a.txt", a)
    write_file("b.txt", as_lines([`{{Ad`, `  guNaH}} {{guNa}} {{dhAtu}}`, `{{Ad guNaH 6.1.87}}`]))
    stdout = as_lines([
      `{{?: guNa}} 3 left, first at a.txt:2`,
      "    hk, itrans: गुण",
      "    slp1: गुङ",
      `{{?: dhAtu}} 2 left, first at a.txt:1`,
      "    hk, itrans: धातु",
      "    slp1: द्हातु",
      `{{?: Ad guNaH}} 2 left, first at a.txt:2`,
      "    hk, itrans: आद् गुणः",
      "    slp1: आद् गुङः",
      `{{?: Ad guNaH 6.1.87}} 1 left, first at b.txt:3`,
      "    hk, itrans: आद् गुणः 6.1.87",
      "    slp1: आद् गुङः 6.1.87",
    ])
    expect run_command("--tables tables --to deva --questions a.txt b.txt")
      == CommandResult { exit_code: 1, stdout }
    expect run_command("--tables tables --to deva --questions -n gone a.txt tables b.txt")
      == CommandResult {
        exit_code: 2,
        stdout,
        stderr: "sanskrit: gone: no such file or folder\n"
          + "sanskrit: tables: it's the file of tables, so it was skipped\n",
      }

    expect read_file("a.txt") == a
  })
}

test "a passage that's left for another reason isn't a question" with scenarios {
  with_notes(() => {
    write_file("notes", `{{ca}} {{hk: q}} {{ziva 2.47(a)}} {{pA.sU.}} {{from: wx}} {{ziva}} {{ziva`)
    expect run_command("--tables tables --to deva --questions notes") == CommandResult {}
  })
}

test "a decision settles only what would be listed as ambiguous" with scenarios {
  with_notes(() => {
    write_file("decided.txt", as_lines([
      `{{hk: guNa}} 3 left, first at notes.txt:1`,
      "    hk, itrans: गुण",
      "    slp1: गुङ",
      `{{?: dhAtu}} 1 left`,
      `{{HK: Ad guNaH}}`,
      `{{itrans: guNa}} agrees with the first.`,
      `{{hk: Sap}}`,
      `{{velthuis: aa}}`,
    ]))
    text = as_lines([
      `{{guNa}} {{slp1: guNa}} {{dhAtu}}`,
      `{{Ad`,
      `guNaH}}`,
      `{{from: itrans slp1}} {{guNa}}`,
      `{{from: slp1}} {{Sap}}`,
      `{{from: hk slp1}} {{aa}} {{guNa ca}}`,
    ])
    options = "--to deva --decisions decided.txt -n"
    expect_report(["hk", "itrans", "velthuis", "slp1"], options, text, 1, [
      `notes:1: {{guNa}} would become {{deva: गुण}} (decided)`,
      `notes:1: {{slp1: guNa}} would become {{deva: गुङ}} (slp1)`,
      `notes:1: {{dhAtu}} is ambiguous`,
      "    hk, itrans: धातु",
      "    slp1: द्हातु",
      `notes:2: {{Ad guNaH}} would become {{deva: आद् गुणः}} (decided)`,
      `notes:4: {{guNa}} would become {{deva: गुण}} (decided)`,
      `notes:5: {{Sap}} would become {{deva: शप्}} (slp1)`,
      `notes:6: {{aa}} would become {{deva: अअ}} (hk, slp1)`,
      `notes:6: {{guNa ca}} is ambiguous`,
      "    hk: गुण च",
      "    slp1: गुङ च",
      "notes: 6 to convert, 0 unchanged, 2 left for you",
    ])
  })
}

test "decisions and questions are in her own marks" with scenarios {
  with_notes(() => {
    write_file("decided.txt", "<s>hk: chandas</s>\n<s>hk: guNa</s>\n")
    rest = "<s>from: itrans slp1</s>\n<s>chandas</s>\n"
    write_file(
      "notes.txt",
      "<s>guNa</s> <s>chandas</s>\n<s>from: velthuis slp1</s>\n<s>chandas</s>\n{rest}",
    )
    options = "--tables tables --to iast --open <s> --close </s>"
    expect run_command("{options} --decisions decided.txt notes.txt") == CommandResult {
      exit_code: 1,
      stdout: as_lines([
        "notes.txt:5: <s>chandas</s> is ambiguous",
        "    itrans: candas",
        "    slp1: c·handas",
        "notes.txt: 3 converted, 0 unchanged, 1 left for you",
      ]),
    }

    expect read_file("notes.txt")
      == "<s>iast: guṇa</s> <s>iast: chandas</s>\n"
        + "<s>from: velthuis slp1</s>\n<s>iast: chandas</s>\n{rest}"
    expect run_command("{options} --questions notes.txt") == CommandResult {
      exit_code: 1,
      stdout: as_lines([
        "<s>?: chandas</s> 1 left, first at notes.txt:5",
        "    itrans: candas",
        "    slp1: c·handas",
      ]),
    }
  })
}

test "a settled passage is no longer a question" with scenarios {
  with_notes(() => {
    write_file("decided.txt", as_lines([`{{hk: guNa}}`]))
    write_file("notes", as_lines([`{{guNa}} {{ca}} {{hk: q}} {{ziva 2.47(a)}}`]))
    expect run_command("--tables tables --to deva --decisions decided.txt --questions notes")
      == CommandResult {}
  })
}

test "a mistake in the decisions stops it before any change" with scenarios {
  (file, message) = each(
    ("decided.txt", "decided.txt:3: an earlier decision gives guNa other sounds"),
    ("gone", "gone: no such file or folder"),
    ("latin1", "latin1: it isn't UTF-8 text"),
  )
  with_notes(() => {
    write_file("decided.txt", as_lines([`{{hk: guNa}}`, `{{hk: dhAtu}}`, `{{slp1:  guNa }}`]))
    write_file("latin1", concat([`{{hk: guNa}} caf`, [u8(0xe9)]]))
    write_file("notes", `{{guNa}} {{ca}}`)
    expect run_command("--tables tables --to deva --decisions {file} notes")
      == CommandResult { exit_code: 2, stderr: "sanskrit: {message}\n" }
    expect read_file("notes") == `{{guNa}} {{ca}}`
  })
}

test "the decisions are never taken for notes" with scenarios {
  with_notes(() => {
    write_file("decided", `{{hk: ziva}}`)
    options = "--tables tables --to deva --decisions decided"
    stderr = "sanskrit: ./decided: it's the file of decisions, so it was skipped\n"
    expect run_command("{options} --questions ./decided") == CommandResult { exit_code: 2, stderr }
    expect run_command("{options} ./decided notes") == CommandResult {
      exit_code: 2,
      stdout: "notes: 3 converted, 0 unchanged, 0 left for you\n",
      stderr,
    }

    expect read_file("decided") == `{{hk: ziva}}`
  })
}

test "leaves the labels off, and saves what a dry run shows" with scenarios {
  with_notes(() => {
    text = as_lines([
      `1.1.2 defines {{hk: guNa}}, and 1.1.1 {{velthuis: v.rddhi}}.`,
      `See {{hk: iko yaNaci 6.1.77}} and {{dhAtu}}, with {{kAraka}}.`,
    ])
    ambiguous = as_lines([`notes:2: {{dhAtu}} is ambiguous`, "    hk: धातु", "    slp1: द्हातु"])
    expect_report(["hk", "velthuis", "slp1"], "--to deva --no-labels -n", text, 1, [
      `notes:1: {{hk: guNa}} would become {{गुण}} (hk)`,
      `notes:1: {{velthuis: v.rddhi}} would become {{वृद्धि}} (velthuis)`,
      `notes:2: {{hk: iko yaNaci 6.1.77}} would become {{इको यणचि 6.1.77}} (hk)`,
      ambiguous + `notes:2: {{kAraka}} would become {{कारक}} (hk, slp1)`,
      "notes: 4 to convert, 0 unchanged, 1 left for you",
    ])

    expect run_command("--tables tables --to deva --no-labels notes") == CommandResult {
      exit_code: 1,
      stdout: ambiguous + "notes: 4 converted, 0 unchanged, 1 left for you\n",
    }

    saved = as_lines([
      `1.1.2 defines {{गुण}}, and 1.1.1 {{वृद्धि}}.`,
      `See {{इको यणचि 6.1.77}} and {{dhAtu}}, with {{कारक}}.`,
    ])
    expect read_file("notes") == saved
    expect_report(["hk", "velthuis", "slp1"], "--to deva --no-labels -n", saved, 1, [
      ambiguous + "notes: 0 to convert, 4 unchanged, 1 left for you",
    ])
    expect_report(["hk", "velthuis", "slp1"], "--to iast -n", saved, 1, [
      `notes:1: {{गुण}} would become {{iast: guṇa}} (deva)`,
      `notes:1: {{वृद्धि}} would become {{iast: vṛddhi}} (deva)`,
      `notes:2: {{इको यणचि 6.1.77}} would become {{iast: iko yaṇaci 6.1.77}} (deva)`,
      `notes:2: {{dhAtu}} is ambiguous`,
      "    hk: dhātu",
      "    slp1: d·hātu",
      `notes:2: {{कारक}} would become {{iast: kāraka}} (deva)`,
      "notes: 4 to convert, 0 unchanged, 1 left for you",
    ])
  })
}

test "leaves the labels off in her own marks, and takes off the target's" with scenarios {
  with_notes(() => {
    text = as_lines([
      `\skt{hk: guNa}, \skt{deva: रामः} and \skt{iast: vṛddhi}.`,
      `\skt{kāraka} is at \skt{hk: 1.4.23}.`,
    ])
    options = `--to iast --no-labels -n --open '\skt{' --close }`
    expect_report(["hk", "velthuis", "slp1"], options, text, 0, [
      `notes:1: \skt{hk: guNa} would become \skt{guṇa} (hk)`,
      `notes:1: \skt{deva: रामः} would become \skt{rāmaḥ} (deva)`,
      `notes:1: \skt{iast: vṛddhi} would become \skt{vṛddhi} (iast)`,
      "notes: 3 to convert, 2 unchanged, 0 left for you",
    ])
  })
}

test "leaves the label off what's decided, under a heading or declared by --from" with scenarios {
  with_notes(() => {
    write_file("decided", as_lines([`{{hk: dhAtu}}`]))
    text = as_lines([
      `{{deva: गुण}} and {{dhAtu}}, but {{zz: rAma}}.`,
      `{{from: slp1}}`,
      `{{kartari Sap}}`,
    ])
    options = "--to deva --no-labels -n"
    expect_report(["hk", "velthuis", "slp1"], "{options} --decisions decided", text, 1, [
      `notes:1: {{deva: गुण}} would become {{गुण}} (deva)`,
      `notes:1: {{dhAtu}} would become {{धातु}} (decided)`,
      `notes:1: {{zz: rAma}} declares zz, which has no table`,
      `notes:3: {{kartari Sap}} would become {{कर्तरि शप्}} (slp1)`,
      "notes: 3 to convert, 0 unchanged, 1 left for you",
    ])

    declared = as_lines([`{{adeG guNaH 1.1.2}} and {{slp1: guRa}}`])
    expect_report(["hk", "velthuis", "slp1"], "{options} --from hk", declared, 0, [
      `notes:1: {{adeG guNaH 1.1.2}} would become {{अदेङ् गुणः 1.1.2}} (hk)`,
      `notes:1: {{slp1: guRa}} would become {{गुण}} (slp1)`,
      "notes: 2 to convert, 0 unchanged, 0 left for you",
    ])
  })
}

test "leaving the labels off makes no difference to the questions" with scenarios {
  with_notes(() => {
    text = as_lines([`{{guNa}}, {{deva: गुण}} and {{guNa}}`])
    expect_report(["hk", "velthuis", "slp1"], "--to deva --no-labels --questions", text, 1, [
      `{{?: guNa}} 2 left, first at notes:1`,
      "    hk: गुण",
      "    slp1: गुङ",
    ])
  })
}

test "a passage whose sounds depend on its label is listed, and isn't a question" with scenarios {
  with_notes(() => {
    write_file("notes", `{{iast: dharma}} {{from: itrans}} {{hk: chandas}} {{hk: guNa}}`)
    expect run_command("--tables tables --to iast --no-labels --questions notes")
      == CommandResult {}
    expect run_command("--tables tables --to iast --no-labels notes") == CommandResult {
      exit_code: 1,
      stdout: as_lines([
        `notes:1: {{iast: dharma}} wouldn't read back the same once converted`,
        `notes:1: {{hk: chandas}} wouldn't read back the same once converted`,
        "notes: 1 converted, 0 unchanged, 2 left for you",
      ]),
    }

    expect run_command("--tables tables --to deva --no-labels notes").exit_code == 0
    expect read_file("notes") == `{{धर्म}} {{from: itrans}} {{छन्दस्}} {{गुण}}`
  })
}

// Expects this report of a dry run, and then that a real run saves each passage as it was shown.
fn expect_saved(tables: [Str], options: Str, text: Str, exit_code: u8, report: [Str]) {
  expect_report(tables, "{options} -n", text, exit_code, report)
  var expected = copy text
  for line in report {
    (passage, some(shown)) = line.cut_text(" would become ") else continue
    (_, some(before)) = passage.cut(' ') else panic("a line begins with its place")
    expected = expected.replace_first(before, shown.cut_last_text(" (").0)
  }

  expect run_command("--tables tables {options} notes").exit_code == exit_code
  expect read_file("notes") == expected
}

test "a mistyped heading doesn't leave the one before it in force" with scenarios {
  with_notes(() => {
    text = as_lines([
      `{{from: slp1}} {{guRa}}`,
      `{{from hk}} {{guNa}} {{hk: guNa}}`,
      `{{from: slp1}} {{Sap}}`,
      `{{form: hk}} {{guNa}}`,
      `{{from:}} {{ca}}`,
      `{{From hk}`,
      `{{ca}}`,
    ])
    expect_saved(["hk", "slp1"], "--to deva", text, 1, [
      `notes:1: {{guRa}} would become {{deva: गुण}} (slp1)`,
      `notes:2: {{from hk}} needs "from:" straight after its opening mark`,
      `notes:2: {{guNa}} is under a heading that can't be used`,
      `notes:2: {{hk: guNa}} would become {{deva: गुण}} (hk)`,
      `notes:3: {{Sap}} would become {{deva: शप्}} (slp1)`,
      `notes:4: {{form: hk}} declares form, which has no table`,
      `notes:4: {{guNa}} is under a heading that can't be used`,
      `notes:5: {{ca}} would become {{deva: च}} (hk, slp1)`,
      `notes:6: {{ isn't closed before the next passage or the end of its paragraph`,
      `notes:7: {{ca}} is under a heading that can't be used`,
      "notes: 4 to convert, 0 unchanged, 6 left for you",
    ])
  })
}

test "a label without its colon isn't converted as Sanskrit" with scenarios {
  with_notes(() => {
    text = as_lines([`{{hk rAma}} {{SLP1; guRa}} {{zz: rAma}}`, `{{deva datta}} {{hk: hk}}`])
    expect_saved(["hk", "slp1"], "--to deva --from hk", text, 1, [
      `notes:1: {{hk rAma}} needs "hk:" straight after its opening mark`,
      `notes:1: {{SLP1; guRa}} needs "slp1:" straight after its opening mark`,
      `notes:1: {{zz: rAma}} declares zz, which has no table`,
      `notes:2: {{deva datta}} would become {{deva: देव दत्त}} (hk)`,
      `notes:2: {{hk: hk}} would become {{deva: ह्क्}} (hk)`,
      "notes: 2 to convert, 0 unchanged, 3 left for you",
    ])
  })
}

test "a bar that may be a danda doesn't become ḻh, even if it's declared or decided"
    with scenarios {
  with_notes(() => {
    write_file("decided", as_lines([`{{slp1: iti |}}`]))
    text = as_lines([
      `{{kfzRa || 1 ||}}`,
      `{{slp1: rAmaH|sItA}}`,
      `{{rAma | sItA}}`,
      `{{iti |}}`,
      `{{slp1: mI|uze}} {{slp1: Lh}} {{hk: rAma ||}}`,
    ])
    expect_saved(["hk", "slp1"], "--to deva --decisions decided", text, 1, [
      `notes:1: {{kfzRa || 1 ||}} has a bar that may be a danda`,
      `notes:2: {{slp1: rAmaH|sItA}} has a bar that may be a danda`,
      `notes:3: {{rAma | sItA}} is ambiguous`,
      "    hk: राम । सीता",
      "    slp1: राम ळ्ह् सीता",
      `notes:4: {{iti |}} has a bar that may be a danda`,
      `notes:5: {{slp1: mI|uze}} would become {{deva: मीळ्हुषे}} (slp1)`,
      `notes:5: {{slp1: Lh}} would become {{deva: ळ्ह्}} (slp1)`,
      `notes:5: {{hk: rAma ||}} would become {{deva: राम ॥}} (hk)`,
      "notes: 3 to convert, 0 unchanged, 4 left for you",
    ])
  })
}

test "a converted passage doesn't run into an opening mark that ends with a letter" with scenarios {
  with_notes(() => {
    options = `--to deva --open '{\dn' --close }`
    text = as_lines([`{\dn raama.h} and {\dn"siva}`, `{\dn   iast: guṇa} and {\dn deva: च}`])
    expect_saved(["velthuis"], "{options} --from velthuis", text, 0, [
      `notes:1: {\dn raama.h} would become {\dn deva: रामः} (velthuis)`,
      `notes:1: {\dn"siva} would become {\dn deva: शिव} (velthuis)`,
      `notes:2: {\dn   iast: guṇa} would become {\dn deva: गुण} (iast)`,
      "notes: 3 to convert, 1 unchanged, 0 left for you",
    ])

    bare = as_lines([`{\dn raama.h}, {\dn deva: च} and {\dn रामः}`])
    expect_saved(["velthuis"], "{options} --no-labels", bare, 0, [
      `notes:1: {\dn raama.h} would become {\dn रामः} (velthuis)`,
      `notes:1: {\dn deva: च} would become {\dn च} (deva)`,
      "notes: 2 to convert, 1 unchanged, 0 left for you",
    ])
  })
}

test "a danda after a prolonged vowel isn't saved as a full stop" with scenarios {
  with_notes(() => {
    text = as_lines([
      `{{slp1: AgacCa devadatta3.}}`,
      `{{ehi devadatta3.}}`,
      `{{hk: devadatta3.}}`,
      `{{slp1: sUtram 3.}}`,
      `{{slp1: devadatta3. ehi 8.2.84.}}`,
    ])
    expect_saved(["hk", "slp1"], "--to deva", text, 1, [
      `notes:1: {{slp1: AgacCa devadatta3.}} would become {{deva: आगच्छ देवदत्त3।}} (slp1)`,
      `notes:2: {{ehi devadatta3.}} is ambiguous`,
      "    hk: एहि देवदत्त3.",
      "    slp1: एहि देवदत्त3।",
      `notes:3: {{hk: devadatta3.}} would become {{deva: देवदत्त3.}} (hk)`,
      `notes:4: {{slp1: sUtram 3.}} would become {{deva: सूत्रम् 3.}} (slp1)`,
      `notes:5: {{slp1: devadatta3. ehi 8.2.84.}} would become {{deva: देवदत्त3। एहि 8.2.84.}} (slp1)`,
      "notes: 4 to convert, 0 unchanged, 1 left for you",
    ])

    expect_saved(["hk", "slp1"], "--to iast", `{{slp1: devadatta3.}}`, 0, [
      `notes:1: {{slp1: devadatta3.}} would become {{iast: devadatta3|}} (slp1)`,
      "notes: 1 to convert, 0 unchanged, 0 left for you",
    ])
  })
}

test "takes other marks" with scenarios {
  with_notes(() => {
    write_file("old", `<s>rAma</s> {{rAma}}`)
    expect run_command("--tables tables --to deva --open <s> --close </s> old").exit_code == 0
    expect read_file("old") == `<s>deva: राम</s> {{rAma}}`
  })
}

test "a file that can't be read is left alone, and the others are converted" with scenarios {
  with_notes(() => {
    latin1 = concat([`{{rAma}} caf`, [u8(0xe9)]])
    write_file("latin1", latin1)
    write_file("good", `{{rAma}}`)
    expect run_command("--tables tables --to iast missing latin1 good") == CommandResult {
      exit_code: 2,
      stdout: "good: 1 converted, 0 unchanged, 0 left for you\n",
      stderr: "sanskrit: missing: no such file or folder\nsanskrit: latin1: it isn't UTF-8 text\n",
    }

    expect read_file("missing") is none
    expect read_file_bytes("latin1") == latin1
    expect read_file("good") == `{{iast: rāma}}`
  })
}

test "the tables are never taken for notes" with scenarios {
  with_notes(() => {
    expect run_command("--tables tables --to deva --open [ --close ] ./tables") == CommandResult {
      exit_code: 2,
      stderr: "sanskrit: ./tables: it's the file of tables, so it was skipped\n",
    }

    expect read_file_bytes("tables") == samples.tables
  })
}

test "a mistake in the options or the tables stops it before any change" with scenarios {
  (arguments, message) = each(
    ("--tables none", "none: no such file or folder"),
    ("--tables bad", "bad:3: a already spells something else in this table"),
    ("--tables tables --from wx", "--from: tables has no table named wx"),
    ("--tables tables --open # --close #", "--open and --close can't be"),
    ("--tables tables --open=", "--open and --close can't be"),
  )
  with_notes(() => {
    write_file("bad", "[x]\na = a\nā = a\n")
    result = run_command("{arguments} --to deva notes")
    expect result.exit_code == 2 and result.stderr.contains(message)
    expect read_file("notes") == typed
  })
}

test "a second file of tables doesn't replace the first" with scenarios {
  with_notes(() => {
    write_file("hk.txt", samples.tables_named(["hk"]))
    write_file("slp1.txt", samples.tables_named(["slp1"]))
    write_file("notes", `{{guNa}} and {{dhAtu}}`)
    expect run_command("--tables hk.txt --tables slp1.txt --to deva notes")
      == CommandResult { exit_code: 2, stderr: "sanskrit: --tables was given twice (see --help)\n" }

    expect read_file("notes") == `{{guNa}} and {{dhAtu}}`
  })
}

test "any option with a value stops it if it's repeated, even with the same value" with scenarios {
  options = [
    ("--tables", "tables"),
    ("--to", "deva"),
    ("--from", "hk"),
    ("--decisions", "decided"),
    ("--open", "<"),
    ("--close", ">"),
  ]
  once = options.map(((name, value)) => "{name} {value}").join(" ")
  (repeated, again) = options[each(0..options.size)]
  with_notes(() => {
    write_file("decided", "")
    write_file("notes", "<guNa>")
    expect run_command("{once} notes {repeated}{each(" ", "=")}{again}") == CommandResult {
      exit_code: 2,
      stderr: "sanskrit: {repeated} was given twice (see --help)\n",
    }

    expect read_file("notes") == "<guNa>"
    expect run_command("{once} notes").exit_code == 0
  })
}

test "a repeated switch is harmless" with scenarios {
  (switch, again) = each(
    ("-n", "-n"),
    ("-n", "--dry-run"),
    ("--no-labels", "--no-labels"),
    ("--questions", "--questions"),
  )
  with_notes(() => {
    once = run_command("--tables tables --to deva {switch} notes")
    saved = read_file("notes")
    write_file("notes", typed)
    expect run_command("--tables tables --to deva {switch} {again} notes") == once
    expect once.exit_code == 1 and read_file("notes") == saved
  })
}

test "whatever fails, the notes are the old ones or the new ones" with scenarios {
  with_notes(() => {
    write_file("notes", `See {{rAma}} at 1.1.1.`)
    check_all_or_nothing("--tables tables --to deva notes")
  })
}

test "a disk that fills up leaves the notes as they were, and says so" with scenarios {
  old_notes = `See {{rAma}} at 1.1.1. `.repeat(200)
  new_notes = `See {{deva: राम}} at 1.1.1. `.repeat(200)
  room = each(0, 1, old_notes.size, new_notes.size - 1)
  with_notes(() => {
    write_file("notes", old_notes)
    scenarios.main_host().edit_disk((edit disk) => disk.free_bytes = room)
    result = run_command("--tables tables --to deva notes")
    expect result.exit_code == 2 and result.stdout == ""
    expect result.stderr == "sanskrit: notes: the disk is full\n"
    expect read_file("notes") == old_notes

    scenarios.main_host().edit_disk((edit disk) => disk.free_bytes = 1_000_000)
    expect run_command("--tables tables --to deva notes").exit_code == 0
    expect read_file("notes") == new_notes
  })
}

test "the exit code is the worst of the files', in any order" with scenarios {
  (files, exit_code) = each(("good", 0), ("notes good", 1), ("good notes", 1), ("gone notes", 2))
  with_notes(() => {
    write_file("good", `{{rAma}}`)
    expect run_command("--tables tables --to deva {files}").exit_code == exit_code
  })
}

table Concurrent | arguments: Str {
  to_deva        | "--tables tables --to deva notes"
  to_iast        | "--tables tables --to iast --from hk notes"
  no_labels      | "--tables tables --to deva --no-labels notes"
  dry_run        | "--tables tables --to iast -n notes"
  questions      | "--tables tables --to iast --questions notes"
}

test "two runs at once act as if one ran after the other" (first: Concurrent, second: Concurrent)
    with scenarios {
  with_notes(() => check_concurrent(first.arguments, second.arguments))
}
