// Saving passages without their labels.
import server/scenarios { CommandResult, read_file, run_command, write_file }
import ../main { as_lines, expect_report, with_notes }

test "leaves the labels off, and saves what a dry run shows" with scenarios {
  with_notes(() => {
    text = as_lines([
      `1.1.2 defines {{hk: guNa}}, and 1.1.1 {{velthuis: v.rddhi}}.`,
      `See {{hk: iko yaNaci 6.1.77}} and {{dhAtu}}, with {{kAraka}}.`,
    ])
    ambiguous = as_lines([`notes:2: {{dhAtu}} is ambiguous`, "    hk: धातु", "    slp1: द्हातु"])
    expect_report(["hk", "velthuis", "slp1"], "--to deva --no-labels -n", text, 1, [
      `notes:1: {{hk: guNa}} would become {{गुण}} (hk)`,
      `notes:1: {{velthuis: v.rddhi}} would become {{वृद्धि}} (velthuis)`,
      `notes:2: {{hk: iko yaNaci 6.1.77}} would become {{इको यणचि 6.1.77}} (hk)`,
      ambiguous + `notes:2: {{kAraka}} would become {{कारक}} (hk, slp1)`,
      "notes: 4 to convert, 0 unchanged, 1 left for you",
    ])

    expect run_command("--tables tables --to deva --no-labels notes") == CommandResult {
      exit_code: 1,
      stdout: ambiguous + "notes: 4 converted, 0 unchanged, 1 left for you\n",
    }

    saved = as_lines([
      `1.1.2 defines {{गुण}}, and 1.1.1 {{वृद्धि}}.`,
      `See {{इको यणचि 6.1.77}} and {{dhAtu}}, with {{कारक}}.`,
    ])
    expect read_file("notes") == saved
    expect_report(["hk", "velthuis", "slp1"], "--to deva --no-labels -n", saved, 1, [
      ambiguous + "notes: 0 to convert, 4 unchanged, 1 left for you",
    ])
    expect_report(["hk", "velthuis", "slp1"], "--to iast -n", saved, 1, [
      `notes:1: {{गुण}} would become {{iast: guṇa}} (deva)`,
      `notes:1: {{वृद्धि}} would become {{iast: vṛddhi}} (deva)`,
      `notes:2: {{इको यणचि 6.1.77}} would become {{iast: iko yaṇaci 6.1.77}} (deva)`,
      `notes:2: {{dhAtu}} is ambiguous`,
      "    hk: dhātu",
      "    slp1: d·hātu",
      `notes:2: {{कारक}} would become {{iast: kāraka}} (deva)`,
      "notes: 4 to convert, 0 unchanged, 1 left for you",
    ])
  })
}

test "leaves the labels off in her own marks, and takes off the target's" with scenarios {
  with_notes(() => {
    text = as_lines([
      `\skt{hk: guNa}, \skt{deva: रामः} and \skt{iast: vṛddhi}.`,
      `\skt{kāraka} is at \skt{hk: 1.4.23}.`,
    ])
    options = `--to iast --no-labels -n --open '\skt{' --close }`
    expect_report(["hk", "velthuis", "slp1"], options, text, 0, [
      `notes:1: \skt{hk: guNa} would become \skt{guṇa} (hk)`,
      `notes:1: \skt{deva: रामः} would become \skt{rāmaḥ} (deva)`,
      `notes:1: \skt{iast: vṛddhi} would become \skt{vṛddhi} (iast)`,
      "notes: 3 to convert, 2 unchanged, 0 left for you",
    ])
  })
}

test "leaves the label off what's decided, under a heading or declared by --from" with scenarios {
  with_notes(() => {
    write_file("decided", as_lines([`{{hk: dhAtu}}`]))
    text = as_lines([
      `{{deva: गुण}} and {{dhAtu}}, but {{zz: rAma}}.`,
      `{{from: slp1}}`,
      `{{kartari Sap}}`,
    ])
    options = "--to deva --no-labels -n"
    expect_report(["hk", "velthuis", "slp1"], "{options} --decisions decided", text, 1, [
      `notes:1: {{deva: गुण}} would become {{गुण}} (deva)`,
      `notes:1: {{dhAtu}} would become {{धातु}} (decided)`,
      `notes:1: {{zz: rAma}} declares zz, which has no table`,
      `notes:3: {{kartari Sap}} would become {{कर्तरि शप्}} (slp1)`,
      "notes: 3 to convert, 0 unchanged, 1 left for you",
    ])

    declared = as_lines([`{{adeG guNaH 1.1.2}} and {{slp1: guRa}}`])
    expect_report(["hk", "velthuis", "slp1"], "{options} --from hk", declared, 0, [
      `notes:1: {{adeG guNaH 1.1.2}} would become {{अदेङ् गुणः 1.1.2}} (hk)`,
      `notes:1: {{slp1: guRa}} would become {{गुण}} (slp1)`,
      "notes: 2 to convert, 0 unchanged, 0 left for you",
    ])
  })
}

test "leaving the labels off makes no difference to the questions" with scenarios {
  with_notes(() => {
    text = as_lines([`{{guNa}}, {{deva: गुण}} and {{guNa}}`])
    expect_report(["hk", "velthuis", "slp1"], "--to deva --no-labels --questions", text, 1, [
      `{{?: guNa}} 2 left, first at notes:1`,
      "    hk: गुण",
      "    slp1: गुङ",
    ])
  })
}

test "a passage whose sounds depend on its label is listed, and isn't a question" with scenarios {
  with_notes(() => {
    write_file("notes", `{{iast: dharma}} {{from: itrans}} {{hk: chandas}} {{hk: guNa}}`)
    expect run_command("--tables tables --to iast --no-labels --questions notes")
      == CommandResult {}
    expect run_command("--tables tables --to iast --no-labels notes") == CommandResult {
      exit_code: 1,
      stdout: as_lines([
        `notes:1: {{iast: dharma}} wouldn't read back the same once converted`,
        `notes:1: {{hk: chandas}} wouldn't read back the same once converted`,
        "notes: 1 converted, 0 unchanged, 2 left for you",
      ]),
    }

    expect run_command("--tables tables --to deva --no-labels notes").exit_code == 0
    expect read_file("notes") == `{{धर्म}} {{from: itrans}} {{छन्दस्}} {{गुण}}`
  })
}

test "a bare passage has to read back under its heading, and without --from" with scenarios {
  with_notes(() => {
    text = as_lines([
      `{{slp1: Darma}} {{dharma}} {{guNa}}`,
      `{{from: iast}} {{slp1: Darma}} {{iast: īḷe}}`,
      `{{from: wx}} {{hk: guNa}}`,
    ])
    expect_report(["hk", "slp1"], "--to iast --from hk --no-labels -n", text, 1, [
      `notes:1: {{slp1: Darma}} wouldn't read back the same once converted`,
      `notes:1: {{guNa}} would become {{guṇa}} (hk)`,
      `notes:2: {{slp1: Darma}} would become {{dharma}} (slp1)`,
      `notes:2: {{iast: īḷe}} wouldn't read back the same once converted`,
      `notes:3: {{from: wx}} declares wx, which has no table`,
      `notes:3: {{hk: guNa}} wouldn't read back the same once converted`,
      `notes: 2 to convert, 1 unchanged, 4 left for you`,
    ])
  })
}
