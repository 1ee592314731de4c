// Converting files in place, and the options that say how.
import server/scenarios { CommandResult, read_file, run_command, write_file }
import ../main { as_lines, expect_report, expect_saved, typed, with_notes }

test "converts in place, and lists what's ambiguous" with scenarios {
  with_notes(() => {
    expect run_command("--tables tables --to deva notes") == CommandResult {
      exit_code: 1,
      stdout: "notes:1: \{\{ziva}} is ambiguous\n    hk: शिव\n    slp1: षिव\n"
        + "notes: 2 converted, 0 unchanged, 1 left for you\n",
    }

    expect read_file("notes")
      == `1.1.1 {{deva: वृद्धिरादैच्}} defines vRddhi, as in {{ziva}} and {{deva: शैव 4.2.24}}.`

    expect run_command("--tables tables --to iast --from HK notes")
      == CommandResult { stdout: "notes: 3 converted, 0 unchanged, 0 left for you\n" }
    expect read_file("notes")
      == `1.1.1 {{iast: vṛddhirādaic}} defines vRddhi, as in {{iast: śiva}} and {{iast: śaiva 4.2.24}}.`
  })
}

test "a dry run changes nothing" with scenarios {
  with_notes(() => {
    result = run_command("--tables tables --to iast -n notes")
    expect result.exit_code == 1
    expect result.stdout.starts_with(
      `notes:1: {{vfdDirAdEc}} would become {{iast: vṛddhirādaic}} (slp1)`
    )
    expect read_file("notes") == typed
  })
}

test "IAST keeps sounds apart, and keeps digits and punctuation as they were" with scenarios {
  with_notes(() => {
    text = as_lines([
      `{{hk: pra_uga}} {{प्रौग}} {{slp1: vAghari}}`,
      `{{वृद्धिरादैच् १।१।१}} {{सोऽहम् ॥}}`,
      `{{hk: √bhU + ti}} {{iast: rāma}} {{hk: 1.1.1}}`,
    ])
    expect_report(["hk", "slp1"], "--to iast -n", text, 0, [
      `notes:1: {{hk: pra_uga}} would become {{iast: pra·uga}} (hk)`,
      `notes:1: {{प्रौग}} would become {{iast: prauga}} (deva)`,
      `notes:1: {{slp1: vAghari}} would become {{iast: vāg·hari}} (slp1)`,
      `notes:2: {{वृद्धिरादैच् १।१।१}} would become {{iast: vṛddhirādaic १।१।१}} (deva)`,
      `notes:2: {{सोऽहम् ॥}} would become {{iast: so'ham ||}} (deva)`,
      `notes:3: {{hk: √bhU + ti}} would become {{iast: √bhū + ti}} (hk)`,
      `notes: 6 to convert, 2 unchanged, 0 left for you`,
    ])
  })
}

test "a CR by itself ends a line" with scenarios {
  with_notes(() => {
    text = "first\r\{\{hk: rAma\r\rthe name}} is\r\n\{\{ziva\rrAma}}\r\{\{hk: iti\r\nca}}\r"
    expect_report(["hk", "slp1"], "--to deva -n", text, 1, [
      `notes:2: {{ isn't closed before the next passage or the end of its paragraph`,
      `notes:5: {{ziva rAma}} is ambiguous`,
      "    hk: शिव राम",
      "    slp1: षिव राम",
      `notes:7: {{hk: iti ca}} would become {{deva: इति च}} (hk)`,
      "notes: 1 to convert, 0 unchanged, 2 left for you",
    ])

    expect run_command("--tables tables --to deva notes").exit_code == 1
    expect read_file("notes") == text.replace("hk: iti\r\nca", "deva: इति\r\nच")
  })
}

test "takes other marks" with scenarios {
  with_notes(() => {
    write_file("old", `<s>rAma</s> {{rAma}}`)
    expect run_command("--tables tables --to deva --open <s> --close </s> old").exit_code == 0
    expect read_file("old") == `<s>deva: राम</s> {{rAma}}`
  })
}

test "a converted passage doesn't run into an opening mark that ends with a letter" with scenarios {
  with_notes(() => {
    options = `--to deva --open '{\dn' --close }`
    text = as_lines([`{\dn raama.h} and {\dn"siva}`, `{\dn   iast: guṇa} and {\dn deva: च}`])
    expect_saved(["velthuis"], "{options} --from velthuis", text, 0, [
      `notes:1: {\dn raama.h} would become {\dn deva: रामः} (velthuis)`,
      `notes:1: {\dn"siva} would become {\dn deva: शिव} (velthuis)`,
      `notes:2: {\dn   iast: guṇa} would become {\dn deva: गुण} (iast)`,
      "notes: 3 to convert, 1 unchanged, 0 left for you",
    ])

    bare = as_lines([`{\dn raama.h}, {\dn deva: च} and {\dn रामः}`])
    expect_saved(["velthuis"], "{options} --no-labels", bare, 0, [
      `notes:1: {\dn raama.h} would become {\dn रामः} (velthuis)`,
      `notes:1: {\dn deva: च} would become {\dn च} (deva)`,
      "notes: 2 to convert, 1 unchanged, 0 left for you",
    ])
  })
}

test "the exit code is the worst of the files', in any order" with scenarios {
  (files, exit_code) = each(("good", 0), ("notes good", 1), ("good notes", 1), ("gone notes", 2))
  with_notes(() => {
    write_file("good", `{{rAma}}`)
    expect run_command("--tables tables --to deva {files}").exit_code == exit_code
  })
}
