// Headings, which name the schemes of the passages under them.
import server/scenarios { CommandResult, run_command, write_file }
import ../main { as_lines, expect_report, expect_saved, with_notes }

test "a heading narrows the schemes that are tried" with scenarios {
  with_notes(() => {
    text = as_lines([
      `{{guNa}} comes before any heading.`,
      `{{from: hk}}`,
      `{{guNa}} and {{slp1: guRa}} and {{dhātu}}, but {{aadaic.h}}`,
      `{{FROM: slp1, itrans}}`,
      `{{vfdDi}} and {{dhAtu}} and {{pA.sU.}}`,
      `{{from:}}`,
      `{{guNa}} again.`,
    ])
    expect_report(["hk", "itrans", "velthuis", "slp1"], "--to deva -n", text, 1, [
      `notes:1: {{guNa}} is ambiguous`,
      "    hk, itrans: गुण",
      "    slp1: गुङ",
      `notes:3: {{guNa}} would become {{deva: गुण}} (hk)`,
      `notes:3: {{slp1: guRa}} would become {{deva: गुण}} (slp1)`,
      `notes:3: {{dhātu}} would become {{deva: धातु}} (iast)`,
      `notes:3: {{aadaic.h}} doesn't fit its scheme`,
      "    hk can't read .",
      `notes:5: {{vfdDi}} would become {{deva: वृद्धि}} (slp1)`,
      `notes:5: {{dhAtu}} is ambiguous`,
      "    itrans: धातु",
      "    slp1: द्हातु",
      `notes:5: {{pA.sU.}} has a dot straight before a letter, which may be a full stop`,
      `notes:7: {{guNa}} is ambiguous`,
      "    hk, itrans: गुण",
      "    slp1: गुङ",
      "notes: 4 to convert, 0 unchanged, 5 left for you",
    ])
  })
}

test "a heading wins over --from, in its own file, even if it can't be used" with scenarios {
  with_notes(() => {
    write_file("a.txt", as_lines([
      `{{Sap}}`,
      `{{from: hk}} {{Sap}}`,
      `{{from: hk velthius}} {{ca}} {{hk: ca}}`,
      `{{from:}} {{Sap}}`,
      `{{from: itrans}`,
      `{{ca}}`,
      `{{from : hk}} {{ca}}`,
      `{{from: hk}}`,
    ]))
    write_file("b.txt", as_lines([`{{Sap}}`]))
    expect run_command("--tables tables --to iast --from slp1 -n a.txt b.txt") == CommandResult {
      exit_code: 1,
      stdout: as_lines([
        `a.txt:1: {{Sap}} would become {{iast: śap}} (slp1)`,
        `a.txt:2: {{Sap}} would become {{iast: ṣap}} (hk)`,
        `a.txt:3: {{from: hk velthius}} declares velthius, which has no table`,
        `a.txt:3: {{ca}} is under a heading that can't be used`,
        `a.txt:3: {{hk: ca}} would become {{iast: ca}} (hk)`,
        `a.txt:4: {{Sap}} would become {{iast: śap}} (slp1)`,
        `a.txt:5: {{ isn't closed before the next passage or the end of its paragraph`,
        `a.txt:6: {{ca}} is under a heading that can't be used`,
        `a.txt:7: {{from : hk}} needs "from:" straight after its opening mark`,
        `a.txt:7: {{ca}} is under a heading that can't be used`,
        "a.txt: 4 to convert, 0 unchanged, 6 left for you",
        `b.txt:1: {{Sap}} would become {{iast: śap}} (slp1)`,
        "b.txt: 1 to convert, 0 unchanged, 0 left for you",
      ]),
    }
  })
}

test "a mistyped heading doesn't leave the one before it in force" with scenarios {
  with_notes(() => {
    text = as_lines([
      `{{from: slp1}} {{guRa}}`,
      `{{from hk}} {{guNa}} {{hk: guNa}}`,
      `{{from: slp1}} {{Sap}}`,
      `{{form: hk}} {{guNa}}`,
      `{{from:}} {{ca}}`,
      `{{From hk}`,
      `{{ca}}`,
    ])
    expect_saved(["hk", "slp1"], "--to deva", text, 1, [
      `notes:1: {{guRa}} would become {{deva: गुण}} (slp1)`,
      `notes:2: {{from hk}} needs "from:" straight after its opening mark`,
      `notes:2: {{guNa}} is under a heading that can't be used`,
      `notes:2: {{hk: guNa}} would become {{deva: गुण}} (hk)`,
      `notes:3: {{Sap}} would become {{deva: शप्}} (slp1)`,
      `notes:4: {{form: hk}} declares form, which has no table`,
      `notes:4: {{guNa}} is under a heading that can't be used`,
      `notes:5: {{ca}} would become {{deva: च}} (hk, slp1)`,
      `notes:6: {{ isn't closed before the next passage or the end of its paragraph`,
      `notes:7: {{ca}} is under a heading that can't be used`,
      "notes: 4 to convert, 0 unchanged, 6 left for you",
    ])
  })
}

test "a mistyped heading is told from a mistyped label, and from what fits no scheme"
    with scenarios {
  with_notes(() => {
    text = as_lines([
      `{{Pāṇini}}`,
      `{{[hk] rAma}} {{iast : rāma}}`,
      `{{form: iast}} {{ca}} {{from:}}`,
      `{{form: hk} and so {{ca}}`,
      `{{from: hk}} {{form: kh}} {{guNa}}`,
    ])
    expect_report(["hk", "slp1"], "--to deva -n", text, 1, [
      `notes:1: {{Pāṇini}} fits no scheme`,
      "    hk can't read P",
      "    slp1 can't read ā (U+0101)",
      "    iast can't read P",
      "    deva can't read P",
      `notes:2: {{[hk] rAma}} needs "hk:" straight after its opening mark`,
      `notes:2: {{iast : rāma}} needs "iast:" straight after its opening mark`,
      `notes:3: {{form: iast}} declares form, which has no table`,
      `notes:3: {{ca}} is under a heading that can't be used`,
      `notes:4: {{ isn't closed before the next passage or the end of its paragraph`,
      `notes:4: {{ca}} is under a heading that can't be used`,
      `notes:5: {{form: kh}} declares form, which has no table`,
      `notes:5: {{guNa}} would become {{deva: गुण}} (hk)`,
      `notes: 1 to convert, 0 unchanged, 8 left for you`,
    ])
  })
}
