// Passages that are left, because their text can't settle what was meant.
import server/scenarios { write_file }
import ../main { as_lines, expect_report, expect_saved, with_notes }

test "a label without its colon isn't converted as Sanskrit" with scenarios {
  with_notes(() => {
    text = as_lines([`{{hk rAma}} {{SLP1; guRa}} {{zz: rAma}}`, `{{deva datta}} {{hk: hk}}`])
    expect_saved(["hk", "slp1"], "--to deva --from hk", text, 1, [
      `notes:1: {{hk rAma}} needs "hk:" straight after its opening mark`,
      `notes:1: {{SLP1; guRa}} needs "slp1:" straight after its opening mark`,
      `notes:1: {{zz: rAma}} declares zz, which has no table`,
      `notes:2: {{deva datta}} would become {{deva: देव दत्त}} (hk)`,
      `notes:2: {{hk: hk}} would become {{deva: ह्क्}} (hk)`,
      "notes: 2 to convert, 0 unchanged, 3 left for you",
    ])
  })
}

test "a missing space after a full stop doesn't pick the scheme" with scenarios {
  with_notes(() => {
    text = "\{\{iti bhAvaH.atha zabdaH}}\n\{\{pA.sU.}}\n"
      + "\{\{slp1: rAmaH.sItA}}\n\{\{Bavati. tfptiH}}\n"
    expect_report(["hk", "slp1"], "--to deva -n", text, 1, [
      `notes:1: {{iti bhAvaH.atha zabdaH}} has a dot straight before a letter, which may be a full stop`,
      `notes:2: {{pA.sU.}} has a dot straight before a letter, which may be a full stop`,
      `notes:3: {{slp1: rAmaH.sItA}} would become {{deva: रामः।सीता}} (slp1)`,
      `notes:4: {{Bavati. tfptiH}} would become {{deva: भवति। तृप्तिः}} (slp1)`,
      "notes: 2 to convert, 0 unchanged, 2 left for you",
    ])

    dotted = "\{\{k.r.s.na}}\n\{\{\"si.s.ta}}\n\{\{ziva.rAma}}\n"
    expect_report(["hk", "velthuis", "slp1"], "--to iast -n", dotted, 1, [
      `notes:1: {{k.r.s.na}} is ambiguous`,
      "    velthuis: kṛṣṇa",
      "    slp1: k|r|s|na",
      `notes:2: {{"si.s.ta}} would become {{iast: śiṣṭa}} (velthuis)`,
      `notes:3: {{ziva.rAma}} has a dot straight before a letter, which may be a full stop`,
      "notes: 1 to convert, 0 unchanged, 2 left for you",
    ])
  })
}

test "a Vedic ḷ doesn't become a vowel" with scenarios {
  with_notes(() => {
    text = "\{\{agnim īḷe}}\n\{\{mīḷhuṣe}}\n\{\{agnim īḻe}}\n\{\{iast: īḷe}}\n"
      + "\{\{kḷpta gamḷ ṛḷk}}\n"
    expect_report(["hk"], "--to deva -n", text, 1, [
      `notes:1: {{agnim īḷe}} has a ḷ that may be the consonant ḻ`,
      `notes:2: {{mīḷhuṣe}} has a ḷ that may be the consonant ḻ`,
      `notes:3: {{agnim īḻe}} would become {{deva: अग्निम् ईळे}} (iast)`,
      `notes:4: {{iast: īḷe}} would become {{deva: ईऌए}} (iast)`,
      `notes:5: {{kḷpta gamḷ ṛḷk}} would become {{deva: कॢप्त गमॢ ऋऌक्}} (iast)`,
      "notes: 3 to convert, 0 unchanged, 2 left for you",
    ])

    expect_report(["hk"], "--to iast", "\{\{mṛḷa}}\n", 1, [
      `notes:1: {{mṛḷa}} has a ḷ that may be the consonant ḻ`,
      "notes: 0 converted, 0 unchanged, 1 left for you",
    ])
  })
}

test "a bar that may be a danda doesn't become ḻh, even if it's declared or decided"
    with scenarios {
  with_notes(() => {
    write_file("decided", as_lines([`{{slp1: iti |}}`]))
    text = as_lines([
      `{{kfzRa || 1 ||}}`,
      `{{slp1: rAmaH|sItA}}`,
      `{{rAma | sItA}}`,
      `{{iti |}}`,
      `{{slp1: mI|uze}} {{slp1: Lh}} {{hk: rAma ||}}`,
    ])
    expect_saved(["hk", "slp1"], "--to deva --decisions decided", text, 1, [
      `notes:1: {{kfzRa || 1 ||}} has a bar that may be a danda`,
      `notes:2: {{slp1: rAmaH|sItA}} has a bar that may be a danda`,
      `notes:3: {{rAma | sItA}} is ambiguous`,
      "    hk: राम । सीता",
      "    slp1: राम ळ्ह् सीता",
      `notes:4: {{iti |}} has a bar that may be a danda`,
      `notes:5: {{slp1: mI|uze}} would become {{deva: मीळ्हुषे}} (slp1)`,
      `notes:5: {{slp1: Lh}} would become {{deva: ळ्ह्}} (slp1)`,
      `notes:5: {{hk: rAma ||}} would become {{deva: राम ॥}} (hk)`,
      "notes: 3 to convert, 0 unchanged, 4 left for you",
    ])
  })
}

test "a citation isn't converted as Sanskrit" with scenarios {
  with_notes(() => {
    cited = "\{\{iko yaNaci (P. 6.1.77)}}\n\{\{slp1: agnim ILe RV 1.1.1}}\n"
      + "\{\{hk: jayam Mbh. 1.1}}\n\{\{hk: te 2.47(a)}}\n\{\{hk: te 2.47 cd}}\n"
      + "\{\{hk: te 2.47 [b] ca}}\n"
    expect_report(["hk", "slp1"], "--to deva", cited, 1, [
      `notes:1: {{iko yaNaci (P. 6.1.77)}} has letters against the number 6.1.77`,
      `notes:2: {{slp1: agnim ILe RV 1.1.1}} has letters against the number 1.1.1`,
      `notes:3: {{hk: jayam Mbh. 1.1}} has letters against the number 1.1`,
      `notes:4: {{hk: te 2.47(a)}} has letters against the number 2.47`,
      `notes:5: {{hk: te 2.47 cd}} has letters against the number 2.47`,
      `notes:6: {{hk: te 2.47 [b] ca}} has letters against the number 2.47`,
      "notes: 0 converted, 0 unchanged, 6 left for you",
    ])

    sanskrit = "\{\{slp1: kartari Sap 3.1.68}}\n\{\{hk: pA. 1.1.1}}\n\{\{hk: 8.4.68 a a}}\n"
      + "\{\{hk: AdezaH. 1.1.56 ca}}\n"
    expect_report(["hk", "slp1"], "--to deva -n", sanskrit, 0, [
      `notes:1: {{slp1: kartari Sap 3.1.68}} would become {{deva: कर्तरि शप् 3.1.68}} (slp1)`,
      `notes:2: {{hk: pA. 1.1.1}} would become {{deva: पा. 1.1.1}} (hk)`,
      `notes:3: {{hk: 8.4.68 a a}} would become {{deva: 8.4.68 अ अ}} (hk)`,
      `notes:4: {{hk: AdezaH. 1.1.56 ca}} would become {{deva: आदेशः. 1.1.56 च}} (hk)`,
      "notes: 4 to convert, 0 unchanged, 0 left for you",
    ])
  })
}

test "a danda after a prolonged vowel isn't saved as a full stop" with scenarios {
  with_notes(() => {
    text = as_lines([
      `{{slp1: AgacCa devadatta3.}}`,
      `{{ehi devadatta3.}}`,
      `{{hk: devadatta3.}}`,
      `{{slp1: sUtram 3.}}`,
      `{{slp1: devadatta3. ehi 8.2.84.}}`,
    ])
    expect_saved(["hk", "slp1"], "--to deva", text, 1, [
      `notes:1: {{slp1: AgacCa devadatta3.}} would become {{deva: आगच्छ देवदत्त3।}} (slp1)`,
      `notes:2: {{ehi devadatta3.}} is ambiguous`,
      "    hk: एहि देवदत्त3.",
      "    slp1: एहि देवदत्त3।",
      `notes:3: {{hk: devadatta3.}} would become {{deva: देवदत्त3.}} (hk)`,
      `notes:4: {{slp1: sUtram 3.}} would become {{deva: सूत्रम् 3.}} (slp1)`,
      `notes:5: {{slp1: devadatta3. ehi 8.2.84.}} would become {{deva: देवदत्त3। एहि 8.2.84.}} (slp1)`,
      "notes: 4 to convert, 0 unchanged, 1 left for you",
    ])

    expect_saved(["hk", "slp1"], "--to iast", `{{slp1: devadatta3.}}`, 0, [
      `notes:1: {{slp1: devadatta3.}} would become {{iast: devadatta3|}} (slp1)`,
      "notes: 1 to convert, 0 unchanged, 0 left for you",
    ])
  })
}

test "a rule number, a prolonged vowel's 3 and a citation are told apart" with scenarios {
  with_notes(() => {
    text = as_lines([
      `{{hk: a a 8 | 4 | 68}} {{slp1: iti 8|4|68}}`,
      `{{hk: guN3}} {{hk: o3m}} {{hk: rAma I. 1. 1}} {{hk: vi 1.4.58}}`,
      `{{slp1: devadatta3. 8.2.84}} {{slp1: hU~3.}}`,
    ])
    expect_report(["hk", "slp1"], "--to deva -n", text, 1, [
      `notes:1: {{hk: a a 8 | 4 | 68}} has marks between numbers that may be part of a rule number`,
      `notes:1: {{slp1: iti 8|4|68}} would become {{deva: इति 8|4|68}} (slp1)`,
      `notes:2: {{hk: guN3}} has letters against the number 3`,
      `notes:2: {{hk: o3m}} would become {{deva: ओ3म्}} (hk)`,
      `notes:2: {{hk: rAma I. 1. 1}} has letters against the number 1.`,
      `notes:2: {{hk: vi 1.4.58}} would become {{deva: वि 1.4.58}} (hk)`,
      `notes:3: {{slp1: devadatta3. 8.2.84}} would become {{deva: देवदत्त3। 8.2.84}} (slp1)`,
      `notes:3: {{slp1: hU~3.}} would become {{deva: हूँ3।}} (slp1)`,
      `notes: 5 to convert, 0 unchanged, 3 left for you`,
    ])
  })
}
