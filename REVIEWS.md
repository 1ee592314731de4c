# Reviews

## 2027-01-07, at 1e8844a
**No bug found.**

What I tried, on the built program:
- About 100,000 random passages in the four sample schemes, with labels, headings, rule numbers and mixed line ends. Commentary and numbers were kept, and those without numbers were converted as a separate converter reads them. `--no-labels` output was stable on a second run, and read back as the same sounds. Answering every question left none open.
- Dots, dandas, citations, prolonged vowels, ḷ, breaks and TeX marks, by hand.
- Links, long and non-UTF-8 names, pipes, a byte-order mark, other encodings, a file cut short, four runs at once, an edit during a run, a kill, and a report to a full disk.
- 5,000 files (2 s), and 100 MB on one line (15 s with `--no-labels`).

### For the owner to decide
These follow README.md or NOTES.md, but could hurt. Each was seen with examples/schemes.txt and `--to deva`, unless it says otherwise. The first seven change the notes, and no backup is kept.

1. **A mistyped heading leaves the one before it in force.** `{{from: slp1}} {{guRa}} {{from hk}} {{guNa}}` turns the second heading into ऋरोम् ह्क्, and *guṇa* into गुङ, with exit code 0. `{{form: hk}}` is listed, but the passages under it are still converted as SLP1. Should either count as a heading that can't be used?
2. **A missing closing mark can turn commentary into Sanskrit,** and with `}` as that mark, TeX has many to stand in for it. `\footnote{See \skt{vfdDi and the notes on it}` becomes `\footnote{See \skt{deva: वृद्धि अन्द् त्हे नोतेस् ओन् इत्}`, with exit code 0.
3. **Citations of other forms are converted without warning.** `{{iko yaRaci 6.1.77 ff.}}` ends in `6.1.77 ऋऋ।`, `{{hk: agni 2.47 cd.}}` in `2.47 च्द्.`, and `{{hk: Mbh 1.1}}` becomes `ंभ् 1.1`.
4. **Punctuation is read as a sound, without warning, when only one table fits.** `{{kR^iShNa...atra}}` gives `कृष्ण..ऽत्र`, `{{"siva.tatra}}` gives `शिवटत्र`, and `{{k.r.s.na/"siva}}` gives `कृष्णँशिव`. In SLP1, `{{kfzRa || 1 ||}}` gives `कृष्ण ळ्ह्ळ्ह् 1 ळ्ह्ळ्ह्`, and `...` gives `॥।`.
5. **IAST with no accent and no label is read by your tables.** With only ITRANS, `{{chandas}}` becomes चन्दस्. That also happens to a passage that `--from iast --to iast --no-labels` counted as unchanged, and to one that lost its label while you had other tables.
6. **A Vedic ḷ can still become the vowel ऌ.** `{{iast: agnim īḷe}}` gives अग्निम् ईऌए, and the undeclared `{{vīḷvaṅga}}` gives वीऌवङ्ग.
7. **The space after an opening mark is dropped.** With `--open '{\dn' --close '}' --from velthuis`, `{\dn raama.h}` becomes `{\dndeva: रामः}`, which is another TeX command. Putting the space in the mark avoids that.
8. **`--no-labels --to iast` lists common words,** such as `{{hk: dharma}}` and `{{hk: bhavati}}`. That's the open question in NOTES.md. README.md's way around, a heading, doesn't help a ḷ between vowels: `{{iast: aḷa}}` and `{{a·ḷa}}` are listed even under `{{from: iast}}`.
9. **Repeating a run with `--from hk --no-labels` lists all that it converted.** `{{गुण}}` "doesn't fit its scheme", with exit code 1. The ticket calls that passage unchanged, but also says that what's listed without the option stays listed.

## 2027-01-07, at 8007e6c
**Two small bugs found.** Examples use examples/schemes.txt and `--to deva`, unless they say otherwise.

What I tried, on the built program, where the review above didn't look:
- About 600,000 random passages, in 4,000 random sets of tables and 18 pairs of marks. Commentary and digits were kept, a dry run showed what was saved, and a second run changed nothing. Each list of questions was answered and passed back.
- Repeated and malformed options, marks with line breaks, HTML and TeX inside a passage, punctuation around a prolonged vowel, and two rounds of decisions.
- Hard links, a folder as notes, and a save that fails halfway, which left the notes whole. Being root, I couldn't try a file that I may not write.
- Single passages of up to 10 MB, 200 tables, and 3,000 files with 300,000 decisions. Each took about 2 s or less.

### Bugs
1. **A danda after a prolonged vowel is saved as a full stop.**
   - Input: `{{slp1: AgacCa devadatta3.}}`
   - Right: `{{deva: आगच्छ देवदत्त3।}}`. SLP1's dot is a danda, and rule 1 of NOTES.md keeps every sound. A full stop may belong to a rule number, but this 3 marks the vowel, which is most often prolonged at a sentence's end. `devadatta.`, `devadatta3 .` and `devadatta3..` all get their dandas.
   - Seen: `{{deva: आगच्छ देवदत्त3.}}`, with exit code 0. IAST loses the danda too.
   - Likewise, the undeclared `{{ehi devadatta3.}}` is converted, though it has two readings. By rule 3 it should be listed, as `{{ehi devadatta.}}` is. (A row of src/rule_numbers.tests expects this `3.` to stay together.)
2. **The list of questions, once answered, doesn't always work as decisions.** No notes are harmed.
   - Input: `--open $'<sa>\n' --close $'\n</sa>'`, and notes with the lines `<sa>`, `guNa` and `</sa>`. Save the `--questions`, replace `?` with `hk`, and pass that as `--decisions`.
   - Right: the passage becomes गुण, as in README.md's round. These marks work for converting, and the questions are meant to be in your marks.
   - Seen: the question is `<sa> ?: guNa </sa>`, with spaces for the marks' line breaks. The answer is ignored without a word, and the passage stays ambiguous.
   - With `--open [ --close ]` and `[guNa]` in a file named `notes [2003].txt`, the same round stops with exit code 2. The `[2003]` in the question's place is refused as a decision with no scheme.

### For the owner to decide
README.md and NOTES.md allow these, but they could hurt. Each changes a file without warning. The numbers go on from the list above.

10. **A repeated option silently replaces the earlier one.** `--tables hk.txt --tables slp1.txt` tries only SLP1, so the ambiguous `{{guNa}}` and `{{dhAtu}}` are saved as गुङ and द्हातु, with exit code 0. `--from hk --from slp1` does the same. Of two `--decisions`, only the last counts. Many commands work this way, but here the original is lost. Should a repeat be refused?
11. **An earlier round's decisions can be converted as notes.** With `--decisions round2.txt *.txt`, round1.txt's `{{hk: guNa}}` becomes `{{deva: गुण}}`, and no longer settles anything.
12. **Markup inside a passage is read as Sanskrit.** `{{kṛṣṇa<br>ca}}` gives `कृष्ण<ब्र्>च`, and `{{hk: <b>guNa</b>}}` gives `<ब्>गुण</ब्>`. TeX's tie in `{{hk: iko~yaNaci}}` gives इकोँयणचि, and the quotes in `{{hk: 'guNa'}}` give ऽगुणऽ.
13. **A row's left side may be any word in IAST letters.** A table has the keyword `break`, so `visarga = :` is a natural slip. It's accepted, and `{{hk: rAma: ca}}` gives रामविसर्ग च.
14. **`--no-labels` respells a passage that's already in the target script.** With `--to iast`, `{{mahā·bhāṣya}}` loses its raised dot. With `--to deva`, a stem and ending that are shown apart, `{{deva: राम्औ}}`, are joined as `{{रामौ}}`.
15. **A bracket of the commentary can be drawn into a passage.** With `--open '[[' --close ']]'`, `[[[kfzRa]]]` becomes `[[deva: [कृष्ण]]]`.
