# Reviews

## 2027-01-07, at 1e8844a
**No bug found.**

What I tried, on the built program:
- About 100,000 random passages in the four sample schemes, with labels, headings, rule numbers and mixed line ends. Commentary and numbers were kept, and those without numbers were converted as a separate converter reads them. `--no-labels` output was stable on a second run, and read back as the same sounds. Answering every question left none open.
- Dots, dandas, citations, prolonged vowels, ḷ, breaks and TeX marks, by hand.
- Links, long and non-UTF-8 names, pipes, a byte-order mark, other encodings, a file cut short, four runs at once, an edit during a run, a kill, and a report to a full disk.
- 5,000 files (2 s), and 100 MB on one line (15 s with `--no-labels`).

### For the owner to decide
These follow README.md or NOTES.md, but could hurt. Each was seen with examples/schemes.txt and `--to deva`, unless it says otherwise. The first seven change the notes, and no backup is kept.

1. **A mistyped heading leaves the one before it in force.** `{{from: slp1}} {{guRa}} {{from hk}} {{guNa}}` turns the second heading into ऋरोम् ह्क्, and *guṇa* into गुङ, with exit code 0. `{{form: hk}}` is listed, but the passages under it are still converted as SLP1. Should either count as a heading that can't be used?
2. **A missing closing mark can turn commentary into Sanskrit,** and with `}` as that mark, TeX has many to stand in for it. `\footnote{See \skt{vfdDi and the notes on it}` becomes `\footnote{See \skt{deva: वृद्धि अन्द् त्हे नोतेस् ओन् इत्}`, with exit code 0.
3. **Citations of other forms are converted without warning.** `{{iko yaRaci 6.1.77 ff.}}` ends in `6.1.77 ऋऋ।`, `{{hk: agni 2.47 cd.}}` in `2.47 च्द्.`, and `{{hk: Mbh 1.1}}` becomes `ंभ् 1.1`.
4. **Punctuation is read as a sound, without warning, when only one table fits.** `{{kR^iShNa...atra}}` gives `कृष्ण..ऽत्र`, `{{"siva.tatra}}` gives `शिवटत्र`, and `{{k.r.s.na/"siva}}` gives `कृष्णँशिव`. In SLP1, `{{kfzRa || 1 ||}}` gives `कृष्ण ळ्ह्ळ्ह् 1 ळ्ह्ळ्ह्`, and `...` gives `॥।`.
5. **IAST with no accent and no label is read by your tables.** With only ITRANS, `{{chandas}}` becomes चन्दस्. That also happens to a passage that `--from iast --to iast --no-labels` counted as unchanged, and to one that lost its label while you had other tables.
6. **A Vedic ḷ can still become the vowel ऌ.** `{{iast: agnim īḷe}}` gives अग्निम् ईऌए, and the undeclared `{{vīḷvaṅga}}` gives वीऌवङ्ग.
7. **The space after an opening mark is dropped.** With `--open '{\dn' --close '}' --from velthuis`, `{\dn raama.h}` becomes `{\dndeva: रामः}`, which is another TeX command. Putting the space in the mark avoids that.
8. **`--no-labels --to iast` lists common words,** such as `{{hk: dharma}}` and `{{hk: bhavati}}`. That's the open question in NOTES.md. README.md's way around, a heading, doesn't help a ḷ between vowels: `{{iast: aḷa}}` and `{{a·ḷa}}` are listed even under `{{from: iast}}`.
9. **Repeating a run with `--from hk --no-labels` lists all that it converted.** `{{गुण}}` "doesn't fit its scheme", with exit code 1. The ticket calls that passage unchanged, but also says that what's listed without the option stays listed.
