# Notes

## Rules that must always hold
1. A converted passage reads back as exactly the sounds that I typed.
2. A passage is converted only if I labeled it, declared it by `--from` or decided it, or if every scheme that's tried and fits reads it the same way.
3. A passage that could be read in two ways, and that I haven't decided, is listed, with each reading unless it has a citation. Every listed passage stays byte for byte as I typed it, label and all, and `--no-labels` never takes one off the list.
4. My commentary and my rule numbers, even those inside a passage, are never altered by so much as a byte, whichever line ends a file has.
5. A heading stays as I typed it, and affects only the unlabeled passages between it and the next heading, in its own file. If it can't be used, as when it's mistyped, none of them is converted.
6. A decision only chooses among the readings that would have been listed. It never changes what happens to a passage that wasn't ambiguous.
7. `--questions` changes no file, and asks the same with `--no-labels` as without.
8. No run changes the file of tables or of decisions. A run with a mistake in either changes no file, and nor does one with a repeated option that isn't a switch.
9. A crash or a full disk leaves my notes as they were or fully converted, never half written.

## Other rules
These are the ones that neither SPEC.md nor README.md gives.

### Marks and labels
- The opening and closing marks have to differ, and neither can be part of the other, because with one mark for both ends, a single missing mark would turn commentary into a passage.
- A passage may span lines, but its opening mark is listed if another comes before it's closed. A closing mark by itself is commentary.
- A label is a name and a colon at the start of a passage, in either case. A passage whose label has no table, or doesn't fit it, is listed, and no other scheme is tried. So is one where a scheme's name comes after a tab or a line break, or has a space before its colon.
- A first word with a colon is a label, even if a table types a visarga as a colon. So `{{rAma: ca}}` is listed as declaring an unknown scheme, even with `--from`, and `{{deva:}}` is an empty passage. `{{mine: rAma: ca}}` converts.
- A passage's first word may come after spaces, line breaks or punctuation, so `{{[hk] rAma}}` is listed too. If two names fit, such as `hk` and `hk-old`, the longer one counts.
- Spaces before a passage's text or label aren't kept. All its other spaces and line breaks are.

### Headings
- A heading's names may also be parted by tabs, line breaks and no-break spaces. Their order doesn't matter, and one with only commas is `{{from:}}`.
- The names after an unknown label, which make it a heading, may include `iast` and `deva`. If its mark isn't closed, they end with their line, or at anything that a list of names can't have, as in `{{form: hk} and so`.
- Under a heading that can't be used, an unlabeled passage is listed for that even if it has no letters or has a citation. One whose label is misplaced is listed for its label.

### Reading a passage
- No reading is judged unlikely. `kRSNa` fits SLP1, as *kṇśṅa*, since grammarians write such things as *kṅiti* on purpose.
- IAST and Devanagari count as fitting only if they're declared or named by the heading, or the passage has a letter that isn't plain. IAST has to be in lower case.
- Inside a passage, `. , ; ! ? ( ) [ ] - – — “ ” … / + = * < > → √ °` pass through unless the table spells a sound with them, though a lone dot straight before a letter doesn't. The last dot of `...` does. Any other character that the table lacks, such as a colon or a straight quote, means that the scheme doesn't fit.
- Pitch accents aren't read: there are no sounds for udātta, anudātta and svarita.
- ॐ, nukta letters and joiners can't be read, so a Devanagari passage with one is listed. The sounds oṃ are written ओं.
- A passage with several problems is listed for one. A doubtful dot or ḷ comes after a citation or an ambiguity. Next is a bar that may be a danda, and then a 3 that follows a consonant or a change to the marks between numbers.

### Numbers
- Inside a passage, a rule number is a run of digits, with any punctuation between them and a full stop after them. Its digits are never changed to another script's.
- A passage is listed if a number in it touches a letter, directly or by a dot, as in `2.47ab` or `VI.1.77`. The exception is the 3 of a prolonged vowel, which may also come after a sign such as ṃ.
- My table reads what follows that 3 even if a rule number comes next, as in `devadatta3. 8.2.84`. If the sign is typed as punctuation, as in Velthuis `huu/3`, the 3 can't be told from a rule number. Then a full stop or a number after it gets the passage listed, and `huu3/` is the way around.
- A passage is also listed if a Roman numeral comes before a number, as in `I. 1. 1`, `VI 1.77` or `vi-1-77`. In lower case that takes a mark between them, other than an opening bracket, so `vi 1.4.58` and `vi (1.4.58)` are Sanskrit.
- In a citation, the spaces may be on either side of the full stop, as in `P . 6.1.77`, and inside the brackets, as in `2.47( a )`. A no-break space counts. A word begins after a space, punctuation or a danda other than ॥, so the last word of `Ch.Up. 6.1` is `Up`, but `kR^I 6.116` has no word `I`. A 3 straight after a letter isn't part of a citation.
- A passage is listed if converting would change the marks between two numbers. They may be part of one rule number, as in `8 | 4 | 68`, or dandas, as in `|| 1.1.1 || 23 ||`.

### What's saved
- A passage that has no letters stays exactly as it is. So does one that's labeled as the target script, unless `--no-labels` has it converted like any other. Then it may be listed like any other, as `{{deva: गुण्3}}` is.
- With `--no-labels`, a passage that's already just as it would be saved is unchanged even if it took `--from` or a decision to read it.
- Saving replaces the file. A symbolic link is followed, but another hard link to it keeps the old text.
- A file of notes that can't be read or saved is skipped, and so is the file of tables if it's named as notes.

### Questions and decisions
- In a spelling, a no-break space is a character like any other, and case matters.
- A file that's named twice counts twice in the questions.
- A question has a space before its closing mark if its spelling would run into that mark, as in `[[?: guNa [ca] ]]`.
- A decision needs its own label: `--from` doesn't give it one, and a heading among the decisions is a mistake. So is a decision with a citation, and any opening mark that isn't closed, even before `?:`.
- Of two decisions that give a spelling the same sounds, the first is used.

### Tables
- In a row of a table, a `#` by itself begins a comment. A spelling that has a `#` or ends with a comma has to be the last in its row, and one that has an `=` the only one, so that a comment, a list with commas or a second row isn't taken for spellings. One sound may have several rows.
