# Sanskrit Quotation Converter

This command is for a scholar who has typed Sanskrit in several keyboard schemes, such as Harvard-Kyoto and SLP1. It converts the passages that you've marked in your notes, in place, to accented Roman letters (IAST) or to Devanagari. It works out from your tables which scheme each passage was typed in. Where your schemes disagree, it leaves the passage alone and lists the readings.

## Running it
Build it with `stet build`, which writes tmp/main. Put `{{` and `}}` around each passage, and give it a file of tables and the script that you want. Here it converts a copy of the sample notes:

    $ cp examples/notes.txt tmp/notes.txt
    $ tmp/main --tables examples/schemes.txt --to deva tmp/notes.txt
    tmp/notes.txt:3: {{zivAdi}} is ambiguous
        hk: शिवादि
        slp1: षिवादि
    tmp/notes.txt: 6 converted, 0 unchanged, 1 left for you
    $ cat tmp/notes.txt
    1.1.1 {{deva: वृद्धिरादैच्}} gives the name {{deva: वृद्धि}} to three vowels.
    Compare {{deva: इको यणचि 6.1.77}}, and the paradigm of {{deva: रामः}}.
    The rule for {{zivAdi}} stems is 4.1.112.
    The first of the {{deva: शिवसूत्राणि}} is {{deva: अइउण्}}.

To settle a passage, declare its scheme, as in `{{hk: zivAdi}}`, and run it again, or see below for settling many at once. A converted passage keeps its marks and is labeled with its script, so a later run can take it to the other script. To leave the label off, see "Notes that you typeset".

| Option | What it does |
|-|-|
| `--tables FILE` | It names the file of your tables, and is required. |
| `--to iast`, `--to deva` | It names the script to convert to, and is required. |
| `--from SCHEME` | It declares this scheme for every passage that has no label and is under no heading. |
| `--questions` | It lists each ambiguous spelling once, in place of the report, and changes nothing. |
| `--decisions FILE` | It names the file of your answers to those questions. |
| `--open MARK`, `--close MARK` | They give your own marks, in place of `{{` and `}}`. |
| `--no-labels` | It leaves the `deva:` or `iast:` off converted passages. |
| `-n`, `--dry-run` | It shows each conversion and the schemes that fit, and changes nothing. |

An option that takes a value can be given only once, or the run stops before any change. You can name several files, which have to be UTF-8. No backup is kept, so begin with `--dry-run`. The exit code is 0 if no passage was left for you, 1 if some were, and 2 if an option, the tables, the decisions or a file couldn't be used. With `--questions`, 1 means that there's a question, and 0 that there's none.

## Settling many passages at once
A heading says which schemes a part of your notes is in, and a decision settles one spelling everywhere. Here's the whole round. First ask for the questions:

    $ cp examples/mixed.txt tmp/mixed.txt
    $ cat tmp/mixed.txt
    {{guNa}} is defined by {{adeG guNaH 1.1.2}}, and every {{dhAtu}} may take {{guNa}}.

    {{from: slp1}}
    These came from a digital edition: {{kartari Sap}} and {{guRa}}.
    {{from:}}

    {{guNa}} is blocked in some forms of a {{dhAtu}}.
    $ tmp/main --tables examples/schemes.txt --to deva --questions tmp/mixed.txt > tmp/questions.txt
    $ cat tmp/questions.txt
    {{?: guNa}} 3 left, first at tmp/mixed.txt:1
        hk, itrans: गुण
        slp1: गुङ
    {{?: dhAtu}} 2 left, first at tmp/mixed.txt:1
        hk, itrans: धातु
        slp1: द्हातु
    {{?: adeG guNaH 1.1.2}} 1 left, first at tmp/mixed.txt:1
        hk: अदेङ् गुणः 1.1.2
        slp1: अदेघ् गुङः 1.1.2

Answer them in any editor, by replacing each `?` with the scheme of the right reading, as in `{{hk: guNa}}`. Here that's `hk` each time, so `sed` can do it. Then convert:

    $ sed 's/{{?:/{{hk:/' tmp/questions.txt > tmp/decided.txt
    $ tmp/main --tables examples/schemes.txt --to deva --decisions tmp/decided.txt tmp/mixed.txt
    tmp/mixed.txt: 8 converted, 0 unchanged, 0 left for you
    $ cat tmp/mixed.txt
    {{deva: गुण}} is defined by {{deva: अदेङ् गुणः 1.1.2}}, and every {{deva: धातु}} may take {{deva: गुण}}.

    {{from: slp1}}
    These came from a digital edition: {{deva: कर्तरि शप्}} and {{deva: गुण}}.
    {{from:}}

    {{deva: गुण}} is blocked in some forms of a {{deva: धातु}}.

To see what's still open, give `--questions` and `--decisions` together. Save that list under another name, since `>` would empty your decisions before they're read.

**Headings.** `{{from: hk velthuis}}` names the schemes that you used from there to the next heading or the file's end. Names are in either case, parted by spaces or commas, and may include `iast` and `deva`.
- Under it, an unlabeled passage is still undeclared, but only those schemes are tried, along with IAST and Devanagari if it has a letter that isn't plain. So it can still be ambiguous, or be listed for a dot or a ḷ.
- A label wins over a heading, and a heading over `--from`. `{{from:}}` goes back to how the file began.
- A heading stays as you typed it, and isn't reported or counted. But one that names an unknown scheme, isn't closed or has its label misplaced is listed, and so is each unlabeled passage under it.
- So is one that's mistyped, such as `{{from hk}}` or `{{form: hk}}`. See "Where the text can't settle it".

**Questions.** A spelling is a passage's whole text, numbers included, with each run of spaces, tabs and line breaks as one space, and none at its ends. The most frequent in all the files comes first, and ties go by first appearance. Each has its readings in every scheme that was listed for it anywhere. A passage that's left for another reason isn't a question, so look at the report too.

**Decisions.** The file is marked as your notes are. Text outside the marks is ignored, and so is a passage that still begins with `?:`.
- `{{hk: guNa}}` settles each passage of that spelling that would be listed as ambiguous, provided that hk's reading is among those listed, even if hk itself isn't. Otherwise the passage stays ambiguous.
- A settled passage is treated as if it had that label, and a dry run shows `(decided)` in place of its schemes. So one that's decided as the script that you're converting to stays exactly as it is, unless `--no-labels` has it converted like any other.
- The run stops before any change, and names the line, if a decision isn't closed, has no known label, can't be read by its scheme, or gives a spelling other sounds than an earlier one did.
- The file is never changed. If it's named as notes, it's skipped.

## Notes that you typeset
With `--no-labels`, a converted passage is saved as just its new text, in either script.

    $ cp examples/paper.tex tmp/paper.tex
    $ cat tmp/paper.tex
    \skt{hk: guNa}, \skt{iast: vṛddhi}, \skt{kāraka} and \skt{hk: dharma}
    $ tmp/main --tables examples/schemes.txt --to iast --no-labels --open '\skt{' --close '}' -n tmp/paper.tex
    tmp/paper.tex:1: \skt{hk: guNa} would become \skt{guṇa} (hk)
    tmp/paper.tex:1: \skt{iast: vṛddhi} would become \skt{vṛddhi} (iast)
    tmp/paper.tex:1: \skt{hk: dharma} wouldn't read back the same once converted
    tmp/paper.tex: 2 to convert, 1 unchanged, 1 left for you

- The label that an earlier run added comes off too. A passage that's already just as it would be saved is unchanged.
- A heading, a passage with no letters and a listed passage stay as you typed them, label and all. Whatever is listed without the option is listed with it, and the questions are the same.

**A mark that ends with a letter.** With `--open '{\dn' --close '}'`, a converted passage is saved with exactly one space after the mark, as `{\dn deva: रामः}`, or `{\dn रामः}` with `--no-labels`. There's none if a line break would come next. Other marks get no space. A passage that already has the target's label is unchanged as usual, so `{\dndeva: रामः}` gets its space only with `--no-labels` or in the other script.

**A passage that needs its label is listed.** Without one, the next run has to work out what the passage is in. It takes plain letters for one of your schemes, so the IAST `dharma` would be *d·harma* in SLP1, and `chandas` would be *candas* in ITRANS. So a passage is left as you typed it unless its bare text would read back as the same sounds, under its heading and with no `--from` or decisions.
- What's listed: mostly IAST with no accent, if a table that's tried reads it in another way, or none fits it. So is IAST with a ḷ that may be ḻ, and a passage in either script under a heading that can't be used.
- The way around: put the passage under a heading that reads it rightly, such as `\skt{from: iast}` or `\skt{from: hk}`. In TeX, a heading can go in a comment, after a `%`. No heading helps a ḷ that may be ḻ.
- The limit: this goes by your tables and headings as they are now. If you change them, a bare passage in plain letters may be read in another way.

## Tables
One file holds them all. examples/schemes.txt has Harvard-Kyoto, ITRANS, Velthuis and SLP1. Keep only the schemes that you've used, since each extra one makes more passages ambiguous.

    # A row is a sound in IAST, and then the ways that you type it.
    [mine]
    a = a
    ā = A aa
    kṣ = x
    break = _

The longest spelling always wins, so `aa` is ā. A `break` has no sound, and keeps two spellings apart, as in `a_a`. A spelling can't have a digit in it, and a table can't be named `from`, `iast` or `deva`.

Besides the usual letters there are `ḻ` (ळ), `m̐` (candrabindu), `ẖ` (jihvāmūlīya), `ḫ` (upadhmānīya), `'` (avagraha), and the dandas `|` and `||`. In IAST, a raised dot parts two sounds that would otherwise read as one: `pra·uga` is प्रउग, and `prauga` is प्रौग.

A 3 straight after a vowel marks it as prolonged, and is no rule number. So your table reads a dot after it, and `{{slp1: devadatta3.}}` ends with a danda, while `{{slp1: sUtram 3.}}` keeps its full stop.

## Where the text can't settle it
These passages stay as you typed them and are listed, whichever script you convert to.

**A mistyped label or heading.** An unlabeled passage is listed if its first word, in either case, is `from` or the name of one of your tables, as in `{{hk rAma}}`. The word ends where no letter or digit follows. If it's `from`, that's a heading that can't be used, closed or not. So is an unknown label with only schemes' names after it, such as `{{form: hk}}`.
- The limit: this goes by form alone. Sanskrit that begins with a table's name is listed too. `iast` and `deva` don't count as that first word, so `{{deva datta}}` converts, and so does `{{iast rAma}}`. Other slips aren't noticed: `{{hkrAma}}`, `{{kh rAma}}`, `{{fromhk}}` and `{{form hk}}` are read as Sanskrit. `{{form: kh}}` and `{{form : hk}}` are listed, but not as headings, so the heading before them stays in force.
- The way around: put the label or the heading right. If the word is Sanskrit, label the passage, as in `{{hk: hk}}`. For the slips that aren't noticed, read a dry run first, since a good heading never shows in it.

**A dot straight before a letter.** `{{ziva.rAma}}` fits only SLP1, where the dot is a danda, but you may have left out a space. So an undeclared passage is listed if a table that fits it reads a lone dot before a letter as a whole spelling. If it's ambiguous, it's listed for that instead.
- The limit: a dot that follows another dot doesn't count, nor does one in a longer spelling. So if Velthuis is the only table that fits `rama.tatra`, that's read as *ramaṭatra*.
- The way around: if it's a danda, declare the scheme, by `{{slp1: rAmaH.sItA}}` or `--from`. If it's a full stop, add the space, since `{{hk: ziva.rAma}}` doesn't fit.

**A bar that may be a danda.** SLP1 reads `|` as ḻh, where your other schemes read a danda. So a passage is listed, even if it's declared or decided, if its table reads a bar as ḻh anywhere but straight between two vowels, as in `{{kfzRa || 1 ||}}`. If it's ambiguous, it's listed for that instead. A bar inside a rule number, as in `8|4|68`, isn't read.
- The limit: a bar between two vowels is always ḻh, as in `mI|uze`, even if you meant the danda of `ca|iti`.
- The way around: type a danda as that table has it, which in SLP1 is `.` or `..`. For ḻh, type `Lh`, which converts anywhere.

**A citation.** A passage is listed as having letters against a number, even if it's declared or ambiguous, when it has one of these. Spaces include tabs and line breaks.

| Example | Form |
|-|-|
| `RV 1.1.1`, `P. 6.1.77` | a word of plain capitals, and then only spaces, or a full stop and spaces, before a number |
| `Mbh. 1.1` | a word of up to four plain letters that begins with a capital, and then only a full stop and spaces, before a number |
| `2.47(a)`, `2.47 [b]`, `2.47 cd` | `a`, `b`, `c`, `d`, `ab` or `cd` after a number and any spaces, either alone in round or square brackets or at the end of the passage |

- The limit: this goes by form alone. Sanskrit of that form is listed too, such as SLP1 `BU 1.3.1`, and so is a passage that would get that form in IAST, such as `8.4.68 अ`, since it wouldn't read back. A citation of any other form is converted as Sanskrit, such as `pA. 1.1.1`, `Mbh 1.1`, `RV (1.1.1)` or `(2.47 a)`.
- The way around: put the citation, or just the number, outside the marks, as in `{{slp1: BU}} 1.3.1`.

**A blank line before the closing mark.** The opening mark is listed as not closed, since what follows may be commentary. In notes, a line ends with LF, CR LF or a CR by itself, in any mix. Each counts once for line numbers, shows as one space in the report, and is saved as you typed it.
- The limit: CR CR LF is two line ends, and so a blank line. If a closing mark is missing, and a stray one comes before any blank line or opening mark, all that's between is still taken for a passage. In the file of tables, a CR by itself doesn't end a line.
- The way around: close the passage before the blank line, and give each paragraph of a long quotation its own marks. Save the tables with LF or CR LF.

**A ḷ that may be ḻ.** Vedic editions print `īḷe` for ईळे, but in IAST ḷ is the vowel ऌ. So an undeclared passage that's read as IAST is listed if a ḷ comes straight after a vowel, and straight before a vowel or h.
- The limit: any other ḷ is the vowel, as in `kḷpta`, `gamḷ`, `ṛḷk` or `ī·ḷe`. So is every ḷ in a passage that's declared as `iast`, by `--from` or by a label, even one that an earlier run added.
- The way around: for the consonant, type ḻ, as in `{{agnim īḻe}}`. For the vowel, declare the passage as `iast`.

## Other limits
These change your notes without a warning, so look for them in a dry run.
- **Markup is read as Sanskrit.** `{{hk: <b>guNa</b>}}` becomes `<ब्>गुण</ब्>`, and TeX's `~` and a straight `'` are read as sounds. Keep markup outside the marks.
- **So is punctuation that a table spells a sound with.** The `/` of Velthuis `k.r.s.na/"siva` becomes a candrabindu, and SLP1's `...` becomes `॥।`.
- **`}` is a risky closing mark in TeX.** If you leave one out, the next stands in for it, so `\footnote{See \skt{vfdDi and the notes on it}` has its English converted too.
- **An opening mark is found as early as it can be.** With `[[` and `]]` as the marks, `[[[kfzRa]]]` becomes `[[deva: [कृष्ण]]]`. Put a space after the outer bracket.
- **Only this run's decisions are skipped.** `--decisions round2.txt *.txt` converts round1.txt as notes, and then it settles nothing. Keep decisions in another folder.
- **A row's left side may be any word in IAST.** So `visarga = :` makes a colon spell the word *visarga*. Write `ḥ = :`.
- **`--no-labels` respells a passage that's already in the target script.** `{{mahā·bhāṣya}}` loses its raised dot, and `{{deva: राम्औ}}` becomes `{{रामौ}}`.

These get in your way, but harm no notes.
- **A second run with `--from hk --no-labels` lists what the first converted,** since `{{गुण}}` is then declared as hk and doesn't fit. Leave out `--from` the second time.
- **Answered questions don't always work as decisions.** If a mark has a line break or a tab, the questions show a space there, and your answers are ignored unless you put the marks right. If the name of a file of notes has the opening mark in it, as `notes [2003].txt` has `[`, the run stops until you take that name out of the decisions.

## What's proved
The compiler proves these for all notes and tables, in any run that finishes. Where one says "recognized" or "noticed", that part is only tested.

- **Your commentary,** which is all that's outside the passages, is never changed. A passage never reaches over a mark or a blank line, and every opening mark that's closed before either begins a passage or a heading.
- **Your rule numbers** that are recognized are kept byte for byte, in their places, and no table ever reads a digit.
- **Both scripts** read back any sounds that are written in them as the same sounds.
- **A table** is read by its longest spelling, and each spelling stands for the sounds on the left of its row.
- **A declared passage** is converted only by the scheme that it names.
- **An undeclared passage** that you haven't decided is converted only if some scheme or script fits it, and no table of yours reads it in another way. Under a heading, only the tables that it names count.
- **An ambiguous passage** that you haven't decided stays as you typed it. It's listed with each reading, unless it's listed for its label, its heading or letters against a number.
- **A decision** affects only an ambiguous passage, and can only choose a reading that would have been listed.
- **A heading** that's recognized stays as you typed it, and narrows the schemes for just the unlabeled passages between it and the next one. If it can't be used, none of them is converted.
- **A doubtful dot or ḷ** that's noticed keeps a passage from being converted, unless you declare or decide it. A stray bar that's noticed does so even then.
- **A clear passage** is converted, unless it needs no work, has one of the problems that are described above, or fails the check below.
- **`--no-labels`** keeps every listed passage listed, for the same reason. It saves a passage as it would have been, less its label and the spaces after that.
- **The space after the opening mark** is exactly one, or else a line break, in a converted passage whose mark is noticed to end with a letter. Other marks get no space.
- **The file that's saved** is the converted text of what the file held. A dry run and `--questions` write no file, and the file of decisions is skipped if it's recognized among the notes.
- **The report** has every passage that was left for you, unless there's an error or you ask for the questions.

## What's checked on every conversion
Each new passage is read again before it's saved, as a later run with no `--from` or decisions would read it. It has to give the same sounds, the same numbers, and the same marks between the parts of a number such as `8 | 4 | 68`. Otherwise it's left and listed. With `--no-labels`, that's done both with the label and without it. A passage that counts as unchanged may not get this check.

## What's only tested
These are tried on examples and on generated input, so a rare mistake could remain.

- **The sample tables** are compared with a chart of each scheme. Both were written from memory, and weren't compared with another converter.
- **The letters' shapes** in each script are tested, and so is refusing a character that a script doesn't have.
- **Recognizing** a letter, a line end, a label's name, a full stop, a heading and its names, and the 3 of a prolonged vowel is tested.
- **Noticing** a mistyped label or heading, a citation, letters that touch a number, a doubtful dot or ḷ, a stray bar, and a mark that ends with a letter is tested.
- **Reading your files** of tables and decisions is tested, and so are working out a passage's spelling and telling that two names are one file.
- **What's printed** is tested for its wording, its counts, the list of questions, and that a dry run shows what would be saved. So is the exit code for several files.
- **The check above** is tested to pass any two sounds side by side, and bare Devanagari under any usable heading. It's also tested that a later `--from` can't misread a bare passage.
- **A repeated option** is tested to stop the run before any change.
- **A crash, a power cut or a full disk** is simulated, and has to leave the old notes or the new ones. Two runs at once have to take turns.

## How long it takes
These times were measured with examples/schemes.txt and `--to deva`, on an Intel Xeon server. Each file had a million lines of about 100 bytes.

| Each line has | Option | Time | Memory |
|-|-|-|-|
| `{{slp1: iko yaRaci}}` and `{{hk: vRddhir Adaic 1.1.1}}` | none | 5 s | 1.0 GB |
| the same | `--no-labels` | 9 s | 0.9 GB |
| a different ambiguous spelling, from `{{guNa 1}}` to `{{guNa 1000000}}` | `--questions` | 5 s | 0.8 GB |
| the same | `--decisions`, with an answer for each | 6 s | 0.7 GB |

## Finding your way in the code
src/main.stet reads the options and the files, and src/notes.stet goes through the passages and headings of one file. Start with `convert` in src/passages.stet, which has the last word on a passage and shows its three steps. Each module begins by saying what it's for, and has its tests beside it. The tests in src/runs/ run the whole command on a simulated machine, and the scripts in test/ run the built program. NOTES.md has the rules that aren't given here.

Before you commit a change, run `stet prove --thorough` and `stet test --thorough --scripts`.
