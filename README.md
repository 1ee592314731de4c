# Sanskrit Quotation Converter

Converts the marked Sanskrit passages in your notes, in place, from keyboard schemes such as Harvard-Kyoto to accented Roman letters (IAST) or Devanagari. It works out which scheme each passage was typed in. Where your schemes disagree, it leaves the passage alone and lists the readings.

## Running it
Build it with `stet build`, which writes tmp/main. Then try it on a copy of the sample notes:

    $ cp examples/notes.txt tmp/notes.txt
    $ tmp/main --tables examples/schemes.txt --to deva tmp/notes.txt
    tmp/notes.txt:3: {{zivAdi}} is ambiguous
        hk: शिवादि
        slp1: षिवादि
    tmp/notes.txt: 6 converted, 0 unchanged, 1 left for you
    $ cat tmp/notes.txt
    1.1.1 {{deva: वृद्धिरादैच्}} gives the name {{deva: वृद्धि}} to three vowels.
    Compare {{deva: इको यणचि 6.1.77}}, and the paradigm of {{deva: रामः}}.
    The rule for {{zivAdi}} stems is 4.1.112.
    The first of the {{deva: शिवसूत्राणि}} is {{deva: अइउण्}}.

To settle a passage, declare its scheme, as in `{{hk: zivAdi}}`, and run it again. A converted passage keeps its marks and is labeled with its script, so a later run can take it to the other script.

| Option | |
|-|-|
| `--tables FILE` | your tables |
| `--to iast`, `--to deva` | the script to convert to |
| `--from SCHEME` | declares this scheme for every passage that has no label |
| `--open MARK`, `--close MARK` | your own marks, in place of `{{` and `}}` |
| `-n`, `--dry-run` | shows each conversion and the schemes that fit, and changes nothing |

You can name several files, which have to be UTF-8. No backup is kept, so begin with `--dry-run`. The exit code is 0 if no passage was left for you, 1 if some were, and 2 if an option, the tables or a file couldn't be used.

## Tables
One file holds them all. examples/schemes.txt has Harvard-Kyoto, ITRANS, Velthuis and SLP1. Keep only the schemes that you've used, since each extra one makes more passages ambiguous.

    # A row is a sound in IAST, and then the ways that you type it.
    [mine]
    a = a
    ā = A aa
    kṣ = x
    break = _

The longest spelling always wins, so `aa` is ā. A `break` has no sound, and keeps two spellings apart, as in `a_a`. A spelling can't have a digit in it.

Besides the usual letters there are `ḻ` (ळ), `m̐` (candrabindu), `ẖ` (jihvāmūlīya), `ḫ` (upadhmānīya), `'` (avagraha), and the dandas `|` and `||`. In IAST, a raised dot parts two sounds that would otherwise read as one: `pra·uga` is प्रउग, and `prauga` is प्रौग.

## What's proved and what's tested
Proved:
- Any sequence of sounds, written in IAST or in Devanagari, reads back as the same sequence.
- A declared passage is converted only by the scheme that it names. Any other is converted only if some scheme or script fits it, and none of your tables reads it in another way.
- Converting a file's text changes nothing outside its passages, and a passage never reaches over a mark.
- A dry run writes no file.

Checked on every conversion: the new passage, with its label and marks, is read again, and has to give the same sounds and the same rule numbers. If it doesn't, the passage is left and listed.

Only tested: that each letter has the right shape, parsing the tables and reading by them, finding labels and the rule numbers inside a passage, that a clear passage does get converted, the report, and saving. The tests of saving include crashes, a failing disk and two runs at once. A file of 100 MB took 14 seconds and 1.4 GB of memory.
