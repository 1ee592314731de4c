# Notes

## Open questions
- **How are her passages marked?** SPEC.md doesn't say. The program takes `{{…}}`, and `--open` and `--close` name other marks. The two have to differ, because with one mark for both ends, a single missing mark would turn commentary into a passage.
- **What do her tables look like?** SPEC.md doesn't say, so README.md gives a format.
- **Should an unlikely reading count as fitting?** It does: `kRSNa` fits SLP1, as *kṇśṅa*. Grammarians write such things as *kṅiti* on purpose, so the program never judges whether a reading is good Sanskrit. The price is a longer list of ambiguous passages.
- **Does she mark Vedic pitch accents?** "Accented Roman letters" is taken to mean IAST. There are no sounds for udātta, anudātta and svarita.

## Rules that must always hold
1. A converted passage reads back as exactly the sounds that I typed.
2. A passage is converted only if I declared its scheme, or every scheme that fits it reads it the same way.
3. A passage that could be read in two ways is left as I typed it, and is listed with each reading.
4. My commentary is never altered, by so much as a byte.
5. My rule numbers are never altered, even inside a passage.
6. A crash or a full disk leaves my notes as they were or fully converted, never half written.
