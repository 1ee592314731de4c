const small_table = """
  # A comment.
  [Mine]
  a = a
  ā = A aa  # Either will do.
  i = i
  ai = ai
  k = k
  kh = kh
  h = h
  ṣ = .s
  kṣ = x
  break = _
  """

fn to_iast(typed: Str) -> Text { Script.iast.write(parse(small_table)[0].read(typed)) }

test to_iast {
  ""               => ""
  "kAkaa"          => "kākā"
  "aaa"            => "āa"
  "khai"           => "khai"
  "k_ha_i"         => "k·ha·i"
  "xak.sa"         => "kṣakṣa"
  "ka, (ki)-ka.\n" => "ka, (ki)-ka.\n"
}

test "a text doesn't fit if the table can't spell all of it" {
  expect to_iast("kaQ") fails Unreadable { character: 'Q' }
  expect to_iast("ka.ka") fails Unreadable { character: '.' }
  expect to_iast("ka:") fails Unreadable { character: ':' }
  expect to_iast("ka#") fails Unreadable { character: '#' }
}

test "a table may have a byte-order mark, CR LF and decomposed accents" {
  [scheme] = parse("\u{feff}[HK]\r\na\u{304} = A\r\n")[..] else panic("one table")
  expect scheme.name == "hk"
  expect scheme.read("A") == [Sound.letter(:long_a)]
}

fn mistake_in(file: Str) -> Text {
  _ = parse(file) catch e { return "{e.line_number}: {e.message}" }
  "none"
}

test mistake_in {
  "[x]\na = a a\na = a\n[y]\ni = a" => "none"
  "# nothing"                       => "1: there are no tables"
  "a = a"                           => "1: a [name] has to come first"
  "[x]\na = a\n[y]\n[z]\na = a"     => "3: this table is empty"
  "[my own]"                        => "1: a name is a plain letter, and then letters, digits, - or _"
  "[deva]"                          => "1: deva is a script's name"
  "[x]\na = a\n[X]"                 => "3: there's already a table named x"
  "[x]\na a"                        => "2: expected a sound, = and its spellings, as in: ā = A aa"
  "[x]\na = # later"                => "2: expected a sound, = and its spellings, as in: ā = A aa"
  "[x]\n= a"                        => "2: expected a sound, = and its spellings, as in: ā = A aa"
  "[x]\nA = ā"                      => "2: A isn't a sound in IAST"
  "[x]\nk h = K"                    => "2: k h isn't a sound in IAST"
  "[x]\nś = s1"                     => "2: s1 has a digit, and digits are kept for rule numbers"
  "[x]\nś = S\n\nṣ = S"             => "4: S already spells something else in this table"
}

const sample_tables: [u8] = embed "../examples/schemes.txt"

fn read_by_sample(name: Str, typed: Str) -> Text {
  samples = parse(sample_tables.utf8_lossy())
  scheme = samples.first_where(scheme => scheme.name == name) else panic("no such sample")
  Script.deva.write(scheme.read(typed))
}

test "each sample table reads the first line of the Gita" {
  (name, typed) = each(
    ("hk", "dharmakSetre kurukSetre samavetA yuyutsavaH |"),
    ("itrans", "dharmakShetre kuruxetre samavetaa yuyutsavaH |"),
    ("velthuis", "dharmak.setre kuruk.setre samavetaa yuyutsava.h |"),
    ("slp1", "Darmakzetre kurukzetre samavetA yuyutsavaH ."),
  )
  expect read_by_sample(name, typed) == "धर्मक्षेत्रे कुरुक्षेत्रे समवेता युयुत्सवः ।"
}

test "each sample table reads the Shiva sutras" {
  (name, typed) = each(
    (
      "hk",
      "a_i_uN RlRk eoG aiauc hayavaraT laN JamaGaNanam jhabhaJ ghaDhadhaS jabagaDadaz "
        + "khaphachaThathacaTatav kapay zaSasar hal",
    ),
    (
      "itrans",
      "a_i_uN RRiLLik eo~N aiauch hayavaraT laN ~nama~NaNanam jhabha~n ghaDhadhaSh "
        + "jabagaDadash khaphaChaThathachaTatav kapay shaShasar hal",
    ),
    (
      "velthuis",
      `a{}iu.n .r.lk eo"n aiauc hayavara.t la.n ~nama"na.nanam jhabha~n gha.dhadha.s `
        + `jabaga.dada"s khaphacha.thathaca.tatav kapay "sa.sasar hal`,
    ),
    (
      "slp1",
      "aiuR fxk eoN EOc hayavaraw laR YamaNaRanam JaBaY GaQaDaz jabagaqadaS "
        + "KaPaCaWaTacawatav kapay Sazasar hal",
    ),
  )
  expect read_by_sample(name, typed)
    == "अइउण् ऋऌक् एओङ् ऐऔच् हयवरट् लण् ञमङणनम् झभञ् घढधष् जबगडदश् खफछठथचटतव् कपय् शषसर् हल्"
}
