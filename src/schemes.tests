import ./samples

const small_table = """
  # A comment.
  [Mine]
  a = a
  ā = A aa  # Either will do.
  i = i
  ai = ai
  k = k
  kh = kh
  h = h
  ṣ = .s
  kṣ = x
  break = _
  """

fn to_iast(typed: Str) -> Text { Script.iast.write(parse(small_table)[0].read(typed)) }

test to_iast {
  ""               => ""
  "kAkaa"          => "kākā"
  "aaa"            => "āa"
  "khai"           => "khai"
  "k_ha_i"         => "k·ha·i"
  "ka...ki...sa"   => "ka...ki..ṣa"
  "xak.sa"         => "kṣakṣa"
  "ka, (ki)-ka.\n" => "ka, (ki)-ka.\n"
}

test "a text doesn't fit if the table can't spell all of it" {
  expect to_iast("kaQ") fails Unreadable { character: 'Q' }
  expect to_iast("ka.ka") fails Unreadable { character: '.' }
  expect to_iast("ka:") fails Unreadable { character: ':' }
  expect to_iast("ka#") fails Unreadable { character: '#' }
}

test "a spelling may be long, and have characters that aren't plain" {
  [scheme] = parse("[x]\na = a\nā = aaaaaaaaaaaaaaaaaaaa\nṣ = ß\nkṣ = ßßß\ni = aß")[..]
    else panic("one table")
  expect Script.iast.write(scheme.read("a".repeat(21))) == "āa"
  expect Script.iast.write(scheme.read("ßßßßß aßß")) == "kṣṣṣ iṣ"
}

// With so few keys, one spelling often begins another. The dot is punctuation too.
table Key | text: Str | is_letter: Bool {
  plain   | "a"       | true
  wide    | "ß"       | true
  dot     | "."       | false
}

type Spelling = List<Key> where 1 <= it.size <= 6
data Row { letter: sounds.Letter, keys: Spelling }
type Rows = List<Row> where 1 <= it.size <= 8

// A loose key, or the spelling of one of the rows.
type Stroke = key(Key) | row(u8)
type Strokes = List<Stroke> where it.size <= 12

fn typed(keys: [Key]) -> Text { keys.map(key => key.text).join("") }

fn read_by_model(rows: [Row], keys: [Key], follows_dot: Bool = false) -> List<Sound>? {
  if keys.is_empty() { return [] }
  matching = rows.filter(row => keys.first_items(row.keys.size) == row.keys)
  if matching.max_by(row => row.keys.size) is some(row) {
    return [Sound.letter(row.letter)] + try read_by_model(rows, keys[row.keys.size..])
  }

  if keys[0] != :dot or (not follows_dot and keys.get(1)?.is_letter == true) { return none }
  [Sound.punctuation('.')] + try read_by_model(rows, keys[1..], follows_dot: true)
}

test "any table is parsed and read as a plain list of rows would be" (
  rows: Rows,
  strokes: Strokes,
) {
  lines = rows.map(row => "{Script.iast.write([:letter(row.letter)])} = {typed(row.keys)}")
  file = "[x]\n{lines.join("\n")}"
  if rows.any(one => rows.any(other => one.keys == other.keys and one.letter != other.letter)) {
    expect mistake_in(file).ends_with("already spells something else in this table")
    return
  }

  var keys = List<Key>()
  for stroke in strokes {
    match stroke {
      :key(key) => keys.push(key)
      :row(at) => keys.extend(rows[Int(at) % rows.size].keys)
    }
  }

  scheme = parse(file)[0]
  match read_by_model(rows, keys) {
    some(expected) => expect scheme.read(typed(keys)) == expected
    none => expect scheme.read(typed(keys)) fails Unreadable { .. }
  }
}

test "a table may have a byte-order mark, CR LF and decomposed accents" {
  [scheme] = parse("\u{feff}[HK]\r\na\u{304} = A\r\n")[..] else panic("one table")
  expect scheme.name == "hk"
  expect scheme.read("A") == [Sound.letter(:long_a)]
}

fn mistake_in(file: Str) -> Text {
  _ = parse(file) catch e { return "{e.line_number}: {e.message}" }
  "none"
}

test "the words of a comment or of a second row aren't taken for spellings" {
  expect mistake_in("[x]\n{each("ṣ = S# not sh", "a = a  ā = A", "ā = A, aa")}") != "none"
}

test "however a row goes on after its spelling, it's refused or has just the ones meant" {
  (mark, rest, meant) = each(
    ("#", "not sh", "S"),
    ("##", "not sh", "S"),
    (",", " sh", "S sh"),
    (" ś =", "sh", "S"),
    (" ś=", "sh z", "S"),
  )
  row = "ṣ = S{each("", " ", "\t")}{mark}{each("", " ")}{rest}"
  tables = parse("[x]\n{row}") catch e {
    expect e.line_number == 2 and not row.words().has("#")
    return
  }

  expect tables[0].spellings.keys().join(" ") == meant
}

test mistake_in {
  "[x]\na = a a\na = a\n[y]\ni = a" => "none"
  "# nothing"                       => "1: there are no tables"
  "a = a"                           => "1: a [name] has to come first"
  "[x]\na = a\n[y]\n[z]\na = a"     => "3: this table is empty"
  "[my own]"                        => "1: a name is a plain letter, and then letters, digits, - or _"
  "[deva]"                          => "1: deva is a script's name"
  "[x]\na = a\n[From]\na = a"       => "3: from is kept for headings"
  "[x]\na = a\n[X]"                 => "3: there's already a table named x"
  "[x]\na a"                        => "2: expected a sound, = and its spellings, as in: ā = A aa"
  "[x]\na = # later"                => "2: expected a sound, = and its spellings, as in: ā = A aa"
  "[x]\n= a"                        => "2: expected a sound, = and its spellings, as in: ā = A aa"
  "[x]\nṣ = S #not sh"              => "2: put spaces around the # of a comment, or else put #not last"
  "[x]\nṅ = G #n # not #g or n"     => "none"
  "[x]\nā = A, aa"                  => "2: leave out the commas between spellings, or else put A, last"
  "[x]\na = a  ā = A"               => "2: a row has one =, so a spelling with = needs a row of its own"
  "[x]\nṣ = S s,\nā = a=\nṅ = G n#" => "none"
  "[x]\nA = ā"                      => "2: A isn't a sound in IAST"
  "[x]\nk h = K"                    => "2: k h isn't a sound in IAST"
  "[x]\nś = s1"                     => "2: s1 has a digit, and digits are kept for rule numbers"
  "[x]\nś = S\n\nṣ = S"             => "4: S already spells something else in this table"
}

fn sample(name: Str) -> Scheme {
  tables = parse(samples.tables())
  copy tables.first_where(scheme => scheme.name == name) else panic("no such sample")
}

fn read_by_sample(name: Str, typed: Str) -> Text { Script.deva.write(sample(name).read(typed)) }

// The charts are in Devanagari, so that they share nothing with the IAST in the tables' rows.
const alphabet = "अ आ इ ई उ ऊ ऋ ॠ ऌ ॡ ए ऐ ओ औ क् ख् ग् घ् ङ् च् छ् ज् झ् ञ् ट् ठ् ड् ढ् ण् "
  + "त् थ् द् ध् न् प् फ् ब् भ् म् य् र् ल् व् श् ष् स् ह् ळ् \u{902} \u{901} \u{903} ऽ । ॥"

// How a scheme spells the alphabet, its other spellings with what they stand for, and its breaks.
data Chart { name: Text, alphabet: Text, others: Text, others_in_deva: Text, breaks: Text }

const charts: List<Chart> = [
  Chart {
    name: "hk",
    alphabet: "a A i I u U R RR lR lRR e ai o au k kh g gh G c ch j jh J T Th D Dh N "
      + "t th d dh n p ph b bh m y r l v z S s h L M ~ H ' | ||",
    others: "",
    others_in_deva: "",
    breaks: "_",
  },
  Chart {
    name: "itrans",
    alphabet: "a A i I u U RRi RRI LLi LLI e ai o au k kh g gh ~N ch Ch j jh ~n T Th D Dh N "
      + "t th d dh n p ph b bh m y r l v sh Sh s h L M .N H .a | ||",
    others: "aa ii uu R^i R^I L^i L^I N^ chh JN w shh .n .m x GY OM AUM",
    others_in_deva: "आ ई ऊ ऋ ॠ ऌ ॡ ङ् छ् ञ् व् ष् \u{902} \u{902} क्ष् ज्ञ् ओं ओं",
    breaks: "_ .h",
  },
  Chart {
    name: "velthuis",
    alphabet: `a aa i ii u uu .r .rr .l .ll e ai o au k kh g gh "n c ch j jh ~n .t .th .d .dh .n `
      + `t th d dh n p ph b bh m y r l v "s .s s h L .m / .h .a | ||`,
    others: ".R .L",
    others_in_deva: "ॠ ॡ",
    breaks: `{}`,
  },
  Chart {
    name: "slp1",
    alphabet: "a A i I u U f F x X e E o O k K g G N c C j J Y w W q Q R "
      + "t T d D n p P b B m y r l v S z s h L M ~ H ' . ..",
    others: "| Z V",
    others_in_deva: "ळ्ह् ᳵ ᳶ",
    breaks: "",
  },
]

test "each sample table has exactly the spellings in its chart" {
  expect parse(samples.tables()).map(table => table.name) == charts.map(it => it.name)

  chart = charts[each(0..charts.size)]
  expect read_by_sample(chart.name, chart.alphabet) == alphabet
  expect read_by_sample(chart.name, chart.others) == chart.others_in_deva
  for spelling in chart.breaks.words() { expect read_by_sample(chart.name, spelling) == "" }

  // So a row can't be added without a check.
  charted = "{chart.alphabet} {chart.others} {chart.breaks}"
  expect sample(chart.name).spellings.keys().sorted() == charted.words().map(it => copy it).sorted()
}

test "each sample table reads the first line of the Gita" {
  (name, typed) = each(
    ("hk", "dharmakSetre kurukSetre samavetA yuyutsavaH |"),
    ("itrans", "dharmakShetre kuruxetre samavetaa yuyutsavaH |"),
    ("velthuis", "dharmak.setre kuruk.setre samavetaa yuyutsava.h |"),
    ("slp1", "Darmakzetre kurukzetre samavetA yuyutsavaH ."),
  )
  expect read_by_sample(name, typed) == "धर्मक्षेत्रे कुरुक्षेत्रे समवेता युयुत्सवः ।"
}

test "each sample table reads the Shiva sutras" {
  (name, typed) = each(
    (
      "hk",
      "a_i_uN RlRk eoG aiauc hayavaraT laN JamaGaNanam jhabhaJ ghaDhadhaS jabagaDadaz "
        + "khaphachaThathacaTatav kapay zaSasar hal",
    ),
    (
      "itrans",
      "a_i_uN RRiLLik eo~N aiauch hayavaraT laN ~nama~NaNanam jhabha~n ghaDhadhaSh "
        + "jabagaDadash khaphaChaThathachaTatav kapay shaShasar hal",
    ),
    (
      "velthuis",
      `a{}iu.n .r.lk eo"n aiauc hayavara.t la.n ~nama"na.nanam jhabha~n gha.dhadha.s `
        + `jabaga.dada"s khaphacha.thathaca.tatav kapay "sa.sasar hal`,
    ),
    (
      "slp1",
      "aiuR fxk eoN EOc hayavaraw laR YamaNaRanam JaBaY GaQaDaz jabagaqadaS "
        + "KaPaCaWaTacawatav kapay Sazasar hal",
    ),
  )
  expect read_by_sample(name, typed)
    == "अइउण् ऋऌक् एओङ् ऐऔच् हयवरट् लण् ञमङणनम् झभञ् घढधष् जबगडदश् खफछठथचटतव् कपय् शषसर् हल्"
}
