fn letters(all: [Letter]) -> List<Sound> { all.map(letter => Sound.letter(letter)) }

fn spelled(all: [Letter]) -> Text { Text.from_chars(write(letters(all))) }

test "writes the alphabet in its traditional order" {
  expect Letter.all.map(letter => spelled([letter])).join(" ")
    == "a ā i ī u ū ṛ ṝ ḷ ḹ e ai o au k kh g gh ṅ c ch j jh ñ ṭ ṭh ḍ ḍh ṇ t th d dh n "
      + "p ph b bh m y r l v ś ṣ s h ḻ ṃ m\u{310} ḥ ẖ ḫ ' | ||"
}

test "separates only the sounds that would read as one" {
  expect spelled([:p, :r, :a, :u, :g, :a]) == "pra·uga"
  expect spelled([:v, :long_a, :g, :h, :a, :r, :i]) == "vāg·hari"
  expect spelled([:danda, :danda]) == "|·|"
  expect spelled([:b, :r, :a, :h, :m, :ai, :v, :a]) == "brahmaiva"
  expect spelled([:dh, :h, :long_a, :i]) == "dhhāi"
}

test "reads two characters as one letter where it can" {
  expect read("dhai".char_list()) == letters([:dh, :ai])
  expect read("d·ha·i".char_list()) == letters([:d, :h, :a, :i])
}

test "names the character that it can't read" {
  expect read("rAma".char_list()) fails Unreadable { character: 'A' }
  expect read("·a".char_list()) fails Unreadable { character: '·' }
}
