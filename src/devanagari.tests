import ./iast

fn from_iast(text: Str) -> Text { Text.from_chars(write(iast.read(text.char_list()))) }

fn to_iast(text: Str) -> Text { Text.from_chars(iast.write(read(text.char_list()))) }

test from_iast {
  "a ā i ī u ū ṛ ṝ ḷ ḹ e ai o au"                 => "अ आ इ ई उ ऊ ऋ ॠ ऌ ॡ ए ऐ ओ औ"
  "ka kā ki kī ku kū kṛ kṝ kḷ kḹ ke kai ko kau"   => "क का कि की कु कू कृ कॄ कॢ कॣ के कै को कौ"
  "kakhagaghaṅa cachajajhaña ṭaṭhaḍaḍhaṇa"        => "कखगघङ चछजझञ टठडढण"
  "tathadadhana paphababhama yaralava śaṣasahaḻa" => "तथदधन पफबभम यरलव शषसहळ"
  "kārtsnyam"                                     => "कार्त्स्न्यम्"
  "vṛddhir ādaic ||"                              => "वृद्धिर् आदैच् ॥"
  "a·i·uṇ | ṛḷk |"                                => "अइउण् । ऋऌक् ।"
  "vāg·hariḥ"                                     => "वाग्हरिः"
  "so'haṃ sum\u{310}"                             => "सोऽहं सुँ"
  "kaẖ kaḫ"                                       => "कᳵ कᳶ"
  "√bhū + ti"                                     => "√भू + ति"
}

test to_iast {
  "संस्कृतम्" => "saṃskṛtam"
  "प्रउग"  => "pra·uga"
}

test "a vowel sign or a virama needs a consonant" {
  expect to_iast("अ\u{93f}") fails Unreadable { character: '\u{93f}' }
  expect to_iast("क\u{94d}\u{94d}") fails Unreadable { character: '\u{94d}' }
}
