// Writes the roles and events of a voyage as different people might type them. It calls none of
// the program's code.
import random
import ./audit { Files }

// Each row is one word, and no two rows are the same word. In other alphabets than Latin and Greek,
// a mark makes another letter.
const words: List<List<Text>> = [
  ["Yağcı", "YAĞCI", "yagci", "YAĞCİ", "Yag\u{306}cı"],
  ["Ναύτης", "ΝΑΥΤΗΣ", "ναυτησ", "Ναυ\u{301}της"],
  ["thủy thủ", "THỦY THỦ", "thuỷ thu", "Thuythu"],
  ["Schweißer", "SCHWEISSER", "SCHWEIẞER"],
  ["fire party", "Fire Party", "FIREPARTY"],
  ["fire party 2", "FIRE PARTY2"],
  ["бой", "БОЙ", "бои\u{306}"],
  ["бои", "БОИ"],
  ["कुल"],
  ["कल"],
]

const unseen: [Char] = [
  ' ', '\t', '\u{a0}', '\u{3000}', '\u{200b}', '\u{200d}', '\u{ad}', '\u{200e}', '\u{feff}',
  '\u{fe0f}', '\u{1f}',
]

// Replaces each `plain` with any of the spellings, which may have spaces or invisible characters
// put anywhere in it.
fn respell(edit text: Text, plain: Str, spellings: [Text], edit rng: random.Rng) {
  parts = text.split_text(plain).map(part => "{part}")
  text = parts[0]
  for part in parts[1..] {
    for letter in spellings[rng.below(spellings.size)].chars {
      while rng.chance(0.1) { text.push_char(unseen[rng.below(unseen.size)]) }
      text.push_char(letter)
    }

    text.add(part)
  }
}

pub fn respelled(take files: Files, seed: u32) -> Files {
  var rng = random.new(seed), chosen = copy words
  rng.shuffle(edit chosen)
  for at in 0..3 {
    respell(edit files.crew, "r{at}", chosen[at], edit rng)
    respell(edit files.needs, "r{at}", chosen[at], edit rng)
    respell(edit files.needs, "job{at}", chosen[3 + at], edit rng)
    respell(edit files.log, "job{at}", chosen[3 + at], edit rng)
  }

  respell(edit files.log, "clock change", ["Clock change", "CLOCKCHANGE", "clóck change"], edit rng)
  files
}
