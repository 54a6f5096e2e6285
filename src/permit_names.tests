import random

// Each row has the ways to write one letter, which were listed by hand. No two rows are one letter.
const letters: [[Str]] = [
  ["i", "I", "İ", "ı", "I\u{307}", "i\u{307}"],
  ["î", "Î", "ı\u{302}"],
  ["e", "E"],
  ["é", "É", "e\u{301}"],
  ["s", "S"],
  ["ş", "Ş"],
  ["z", "Z"],
  ["ż", "Ż"],
  ["α", "Α", "ά", "Ά", "α\u{301}", "α\u{ad}\u{301}", "ὰ", "ᾶ", "ἄ"],
  ["ι", "Ι", "ί", "Ί", "ϊ", "Ϊ", "ΐ"],
  ["σ", "ς", "Σ"],
  ["и", "И"],
  ["й", "Й"],
]

// Writes those rows' letters in ways that are drawn, with something that doesn't show after some.
fn written(rows: [Int], edit draws: random.Rng) -> Text {
  unseen: [Str] = ["", "", "", "\u{0}", "\u{7f}", "\u{200b}"]
  var name = ""
  for row in rows {
    name.add(letters[row][draws.below(letters[row].size)])
    name.add(unseen[draws.below(unseen.size)])
  }

  name
}

test "two names have the same key exactly when they have the same letters" (seed: u32) {
  var draws = random.new(seed)
  rows = List.filled_by(1 + draws.below(5), _ => draws.below(letters.size))
  (key, at) = (reading_key(written(rows, edit draws)), draws.below(rows.size))
  for row in 0..letters.size {
    var others = copy rows
    others[at] = row
    expect (reading_key(written(others, edit draws)) == key) == (others == rows)
  }
}

test "a tab or a line break in an older name reads as a space" {
  expect reading_key(each("Town\thall", "Town\nhall", "\tTown \r\n hall\n"))
    == reading_key("Town hall")
  expect reading_key("Town\nhall") != reading_key("Townhall")
}

test "a name has the same key in capitals, in small letters and in each normal form" {
  for code in 0..0x2200 {
    name = "x{Char.of(u32(code)) else continue}x"
    for other in [unicode.upper(name), unicode.lower(name), unicode.nfc(name), unicode.nfd(name)] {
      expect reading_key(other) == reading_key(name)
    }
  }
}
