// Compares names and addresses by what they stand for, and not by their bytes.
import unicode

// Names have the same key if they differ only in capitals, in the dot of an "i", in a Greek
// letter's accents, in how wide their spaces are, or in characters that don't show, such as soft
// hyphens.
pub fn reading_key(name: Str) -> Text {
  visible = unicode.split_where(name, it => is_unseen(it)).join("")
  without_marks_lost_in_capitals(unicode.name_key(unicode.words(visible).join(" ")))
}

// Only an older name can have a control character.
fn is_unseen(char: Char) -> Bool {
  unicode.is_default_ignorable(char) or (unicode.category(char) is :control and not char.is_space())
}

// The capital I stands for "ı" in Turkish and "i" elsewhere, and Greek capitals have no accents. So
// this takes a name in small letters, and drops those differences.
fn without_marks_lost_in_capitals(name: Str) -> Text {
  var key = "", letter: Char = ' '
  for char in unicode.nfd(name).replace("ı", "i").chars {
    if unicode.mark_category(char) is none {
      letter = char
    } else if unicode.script(letter) is :greek or (letter == 'i' and char == dot_above) {
      continue
    }

    key.push_char(char)
  }

  key
}

const dot_above: Char = '\u{307}'

// Addresses have the same key if they differ only in capitals, or from the first "+" up to the "@".
pub fn mailbox_key(address: Str) -> Text {
  at = address.find('@') else address.size
  unicode.fold_simple("{address[..at].cut('+').0}{address[at..]}")
}

expect mailbox_key("É.ve+A+b@Example.COM") == "é.ve@example.com"
