// When two permits, or two offices, have the same name. There are two ways to compare them:
// - `reading_key` takes names that read alike for one. It refuses a new or changed name, and groups
//   the offices on the first screen.
// - `Permit.name_key` ignores only capitals, and spaces at the ends. It's the table's unique key,
//   and puts the permits in order.
//
// The index can't use `reading_key`. Older data may have *twins*, two permits that read alike, and
// the server wouldn't start if they had the same unique key.
part of state

// Whether saving `permit` under `id` would give it another permit's name.
pub fn State.is_name_taken(self, id: Str, permit: Permit) -> Bool {
  keys = (reading_key(permit.office), reading_key(permit.name))

  // A permit that reads as it did may have a twin, and still has to be editable, as to close it. So
  // it's only held to `Permit.name_key`, which is what `has_conflict` compares.
  if @permits.get(id) is some(saved) and reads_as(saved, keys) {
    return @permits.has_conflict(id, permit)
  }

  @permits.all().values().any(other => reads_as(other, keys))
}

fn reads_as(permit: Permit, keys: (Text, Text)) -> Bool {
  reading_key(permit.office) == keys.0 and reading_key(permit.name) == keys.1
}

pub fn Permit.name_key(self) -> (Text, Text) {
  (unicode.name_key(@office), unicode.name_key(@name))
}

// Names have the same key if they differ only in capitals, in the dot of an "i", in a Greek
// letter's accents, in how wide their spaces are, or in characters that don't show, such as soft
// hyphens.
pub fn reading_key(name: Str) -> Text {
  visible = unicode.split_where(name, it => is_unseen(it)).join("")
  without_marks_lost_in_capitals(unicode.name_key(unicode.words(visible).join(" ")))
}

// Only an older name can have a control character.
fn is_unseen(char: Char) -> Bool {
  unicode.is_default_ignorable(char) or (unicode.category(char) is :control and not char.is_space())
}

// The capital I stands for "ı" in Turkish and "i" elsewhere, and Greek capitals have no accents. So
// this takes a name in small letters, and drops those differences.
fn without_marks_lost_in_capitals(name: Str) -> Text {
  var key = "", letter: Char = ' '
  for char in unicode.nfd(name).replace("ı", "i").chars {
    if unicode.mark_category(char) is none {
      letter = char
    } else if unicode.script(letter) is :greek or (letter == 'i' and char == dot_above) {
      continue
    }

    key.push_char(char)
  }

  key
}

const dot_above: Char = '\u{307}'
