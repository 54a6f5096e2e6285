// Matches what someone has typed against the entries in a list.
import text_search
import unicode

// The words may be parts of the entry's, in any order. A blank search matches every entry.
pub fn has_every_word(entry: Str, typed: Str) -> Bool {
  unicode.words(typed).all(word => text_search.contains(entry, word))
}
