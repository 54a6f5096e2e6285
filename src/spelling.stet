// Compares names as a reader would, and not by their bytes.
import unicode

// Names have the same key if they differ only in capitals, in how wide their spaces are, or in
// characters that don't show, such as soft hyphens.
pub fn reading_key(name: Str) -> Text {
  visible = unicode.split_where(name, it => unicode.is_default_ignorable(it)).join("")
  unicode.name_key(unicode.words(visible).join(" "))
}
