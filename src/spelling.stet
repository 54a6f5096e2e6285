// Compares names and addresses by what they stand for, and not by their bytes.
import unicode

// Names have the same key if they differ only in capitals, in how wide their spaces are, or in
// characters that don't show, such as soft hyphens.
pub fn reading_key(name: Str) -> Text {
  visible = unicode.split_where(name, it => unicode.is_default_ignorable(it)).join("")
  unicode.name_key(unicode.words(visible).join(" "))
}

// Addresses have the same key if they differ only in capitals, or from the first "+" up to the "@".
pub fn mailbox_key(address: Str) -> Text {
  at = address.find('@') else address.size
  unicode.fold_simple("{address[..at].cut('+').0}{address[at..]}")
}

expect mailbox_key("É.ve+A+b@Example.COM") == "é.ve@example.com"
