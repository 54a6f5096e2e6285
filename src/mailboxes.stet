// Which addresses are taken for one mailbox.
import unicode

// Addresses have the same key if they differ only in capitals, or from the first "+" up to the "@".
pub fn mailbox_key(address: Str) -> Text {
  at = address.find('@') else address.size
  unicode.fold_simple("{address[..at].cut('+').0}{address[at..]}")
}

expect mailbox_key("É.ve+A+b@Example.COM") == "é.ve@example.com"
