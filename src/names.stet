// The rules for a new name. They're on the requests, and not on the saved `Name`, because names
// that were saved before these rules may break them.
import unicode

// Fillers such as U+3164 count as letters, though there's nothing to see.
pub fn is_readable(name: Str) -> Bool {
  visible(name).char_list().any(c => unicode.is_letter(c) or unicode.is_digit(c))
}

// Two names are the same if they have the same key.
pub fn key(name: Str) -> Text { unicode.name_key(unicode.words(visible(name)).join(" ")) }

fn visible(name: Str) -> Text {
  unicode.split_where(name, unicode.is_default_ignorable).join("")
}
