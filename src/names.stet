// Names that people choose for devices, staff and command types. They appear in paths, so they
// have only characters that need no escaping there.
import json { Json }

const name_bytes = ascii_set_where(c => c is 'a'..='z' | 'A'..='Z' | '0'..='9' | '_' | '-' | '.')

pub type Name = Text
  where is_name(it),
    "must be 1 to 64 letters, digits, dots, dashes or underscores, and not begin with a dot"

pub data Named { name: Name }
pub Named is Json

fn is_name(text: Str) -> Bool {
  1 <= text.size <= 64 and text[0] != '.' and text.bytes.all(byte => name_bytes.has(byte))
}

expect is_name("tablet-7.b_2") and is_name("a".repeat(64))
expect ["", "..", "a b", "a/b", "staff:ann", "é"].all(text => not is_name(text))
expect not is_name("a".repeat(65))
