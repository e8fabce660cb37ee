// A username is copied by hand from a slip, so it only has characters that any phone can type.
pub type Username = Text
  where 1 <= it.size <= 64 and it.bytes.all(is_plain),
    "Use letters from a to z and digits, with no spaces. A phone number works well."

pub fn is_plain(byte: u8) -> Bool {
  byte is 'a'..='z' | 'A'..='Z' | '0'..='9' | '.' | '-' | '_' | '+' | '@'
}
