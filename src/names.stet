// The text that the office keeps. Each kind is checked once, where it's read from a request or from
// the disk, so none can break the lines and words of a reply.

pub type Id = Text where is_id(it)
pub type Street = Text where is_street(it)

pub type AddressId = distinct Id
pub type ClusterId = distinct Id
pub type Enumerator = distinct Id

// Upper case is left out so that one address can't be loaded under two spellings of its ID.
fn is_id(text: Str) -> Bool {
  1 <= text.size <= 64 and text.bytes.all(byte => byte is 'a'..='z' | '0'..='9' | '-' | '_' | '.')
}

fn is_street(text: Str) -> Bool {
  text.size <= 200 and not text.is_blank() and not text.chars.any(char => char.is_unsafe_to_print())
}
