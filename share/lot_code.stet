// The code that's printed on a lot's label. It's also the lot's key and part of its address.

pub type LotCode = Text
  where 1 <= it.size <= 24 and it.bytes.all(c => c is 'a'..='z' | 'A'..='Z' | '0'..='9' | '-'),
    "Use up to 24 letters, digits and hyphens, with no spaces."

// Codes ignore case, so each is saved and shown in capitals.
pub fn as_saved(code: Str) -> Text { code.upper_ascii() }
