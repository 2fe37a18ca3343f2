// A slot that uses these in place of JSON can read whatever is stored, even if it's damaged.
pub fn decode(text: Str) -> Text? { Text(text) }
pub fn encode(text: Text) -> Text { text }
