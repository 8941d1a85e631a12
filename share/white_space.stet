// White space in what people type or paste, which includes tabs and non-breaking spaces.
import unicode

// Drops it from either end, and makes any stretch of it inside one space.
pub fn tidied(typed: Str) -> Text { unicode.words(typed).join(" ") }
