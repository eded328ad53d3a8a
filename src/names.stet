// The names of customers, towns and bundles, and which of them are the same.
import unicode

// Names go to the terminal and into notices as they are.
pub type Name = Text where is_name(it), "can't be blank or hold control characters"

// Other systems look a customer up by just this text, so a look-alike is refused and not tidied.
pub type CustomerId = Name
  where it == as_seen(it), "can't hold invisible characters or unusual spaces"

// Two spellings are the same town if they have the same key.
pub fn town_key(town: Str) -> Text { unicode.name_key(as_seen(town)) }

fn is_name(text: Str) -> Bool {
  text.chars.any(char => not char.is_space() and not unicode.is_default_ignorable(char))
    and not text.chars.any(char => char.is_unsafe_to_print())
}

// The visible characters, with one plain space between words.
fn as_seen(text: Str) -> Text {
  var seen = "", is_after_space = false
  for char in text.chars {
    if char.is_space() {
      is_after_space = true
    } else if not unicode.is_default_ignorable(char) {
      if is_after_space and not seen.is_empty() { seen.push(' ') }
      seen.push_char(char)
      is_after_space = false
    }
  }

  seen
}
