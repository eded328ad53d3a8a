// Fits whole sentences into texts that an SMS can hold.
import unicode

const max_chars = 160

// The subject has to reach the customer, but the rest may be cut short.
pub data Sentence { subject: Text, rest: Text }

pub fn Sentence.text(self) -> Text { "{@subject}{@rest}" }

pub fn fits(text: Str) -> Bool { text.first_chars(max_chars).size == text.size }

// As much of the text as fits.
pub fn cut(text: Str) -> Str { unicode.trim(text.first_chars(max_chars)) }

// Each text ends after the last whole sentence that fits, or is cut if none does, and the next text
// goes on from there. The closing is added only if the last text has room for it.
pub fn pack(sentences: [Sentence], closing: Str) -> List<Text> {
  var texts = List<Text>(), draft = ""
  for sentence in sentences {
    longer = "{draft} {sentence.text()}"
    if not draft.is_empty() and fits(longer) {
      draft = longer
    } else {
      if not draft.is_empty() { texts.push(draft) }
      draft = begin_text(edit texts, sentence)
    }
  }

  if not draft.is_empty() {
    texts.push(if fits("{draft}{closing}") { "{draft}{closing}" } else { draft })
  }

  texts
}

// Returns the sentence as the start of a text. One that's too long is first cut into `texts`, until
// all of its subject is there or what's left of it fits.
fn begin_text(edit texts: List<Text>, sentence: Sentence) -> Text {
  whole = sentence.text()
  var left = unicode.trim(whole)
  while not fits(left) {
    texts.push(cut(left))
    left = unicode.trim(left[left.first_chars(max_chars).size..])
    if left.size <= sentence.rest.size { return "" }
  }

  left
}
