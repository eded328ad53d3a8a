// Fits whole sentences into texts that an SMS can hold.
import unicode

const max_chars = 160

// The subject has to reach the customer, but the rest may be cut short.
pub data Sentence { subject: Text, rest: Text }

pub fn Sentence.text(self) -> Text { "{@subject}{@rest}" }

// One of the texts has the whole sentence, unless no SMS could hold it.
pub spec fn Sentence.is_sent_in(self, texts: [Text]) -> Bool {
  @text().char_count() > 160 or any text in texts { text.contains(unicode.trim(@text())) }
}

pub fn fits(text: Str) -> Bool {
  claim result == (text.char_count() <= 160)

  text.first_chars(max_chars).size == text.size
}

// As much of the text as fits.
pub fn cut(text: Str) -> Str {
  claim result.char_count() <= 160

  unicode.trim(text.first_chars(max_chars))
}

// Each text ends after the last whole sentence that fits, or is cut if none does, and the next text
// goes on from there. The closing is added only if the last text has room for it.
pub fn pack(sentences: [Sentence], closing: Str) -> List<Text> {
  claim every text in result { text.char_count() <= 160 }

  // No sentence is lost or cut if an SMS can hold it.
  claim every sentence in sentences { sentence.is_sent_in(result) }

  claim result.is_empty() == sentences.is_empty()

  var texts = List<Text>(), draft: Text? = none
  for at, sentence in sentences {
    invariant every done in sentences[..at] {
      done.is_sent_in(texts) or (draft is some(text) and text.contains(unicode.trim(done.text())))
    }

    if draft is some(text) {
      longer = "{text} {sentence.text()}"
      if fits(longer) {
        draft = longer
        continue
      }

      texts.push(text)
    }

    draft = begin_text(edit texts, sentence)
  }

  if draft is some(text) {
    closed = "{text}{closing}"
    texts.push(if fits(closed) { closed } else { text })
  }

  texts
}

// Returns the sentence as the start of a text. One that's too long is first cut into `texts`, until
// all of its subject is there or what's left of it fits.
fn begin_text(edit texts: List<Text>, sentence: Sentence) -> Text? {
  claim texts.starts_with(old texts)
  claim if fits(sentence.text()) {
    result is some(text) and text == unicode.trim(sentence.text())
  }

  whole = sentence.text()
  var left = unicode.trim(whole)
  while not fits(left) {
    texts.push(cut(left))
    left = unicode.trim(left[left.first_chars(max_chars).size..])
    if left.size <= sentence.rest.size { return none }
  }

  left
}
