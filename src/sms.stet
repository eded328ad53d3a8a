// Fits whole sentences into texts that an SMS can hold.
import unicode

const max_chars = 160

// The subject may be sent in pieces, but the ending is never cut.
pub data Sentence { subject: Text, ending: Ending }
pub type Ending = Text where fits(it)

pub fn Sentence.text(self) -> Text {
  claim result.ends_with(@ending)

  "{@subject} {@ending}"
}

// The sentence as it starts a text.
fn Sentence.as_first(self) -> Text { "{unindented(@subject)} {@ending}" }

fn unindented(text: Str) -> Str {
  claim text.ends_with(result)

  unicode.split_prefix_where(text, char => char.is_space()).1
}

// One of the texts has the whole sentence, unless no SMS could hold it. Even then, one has all of
// its ending.
pub spec fn Sentence.is_sent_in(self, texts: [Text]) -> Bool {
  (@as_first().char_count() > 160 or any text in texts { text.contains(@as_first()) })
    and any text in texts { text.contains(@ending) }
}

pub fn fits(text: Str) -> Bool {
  claim result == (text.char_count() <= 160)

  text.first_chars(max_chars).size == text.size
}

// As much of the text as fits.
pub fn cut(text: Str) -> Str {
  claim result.char_count() <= 160

  unicode.trim(text.first_chars(max_chars))
}

// Each text ends after the last whole sentence that fits, and the next text goes on from there. The
// closing is added only if the last text has room for it.
pub fn pack(sentences: [Sentence], closing: Str) -> List<Text> {
  claim every text in result { text.char_count() <= 160 }

  // No sentence is lost or cut if an SMS can hold it, and no ending ever is.
  claim every sentence in sentences { sentence.is_sent_in(result) }

  claim result.is_empty() == sentences.is_empty()

  var texts = List<Text>(), draft: Text? = none
  for at, sentence in sentences {
    // Every text fits, the draft included. Saying so spares the prover a long search.
    invariant (every text in texts { text.char_count() <= 160 })
      and if draft is some(text) { text.char_count() <= 160 }

    invariant every done in sentences[..at] {
      done.as_first().char_count() > 160
        or (any text in texts { text.contains(done.as_first()) })
        or (draft is some(text) and text.contains(done.as_first()))
    }

    invariant every done in sentences[..at] {
      (any text in texts { text.contains(done.ending) })
        or (draft is some(text) and text.contains(done.ending))
    }

    if draft is some(text) {
      longer = "{text} {sentence.text()}"
      if fits(longer) {
        draft = longer
        continue
      }

      texts.push(text)
    }

    draft = begin_text(edit texts, sentence)
  }

  if draft is some(text) {
    closed = "{text}{closing}"
    texts.push(if fits(closed) { closed } else { text })
  }

  texts
}

// Returns the sentence as the start of a text. If it's too long, pieces of its subject first go
// into `texts`, until what's left of it fits. That may be just its ending.
fn begin_text(edit texts: List<Text>, sentence: Sentence) -> Text {
  claim texts.starts_with(old texts)
  claim if fits(sentence.as_first()) { result == sentence.as_first() }
  claim result.contains(sentence.ending) and result.char_count() <= 160
  claim if every text in old texts { text.char_count() <= 160 } {
    every text in texts { text.char_count() <= 160 }
  }

  whole = sentence.as_first()
  if fits(whole) { return whole }

  var left = unicode.trim(sentence.subject)
  while not fits(left) {
    texts.push(cut(left))
    left = unicode.trim(left[left.first_chars(max_chars).size..])
  }

  joined = "{left} {sentence.ending}"
  if fits(joined) { return joined }
  texts.push(left)
  sentence.ending
}
