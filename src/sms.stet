// Fits whole sentences into texts that an SMS can hold.
import unicode

const max_chars = 160

// The subject may be sent in pieces, but the ending is never cut.
pub data Sentence { subject: Text, ending: Ending }
pub type Ending = Text where fits(it)

// The sentence as it follows another. A name may begin with an unusual space, such as a no-break
// one, which stays here.
pub fn Sentence.text(self) -> Text {
  claim result.ends_with(@ending)

  "{@subject} {@ending}"
}

// The sentence as it starts a text, which can't begin with a space of any kind.
fn Sentence.as_first(self) -> Text { "{unindented(@subject)} {@ending}" }

// `unicode.trim` would also take the spaces at a subject's end. Those are inside the sentence, so
// they stay.
fn unindented(text: Str) -> Str {
  claim text.ends_with(result)

  unicode.split_prefix_where(text, char => char.is_space()).1
}

// One of the texts has the whole sentence, unless no SMS could hold it. Even then, one has all of
// its ending.
pub spec fn Sentence.is_sent_in(self, texts: [Text]) -> Bool {
  (@as_first().char_count() > 160 or any text in texts { text.contains(@as_first()) })
    and any text in texts { text.contains(@ending) }
}

pub fn fits(text: Str) -> Bool {
  claim result == (text.char_count() <= 160)

  // This looks no further than the limit. Counting all that's left of a long subject, once for each
  // of its pieces, would take quadratic time.
  text.first_chars(max_chars).size == text.size
}

// As much of the text as fits.
pub fn cut(text: Str) -> Str {
  claim result.char_count() <= 160

  unicode.trim(text.first_chars(max_chars))
}

pub fn with_closing(take text: Text, closing: Str?) -> Text {
  if closing is some(sentence) { text.add(" {sentence}") }
  text
}

// Each text ends after the last whole sentence that fits, and the next text goes on from there. The
// closing is added only if the last text has room for it.
pub fn pack(sentences: [Sentence], closing: Str?) -> List<Text> {
  claim every text in result { text.char_count() <= 160 }

  // No sentence is lost or cut if an SMS can hold it, and no ending ever is.
  claim every sentence in sentences { sentence.is_sent_in(result) }

  claim result.is_empty() == sentences.is_empty()

  var texts = List<Text>(), draft: Text? = none
  for at, sentence in sentences {
    // Every text fits, the draft included. Saying so spares the prover a long search.
    invariant (every text in texts { text.char_count() <= 160 })
      and if draft is some(text) { text.char_count() <= 160 }

    invariant every done in sentences[..at] {
      done.as_first().char_count() > 160
        or (any text in texts { text.contains(done.as_first()) })
        or (draft is some(text) and text.contains(done.as_first()))
    }

    invariant every done in sentences[..at] {
      (any text in texts { text.contains(done.ending) })
        or (draft is some(text) and text.contains(done.ending))
    }

    if draft is some(text) {
      longer = "{text} {sentence.text()}"
      if fits(longer) {
        draft = longer
        continue
      }

      texts.push(text)
    }

    (pieces, rest) = split_to_fit(sentence)
    texts.append(pieces)
    draft = rest
  }

  if draft is some(text) {
    closed = with_closing(text, closing)
    texts.push(if fits(closed) { closed } else { text })
  }

  texts
}

// Splits a sentence that starts a text. It returns the pieces of its subject that need a text each,
// and then the rest, which others may follow. That's the whole sentence if it fits, and otherwise
// may be just its ending.
fn split_to_fit(sentence: Sentence) -> (List<Text>, Text) {
  claim if fits(sentence.as_first()) { result.1 == sentence.as_first() }
  claim result.1.contains(sentence.ending) and result.1.char_count() <= 160
  claim every piece in result.0 { piece.char_count() <= 160 }

  whole = sentence.as_first()
  if fits(whole) { return ([], whole) }

  var pieces = List<Text>(), left = unicode.trim(sentence.subject)
  while not fits(left) {
    pieces.push(cut(left))
    left = unicode.trim(left[left.first_chars(max_chars).size..])
  }

  joined = "{left} {sentence.ending}"
  if fits(joined) { return (pieces, joined) }
  pieces.push(left)
  (pieces, sentence.ending)
}
