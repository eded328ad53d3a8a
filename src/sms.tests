fn ends(subject: Str) -> Sentence { Sentence { subject, ending: "ends." } }

fn letters(count: Int) -> Text { "ñ".repeat(count) }

test "160 code points fit, however many bytes they have, and 161 don't" {
  letter = each("n", "ñ", "🌀", "\u{303}")
  expect fits(letter.repeat(160)) and not fits(letter.repeat(161))
}

test "a sentence joins the text before it only if all of it fits" {
  expect pack([ends("A"), ends(letters(146))], none) == ["A ends. {letters(146)} ends."]
  expect pack([ends("A"), ends(letters(147))], none) == ["A ends.", "{letters(147)} ends."]
}

test "sentences stay in order, even if a later one would fit in an earlier text" {
  expect pack([ends("A"), ends(letters(150)), ends("B"), ends("C")], none)
    == ["A ends.", "{letters(150)} ends.", "B ends. C ends."]
}

test "a full stop in a subject doesn't end its sentence" {
  expect pack([ends(letters(140)), ends("Sto. Niño")], none)
    == ["{letters(140)} ends.", "Sto. Niño ends."]
}

test "the closing ends the last text if there's room, and never gets one of its own" {
  expect pack([ends(letters(149))], "Bye.") == ["{letters(149)} ends. Bye."]
  expect pack([ends(letters(150))], "Bye.") == ["{letters(150)} ends."]
  expect pack([ends(letters(150)), ends("A")], "Bye.") == ["{letters(150)} ends.", "A ends. Bye."]
}

test "an ending that doesn't fit starts the next text, and the rest follows it as usual" {
  expect pack([ends(letters(154))], "Bye.") == ["{letters(154)} ends."]
  expect pack([ends(letters(155))], "Bye.") == [letters(155), "ends. Bye."]
  expect pack([ends(letters(160)), ends("A")], none) == [letters(160), "ends. A ends."]
  expect pack([ends("A"), ends(letters(155)), ends(letters(149))], none)
    == ["A ends.", letters(155), "ends.", "{letters(149)} ends."]
}

test "a subject that's too long runs on into the next text" {
  expect pack([ends(letters(161))], none) == [letters(160), "ñ ends."]
  expect pack([ends(letters(320))], none) == [letters(160), letters(160), "ends."]
  expect pack([ends(letters(314))], none) == [letters(160), "{letters(154)} ends."]
  expect pack([ends(letters(315))], none) == [letters(160), letters(155), "ends."]
}

test "no text begins or ends with a space" {
  space = each(" ", "\u{a0}", "\u{3000}")
  expect pack([ends(letters(159))], none) == [letters(159), "ends."]
  expect pack([ends("{letters(159)}{space.repeat(200)}")], none) == [letters(159), "ends."]
  expect pack([ends("{space.repeat(200)}A")], none) == ["A ends."]
  expect pack([ends("A{space.repeat(400)}B")], none) == ["A", "B ends."]
}

// Runs of letters and spaces, so that subjects are often too long and cuts often land on a space.
type RunLength = Int where 0 <= it <= 170
data Subject { indent: RunLength, first: RunLength, gap: RunLength, second: RunLength }

test "every subject arrives in order, in texts that fit and have no space at either end" (
  subjects: List<Subject>,
) {
  sentences = subjects.map(each => {
    gap = " ".repeat(each.gap)
    ends("{"\u{a0}".repeat(each.indent)}A{letters(each.first)}{gap}{letters(each.second)}Z")
  })

  texts = pack(sentences, "bye.")
  for text in texts {
    chars = text.char_list()
    expect 1 <= chars.size <= 160
    expect not chars[0].is_space() and not chars[chars.size - 1].is_space()
  }

  expect texts.sum(text => text.count("ends.")) == subjects.size
  expect texts.flat_map(text => text.char_list()).filter(char => char is 'A' | 'ñ' | 'Z')
    == sentences.flat_map(each => each.subject.char_list()).filter(char => not char.is_space())
}

test "a subject's unusual spaces stay, except where they would begin a text" {
  subject = "\u{a0}A\u{a0}"
  expect pack([ends(subject), ends(subject)], none) == ["A\u{a0} ends. {subject} ends."]
}
