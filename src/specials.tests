import ./samples { Letter, picked_specials, specials_of, text_of }

test "an empty or repeated text is refused" {
  var specials = specials_of(["<s>", "<s>\n"])
  expect specials.add("") fails :empty
  expect specials.add("<s>") fails :repeated
  expect specials.texts.size == 2
}

test "only a whole special text has an index" {
  specials = specials_of(["<s>", "<s>\n"])
  expect specials.index_of("<s>") == 0 and specials.index_of("<s>\n") == 1
  expect specials.index_of(each("", "<s", "<s>x", "<s>\n\n")) is none
}

test "the text that starts first wins, and then the longest" {
  specials = specials_of(["ab", "abc", "bcde"])
  expect specials.find("xabcde") == Found { index: 1, start: 1, end: 4 }
  expect specials.find("abbcde") == Found { index: 0, start: 0, end: 2 }
  expect specials.find("aabd") == Found { index: 0, start: 1, end: 3 }
  expect specials.find("a bcde") == Found { index: 2, start: 2, end: 6 }
  expect specials.find(each("", "a", "bcd")) is none
}

// Tries every special text at every byte.
fn slow_find(specials: Specials, text: [u8]) -> Found? {
  var all = List<Found>()
  for index, special in specials.texts {
    for start in 0..text.size {
      if text[start..].starts_with(special) {
        all.push(Found { index, start, end: start + special.size })
      }
    }
  }

  all.min_by(found => (found.start, -found.end))
}

test "matches the slow model" (picks: List<List<Letter>>, letters: List<Letter>) {
  specials = picked_specials(picks)
  text = text_of(letters)
  expect specials.find(text) == slow_find(specials, text)
}

test "matches the slow model with many texts that start alike, in any order" (
  picks: List<List<Letter>>,
) {
  texts = picks.first_items(30).map(letters => concat(["<", text_of(letters.first_items(9))]))

  // These are too many to be tried in turn.
  var specials = Specials.new()
  for number in 0..max_tried { specials.add("<b{number}") }
  for text in texts.first_items(20) {
    if specials.texts.has(text) {
      expect specials.add(text) fails :repeated
    } else {
      specials.add(text)
    }
  }

  for text in texts {
    for size in 0..=text.size {
      expect specials.find(text[..size]) == slow_find(specials, text[..size])
    }
  }
}

// Lists the words, and the special texts in brackets.
fn Specials.shown(self, text: [u8]) -> List<Text> {
  found = @find(text) else return words.split(text).map(word => word.utf8_lossy())
  @shown(text[..found.start]) + ["[{found.index}]"] + @shown(text[found.end..])
}

test "a text that's cut after its whole pieces has the same pieces" (
  picks: List<List<Letter>>,
  letters: List<Letter>,
) {
  specials = picked_specials(picks)
  text = text_of(letters.first_items(40))
  for seen in 0..=text.size {
    cut = specials.whole_size(text[..seen])
    expect specials.shown(text[..cut]) + specials.shown(text[cut..]) == specials.shown(text)
  }
}

test "a word that's full of special texts isn't held back" {
  expect specials_of(["aa"]).whole_size("a".repeat(101)) == 100
  expect specials_of(["<s>", "<s>\n"]).whole_size("<s>".repeat(10)) == 27
  expect specials_of(["x"]).whole_size("abxabxab") == 6
}

test "with no special texts, just what words need is held back" (letters: List<Letter>) {
  expect Specials.new().whole_size(text_of(letters)) == words.whole_size(text_of(letters))
}
