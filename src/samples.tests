// Inputs that several modules' tests share.
import ./specials { Specials }
import ./vocabulary { Id, Pair, Vocabulary, byte_tokens }

// With so few bytes, generated text is full of repeats, overlaps and ties.
pub table Letter | byte: u8 {
  a              | 'a'
  b              | 'b'
  space          | ' '
}

pub fn text_of(letters: [Letter]) -> List<u8> { letters.map(letter => letter.byte) }

pub fn vocabulary_of(merges: [(Id, Id)]) -> Vocabulary {
  var vocabulary = Vocabulary.new()
  for (left, right) in merges { _ = vocabulary.add_merge(Pair { left, right }) }
  vocabulary
}

// Makes any vocabulary over the letters, including ones that training never would.
pub fn picked_vocabulary(picks: [(u8, u8)]) -> Vocabulary {
  var vocabulary = Vocabulary.new(), tokens = Letter.all.map(letter => Id(letter.byte))
  for (left, right) in picks.first_items(16) {
    pair = Pair { left: tokens[Int(left) % tokens.size], right: tokens[Int(right) % tokens.size] }
    if not vocabulary.merges.has(pair) { tokens.push(vocabulary.add_merge(pair)) }
  }

  vocabulary
}

pub fn specials_of(texts: [Str]) -> Specials {
  var specials = Specials.new()
  for text in texts { specials.add(text) }
  specials
}

// Makes a few special texts that are short enough to occur, overlap and start with each other.
pub fn picked_specials(picks: [List<Letter>]) -> Specials {
  var specials = Specials.new()
  for letters in picks.first_items(4) {
    text = text_of(letters.first_items(1 + letters.size % 5))
    if not text.is_empty() and not specials.texts.has(text) { specials.add(text) }
  }

  specials
}
