// Inputs that several modules' tests share.
import ./vocabulary { Id, Pair, Vocabulary, byte_tokens }

// With so few bytes, generated text is full of repeats, overlaps and ties.
pub table Letter | byte: u8 {
  a              | 'a'
  b              | 'b'
  space          | ' '
}

pub fn text_of(letters: [Letter]) -> List<u8> { letters.map(letter => letter.byte) }

pub fn vocabulary_of(merges: [(Id, Id)]) -> Vocabulary {
  var vocabulary = Vocabulary.new()
  for (left, right) in merges { _ = vocabulary.add_merge(Pair { left, right }) }
  vocabulary
}

// Makes any vocabulary over the letters, including ones that training never would.
pub fn picked_vocabulary(picks: [(u8, u8)]) -> Vocabulary {
  var vocabulary = Vocabulary.new(), tokens = Letter.all.map(letter => Id(letter.byte))
  for (left, right) in picks.first_items(16) {
    pair = Pair { left: tokens[Int(left) % tokens.size], right: tokens[Int(right) % tokens.size] }
    if not vocabulary.merges.has(pair) { tokens.push(vocabulary.add_merge(pair)) }
  }

  vocabulary
}
