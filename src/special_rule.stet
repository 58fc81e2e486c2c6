// How a text falls into words and special texts, and what follows from that. None of this runs.
//
// Special texts are found before words are. The one that starts first wins, then the longest, and
// the search goes on after it. The text on each side of one is cut into words as if it were a whole
// file.
import ./words { words_of }

part proofs/special_rule

pub spec fn occurs_at(text: [u8], special: [u8], at: Int) -> Bool {
  special.size > 0 and appears_at(text, special, at)
}

// The index of the longest special text that starts at `at`, if any does.
pub spec fn longest_at(specials: [List<u8>], text: [u8], at: Int) -> Int? {
  decreases specials.size
  claim if result is some(index) {
    0 <= index < specials.size and occurs_at(text, specials[index], at)
  }

  claim every other in specials {
    not occurs_at(text, other, at) or (result is some(index) and other.size <= specials[index].size)
  }

  last = specials.last() else return none
  best = longest_at(specials[..specials.size - 1], text, at)
  if not occurs_at(text, last, at) { return best }
  if best is some(index) and specials[index].size >= last.size { best } else { specials.size - 1 }
}

// Where the first special text from `from` on starts, or else where the text ends.
pub spec fn next_start(specials: [List<u8>], text: [u8], from: Int) -> Int {
  decreases text.size - from
  claim min(from, text.size) <= result <= text.size
  claim result == text.size or longest_at(specials, text, result) is not none
  claim every at in from..result { longest_at(specials, text, at) is none }

  if from >= text.size { return text.size }
  if longest_at(specials, text, from) is none { next_start(specials, text, from + 1) } else { from }
}

// A word, or a special text by its index.
pub spec type Piece = word([u8]) | special(Int)

pub spec fn word_pieces(text: [u8]) -> [Piece] { words_of(text).map(word => Piece.word(word)) }

// The rule: a text's words and special texts, in order. The text may be a whole file, of any size.
pub spec fn pieces_of(specials: [List<u8>], text: [u8]) -> [Piece] {
  decreases text.size

  start = next_start(specials, text, 0)
  index = longest_at(specials, text, start) else return word_pieces(text)
  word_pieces(text[..start])
    + [Piece.special(index)]
    + pieces_of(specials, text[start + specials[index].size..])
}

spec fn Piece.words(self) -> [[u8]] {
  match self {
    :word(word) => [word]
    :special(_) => []
  }
}

// A text's words, without its special texts.
pub spec fn words_between(specials: [List<u8>], text: [u8]) -> [[u8]] {
  pieces_of(specials, text).flat_map(piece => piece.words())
}

// Whether a text can be cut here without cutting a word or a special text that's found.
pub spec fn can_cut(specials: [List<u8>], text: [u8], at: Int) -> Bool {
  decreases text.size
  claim if result { 0 <= at <= text.size }

  if at == 0 or at == text.size { return true }
  start = next_start(specials, text, 0)
  if at <= start { return words.can_cut(text[..start], at) }
  index = longest_at(specials, text, start) else return false
  end = start + specials[index].size
  at >= end and can_cut(specials, text[end..], at - end)
}

// ---- What follows from the rule

spec fn has_none(specials: [List<u8>], text: [u8]) -> Bool {
  every special in specials {
    every at in 0..text.size { not occurs_at(text, special, at) }
  }
}

// No special text is missed, so none is ever part of a word that's learned from or tokenized.
pub proof fn no_word_has_a_special(specials: [List<u8>], text: [u8]) {
  claim every word in words_between(specials, text) { has_none(specials, word) }
  decreases text.size

  start = next_start(specials, text, 0)
  words_in_steps(specials, text)
  words_have_none(specials, text[..start])
  if longest_at(specials, text, start) is some(index) {
    no_word_has_a_special(specials, text[start + specials[index].size..])
  }
}

pub proof fn cutting_keeps_pieces(specials: [List<u8>], text: [u8], at: Int) {
  require can_cut(specials, text, at)
  claim pieces_of(specials, text)
    == pieces_of(specials, text[..at]) + pieces_of(specials, text[at..])
  decreases text.size

  start = next_start(specials, text, 0)
  if 0 < at <= start {
    cut_before_any_special(specials, text, at)
  } else if 0 < at < text.size and longest_at(specials, text, start) is some(index) {
    end = start + specials[index].size
    first_is_kept(specials, text, at)
    cutting_keeps_pieces(specials, text[end..], at - end)
  }
}

pub proof fn words_in_steps(specials: [List<u8>], text: [u8]) {
  spec start = next_start(specials, text, 0)
  claim words_between(specials, text)
    == if longest_at(specials, text, start) is some(index) {
      words_of(text[..start]) + words_between(specials, text[start + specials[index].size..])
    } else {
      words_of(text)
    }

  word_pieces_are_words(text)
  word_pieces_are_words(text[..start])
}
