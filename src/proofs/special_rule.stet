// Why a text has the same pieces when it's cut between two of them.
part of special_rule

// What's found at a place depends only on which special texts occur there.
proof fn same_longest(specials: [List<u8>], a: [u8], a_at: Int, b: [u8], b_at: Int) {
  require every special in specials { occurs_at(a, special, a_at) == occurs_at(b, special, b_at) }
  claim longest_at(specials, a, a_at) == longest_at(specials, b, b_at)
  decreases specials.size

  if specials.size > 0 {
    same_longest(specials[..specials.size - 1], a, a_at, b, b_at)
  }
}

// Dropping the end of a text changes nothing at a place whose longest special text is left whole.
pub proof fn longest_is_kept(specials: [List<u8>], text: [u8], cut: Int, at: Int) {
  require 0 <= cut <= text.size
  require if longest_at(specials, text, at) is some(index) { at + specials[index].size <= cut }
  claim longest_at(specials, text[..cut], at) == longest_at(specials, text, at)
}

proof fn first_is_kept(specials: [List<u8>], text: [u8], cut: Int) {
  spec start = next_start(specials, text, 0)

  require 0 <= cut <= text.size
  require cut <= start
    or (longest_at(specials, text, start) is some(index) and start + specials[index].size <= cut)

  claim next_start(specials, text[..cut], 0) == min(start, cut)
  claim if cut > start {
    longest_at(specials, text[..cut], start) == longest_at(specials, text, start)
  }

  if cut > start { longest_is_kept(specials, text, cut, start) }
}

proof fn first_is_shifted(specials: [List<u8>], text: [u8], cut: Int) {
  spec start = next_start(specials, text, 0)

  require 0 <= cut <= start

  claim next_start(specials, text[cut..], 0) == start - cut
  claim longest_at(specials, text[cut..], start - cut) == longest_at(specials, text, start)

  found = next_start(specials, text[cut..], 0)
  same_longest(specials, text[cut..], found, text, cut + found)
  same_longest(specials, text[cut..], start - cut, text, start)
}

proof fn cut_before_any_special(specials: [List<u8>], text: [u8], at: Int) {
  spec start = next_start(specials, text, 0)

  require 0 < at <= start, words.can_cut(text[..start], at)

  claim pieces_of(specials, text)
    == pieces_of(specials, text[..at]) + pieces_of(specials, text[at..])

  first_is_kept(specials, text, at)
  first_is_shifted(specials, text, at)
  words.cutting_keeps_words(text[..start], at)
  prove pieces_of(specials, text[..at]) == word_pieces(text[..at])
}

proof fn word_pieces_are_words(text: [u8]) {
  claim word_pieces(text).flat_map(piece => piece.words()) == words_of(text)
}

proof fn words_have_none(specials: [List<u8>], text: [u8]) {
  require has_none(specials, text)
  claim every word in words_of(text) { has_none(specials, word) }
  decreases text.size

  if words_of(text).first() is some(word) { words_have_none(specials, text[word.size..]) }
}
