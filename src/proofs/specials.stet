// Why a text has the same pieces when it's cut between two of them.
part of specials

// What's found at a place depends only on which special texts occur there.
proof fn same_longest(specials: [List<u8>], a: [u8], a_at: Int, b: [u8], b_at: Int) {
  require every special in specials { occurs_at(a, special, a_at) == occurs_at(b, special, b_at) }
  claim longest_at(specials, a, a_at) == longest_at(specials, b, b_at)
  decreases specials.size

  if specials.size > 0 {
    same_longest(specials[..specials.size - 1], a, a_at, b, b_at)
  }
}

// Dropping the end of a text changes nothing at a place whose longest special text is left whole.
proof fn longest_is_kept(specials: [List<u8>], text: [u8], cut: Int, at: Int) {
  require 0 <= cut <= text.size
  require if longest_at(specials, text, at) is some(index) { at + specials[index].size <= cut }
  claim longest_at(specials, text[..cut], at) == longest_at(specials, text, at)
}

proof fn first_is_kept(specials: [List<u8>], text: [u8], cut: Int) {
  spec start = next_start(specials, text, 0)

  require 0 <= cut <= text.size
  require cut <= start
    or (longest_at(specials, text, start) is some(index) and start + specials[index].size <= cut)

  claim next_start(specials, text[..cut], 0) == min(start, cut)
  claim if cut > start {
    longest_at(specials, text[..cut], start) == longest_at(specials, text, start)
  }

  if cut > start { longest_is_kept(specials, text, cut, start) }
}

proof fn first_is_shifted(specials: [List<u8>], text: [u8], cut: Int) {
  spec start = next_start(specials, text, 0)

  require 0 <= cut <= start

  claim next_start(specials, text[cut..], 0) == start - cut
  claim longest_at(specials, text[cut..], start - cut) == longest_at(specials, text, start)

  found = next_start(specials, text[cut..], 0)
  same_longest(specials, text[cut..], found, text, cut + found)
  same_longest(specials, text[cut..], start - cut, text, start)
}

proof fn cut_before_any_special(specials: [List<u8>], text: [u8], at: Int) {
  spec start = next_start(specials, text, 0)

  require 0 < at <= start, words.can_cut(text[..start], at)

  claim pieces_of(specials, text)
    == pieces_of(specials, text[..at]) + pieces_of(specials, text[at..])

  first_is_kept(specials, text, at)
  first_is_shifted(specials, text, at)
  words.cutting_keeps_words(text[..start], at)
  prove pieces_of(specials, text[..at]) == plain_pieces(text[..at])
}

// Whether a search of the whole text starts afresh at `at`.
spec fn is_fresh_start(specials: [List<u8>], text: [u8], at: Int) -> Bool {
  0 <= at <= text.size and every cut in 0..=text.size - at {
    not can_cut(specials, text[at..], cut) or can_cut(specials, text, at + cut)
  }
}

// Whether every special text that starts before `unsure` would end within the text.
spec fn is_sure(specials: [List<u8>], text: [u8], unsure: Int) -> Bool {
  unsure <= text.size and every special in specials { unsure + special.size <= text.size }
}

proof fn sure_start_stays(specials: [List<u8>], text: [u8], rest: [u8], unsure: Int) {
  require is_sure(specials, text, unsure)

  spec start = next_start(specials, text, 0)
  spec later = next_start(specials, text + rest, 0)
  claim min(later, unsure) == min(start, unsure)
  claim if start < unsure {
    longest_at(specials, text + rest, start) == longest_at(specials, text, start)
  }

  if start < unsure { longest_is_kept(specials, text + rest, text.size, start) }
  if later < unsure { longest_is_kept(specials, text + rest, text.size, later) }
}

proof fn sure_special_stays(specials: [List<u8>], text: [u8], rest: [u8], at: Int, unsure: Int) {
  require at <= text.size,
    is_fresh_start(specials, text + rest, at),
    is_sure(specials, text, unsure)

  spec start = next_start(specials, text[at..], 0)
  claim if at + start < unsure and longest_at(specials, text[at..], start) is some(index) {
    is_fresh_start(specials, text + rest, at + start + specials[index].size)
  }

  sure_start_stays(specials, text[at..], rest, unsure - at)
}

proof fn sure_words_stay(
  specials: [List<u8>],
  text: [u8],
  rest: [u8],
  at: Int,
  unsure: Int,
  cut: Int,
) {
  require at <= text.size,
    is_fresh_start(specials, text + rest, at),
    is_sure(specials, text, unsure)
  require at + next_start(specials, text[at..], 0) >= unsure, 0 <= cut <= max(at, unsure) - at
  require every after: List<u8> { words.can_cut(text[at..max(at, unsure)] + after, cut) }
  claim can_cut(specials, text + rest, at + cut)

  sure_start_stays(specials, text[at..], rest, unsure - at)
  left = (text + rest)[at..]
  start = next_start(specials, left, 0)
  size = max(at, unsure) - at

  // A break between words depends on at most two more bytes.
  near = min(start, size + 2)
  prove left[..near] == text[at..max(at, unsure)] + left[size..near]
  prove words.can_cut(left[..start], cut)
}

proof fn plain_pieces_are_words(text: [u8]) {
  claim plain_pieces(text).flat_map(piece => piece.words()) == words_of(text)
}

pub proof fn words_in_steps(specials: [List<u8>], text: [u8]) {
  spec start = next_start(specials, text, 0)
  claim words_between(specials, text)
    == if longest_at(specials, text, start) is some(index) {
      words_of(text[..start]) + words_between(specials, text[start + specials[index].size..])
    } else {
      words_of(text)
    }

  plain_pieces_are_words(text)
  plain_pieces_are_words(text[..start])
}

proof fn words_have_none(specials: [List<u8>], text: [u8]) {
  require has_none(specials, text)
  claim every word in words_of(text) { has_none(specials, word) }
  decreases text.size

  if words_of(text).first() is some(word) { words_have_none(specials, text[word.size..]) }
}
