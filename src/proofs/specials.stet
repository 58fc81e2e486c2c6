// Why what's found in the start of a text stays as it is, whatever bytes follow.
part of specials

// Whether a search of the whole text starts afresh at `at`.
spec fn is_fresh_start(specials: [List<u8>], text: [u8], at: Int) -> Bool {
  0 <= at <= text.size and every cut in 0..=text.size - at {
    not can_cut(specials, text[at..], cut) or can_cut(specials, text, at + cut)
  }
}

// Whether every special text that starts before `unsure` would end within the text.
spec fn is_sure(specials: [List<u8>], text: [u8], unsure: Int) -> Bool {
  unsure <= text.size and every special in specials { unsure + special.size <= text.size }
}

proof fn sure_start_stays(specials: [List<u8>], text: [u8], rest: [u8], unsure: Int) {
  require is_sure(specials, text, unsure)

  spec start = next_start(specials, text, 0)
  spec later = next_start(specials, text + rest, 0)
  claim min(later, unsure) == min(start, unsure)
  claim if start < unsure {
    longest_at(specials, text + rest, start) == longest_at(specials, text, start)
  }

  if start < unsure {
    special_rule.longest_is_kept(specials, text + rest, text.size, start)
  }

  if later < unsure {
    special_rule.longest_is_kept(specials, text + rest, text.size, later)
  }
}

proof fn sure_special_stays(specials: [List<u8>], text: [u8], rest: [u8], at: Int, unsure: Int) {
  require at <= text.size,
    is_fresh_start(specials, text + rest, at),
    is_sure(specials, text, unsure)

  spec start = next_start(specials, text[at..], 0)
  claim if at + start < unsure and longest_at(specials, text[at..], start) is some(index) {
    is_fresh_start(specials, text + rest, at + start + specials[index].size)
  }

  sure_start_stays(specials, text[at..], rest, unsure - at)
}

proof fn sure_words_stay(
  specials: [List<u8>],
  text: [u8],
  rest: [u8],
  at: Int,
  unsure: Int,
  cut: Int,
) {
  require at <= text.size,
    is_fresh_start(specials, text + rest, at),
    is_sure(specials, text, unsure)
  require at + next_start(specials, text[at..], 0) >= unsure, 0 <= cut <= max(at, unsure) - at
  require every after: List<u8> { words.can_cut(text[at..max(at, unsure)] + after, cut) }
  claim can_cut(specials, text + rest, at + cut)

  sure_start_stays(specials, text[at..], rest, unsure - at)
  left = (text + rest)[at..]
  start = next_start(specials, left, 0)
  size = max(at, unsure) - at

  // A break between words depends on at most two more bytes.
  near = min(start, size + 2)
  prove left[..near] == text[at..max(at, unsure)] + left[size..near]
  prove words.can_cut(left[..start], cut)
}
