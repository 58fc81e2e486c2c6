// Special texts, such as "<|end|>", each of which is one token wherever it occurs.
//
// They're found before words are. The one that starts first wins, then the longest, and the search
// goes on after it. The text on each side of one is cut into words as if it were a whole file.
import ./prefix_tree { PrefixTree }
import ./words { words_of }

part proofs/specials

pub type Specials {
  pub readonly texts: List<List<u8>>,
  max_size: Size = 0,
  tree: PrefixTree,
  // For each byte, the indexes of the texts that start with it.
  starting_with: List<List<Size>>,
  // For each two bytes, whether a text could start there. So "<|1|>" isn't tried at "<p>".
  could_start: List<Bool>,
}
  // None is empty or repeated.
  claim every text in @texts { text.size > 0 }
  claim every later in 0..@texts.size {
    every earlier in 0..later { @texts[earlier] != @texts[later] }
  }
  // The other fields follow from `texts`.
  claim every text in @texts { text.size <= @max_size }
  claim @max_size == 0 or any text in @texts { text.size == @max_size }
  claim @tree.texts == @texts
  claim @starting_with.size == 256
  claim every index, text in @texts { @starting_with[text[0]].has(index) }
  claim every indexes in @starting_with {
    every index in indexes { index < @texts.size }
  }
  claim @could_start.size == 256 * 256
  claim every text in @texts {
    every key in 256 * text[0]..256 * text[0] + 256 {
      @could_start[key] or (text.size > 1 and key != 256 * text[0] + text[1])
    }
  }

pub table SpecialError | message: LogLine {
  empty                | "a special token can't be empty"
  repeated             | "a special token is repeated"
}

pub fn Specials.new() -> Specials {
  claim result.texts.is_empty()

  Specials {
    texts: [],
    tree: PrefixTree.new(),
    starting_with: List.filled(256, List<Size>()),
    could_start: List.filled(256 * 256, false),
  }
}

pub fn Specials.add(edit self, text: [u8]) {
  claim fails == (text.is_empty() or (old @texts).has(text))
  claim @texts == if succeeds { old @texts + [text] } else { old @texts }

  if text.is_empty() { fail SpecialError.empty }
  if @tree.longest_start(text) is some(index) and @texts[index].size == text.size {
    fail SpecialError.repeated
  }

  row = 256 * Int(text[0])
  if text.size == 1 {
    @could_start[row..row + 256].fill(true)
  } else {
    @could_start[row + text[1]] = true
  }

  @max_size = max(@max_size, text.size)
  @tree.add(text, @texts.size)
  @starting_with[text[0]].push(@texts.size)
  @texts.push(text)
}

pub spec fn occurs_at(text: [u8], special: [u8], at: Int) -> Bool {
  special.size > 0 and appears_at(text, special, at)
}

// The index of the longest special text that starts at `at`, if any does.
pub spec fn longest_at(specials: [List<u8>], text: [u8], at: Int) -> Int? {
  decreases specials.size
  claim if result is some(index) {
    0 <= index < specials.size and occurs_at(text, specials[index], at)
  }

  claim every other in specials {
    not occurs_at(text, other, at) or (result is some(index) and other.size <= specials[index].size)
  }

  last = specials.last() else return none
  best = longest_at(specials[..specials.size - 1], text, at)
  if not occurs_at(text, last, at) { return best }
  if best is some(index) and specials[index].size >= last.size { best } else { specials.size - 1 }
}

// Where the first special text from `from` on starts, or else where the text ends.
pub spec fn next_start(specials: [List<u8>], text: [u8], from: Int) -> Int {
  decreases text.size - from
  claim min(from, text.size) <= result <= text.size
  claim result == text.size or longest_at(specials, text, result) is not none
  claim every at in from..result { longest_at(specials, text, at) is none }

  if from >= text.size { return text.size }
  if longest_at(specials, text, from) is none { next_start(specials, text, from + 1) } else { from }
}

// A word, or a special text by its index.
pub spec type Piece = word([u8]) | special(Int)

pub spec fn plain_pieces(text: [u8]) -> [Piece] { words_of(text).map(word => Piece.word(word)) }

// The rule: a text's words and special texts, in order. The text may be a whole file, of any size.
pub spec fn pieces_of(specials: [List<u8>], text: [u8]) -> [Piece] {
  decreases text.size

  start = next_start(specials, text, 0)
  index = longest_at(specials, text, start) else return plain_pieces(text)
  plain_pieces(text[..start])
    + [Piece.special(index)]
    + pieces_of(specials, text[start + specials[index].size..])
}

spec fn Piece.words(self) -> [[u8]] {
  match self {
    :word(word) => [word]
    :special(_) => []
  }
}

// A text's words, without its special texts.
pub spec fn words_between(specials: [List<u8>], text: [u8]) -> [[u8]] {
  pieces_of(specials, text).flat_map(piece => piece.words())
}

spec fn has_none(specials: [List<u8>], text: [u8]) -> Bool {
  every special in specials {
    every at in 0..text.size { not occurs_at(text, special, at) }
  }
}

// No special text is missed, so none is ever part of a word that's learned from or tokenized.
pub proof fn no_word_has_a_special(specials: [List<u8>], text: [u8]) {
  claim every word in words_between(specials, text) { has_none(specials, word) }
  decreases text.size

  start = next_start(specials, text, 0)
  words_in_steps(specials, text)
  words_have_none(specials, text[..start])
  if longest_at(specials, text, start) is some(index) {
    no_word_has_a_special(specials, text[start + specials[index].size..])
  }
}

// Whether a text can be cut here without cutting a word or a special text that's found.
pub spec fn can_cut(specials: [List<u8>], text: [u8], at: Int) -> Bool {
  decreases text.size
  claim if result { 0 <= at <= text.size }

  if at == 0 or at == text.size { return true }
  start = next_start(specials, text, 0)
  if at <= start { return words.can_cut(text[..start], at) }
  index = longest_at(specials, text, start) else return false
  end = start + specials[index].size
  at >= end and can_cut(specials, text[end..], at - end)
}

pub proof fn cutting_keeps_pieces(specials: [List<u8>], text: [u8], at: Int) {
  require can_cut(specials, text, at)
  claim pieces_of(specials, text)
    == pieces_of(specials, text[..at]) + pieces_of(specials, text[at..])
  decreases text.size

  start = next_start(specials, text, 0)
  if 0 < at <= start {
    cut_before_any_special(specials, text, at)
  } else if 0 < at < text.size and longest_at(specials, text, start) is some(index) {
    end = start + specials[index].size
    first_is_kept(specials, text, at)
    cutting_keeps_pieces(specials, text[end..], at - end)
  }
}

// Trying this many texts in turn is quicker than going down the tree.
const max_tried = 16

fn Specials.longest_at(self, text: [u8], at: Size) -> Size? {
  require at < text.size
  claim result == longest_at(@texts, text, at)

  candidates = @starting_with[text[at]]
  if candidates.size > max_tried { return @tree.longest_start(text[at..]) }

  var best: Size? = none, best_size = 0
  for done, index in candidates {
    invariant if best is some(chosen) {
      chosen < @texts.size
        and occurs_at(text, @texts[chosen], at)
        and best_size == @texts[chosen].size
    } else {
      best_size == 0
    }

    invariant every other in candidates[..done] {
      not occurs_at(text, @texts[other], at) or @texts[other].size <= best_size
    }

    special = @texts[index]
    if special.size > best_size and text[at..].starts_with(special) {
      (best, best_size) = (index, special.size)
    }
  }

  best
}

// The special text `texts[index]` was found at `start..end`.
pub data Found { index: Size, start: Size, end: Size }

// Returns the special text that starts first, and the longest of those that start there.
pub fn Specials.find(self, text: [u8]) -> Found? {
  spec start = next_start(@texts, text, 0)
  claim if result is some(found) {
    found.start == start
      and longest_at(@texts, text, start) == found.index
      and found.end == start + @texts[found.index].size
  } else {
    start == text.size
  }

  if @texts.is_empty() { return none }

  for at in 0..text.size {
    if at + 1 < text.size and not @could_start[256 * Int(text[at]) + text[at + 1]] { continue }
    if @longest_at(text, at) is some(index) {
      return Found { index, start: at, end: at + @texts[index].size }
    }
  }

  none
}

// Returns how much of `text` is whole words and special texts, whatever bytes may follow it.
pub fn Specials.whole_size(self, text: [u8]) -> Size {
  claim result <= text.size
  claim every rest: List<u8> { can_cut(@texts, text + rest, result) }

  // From here on, the bytes that follow could complete a special text, or a longer one.
  unsure = text.size - @max_size
  var at: Size = 0
  while @find(text[at..]) is some(found) and at + found.start < unsure {
    // Whatever follows, a special text ends at `at`, or the text starts there.
    invariant at <= text.size and every rest: List<u8> { is_fresh_start(@texts, text + rest, at) }

    prove every rest: List<u8> { is_fresh_start(@texts, text + rest, at + found.end) } by {
      sure_special_stays(@texts, text, rest, at, unsure)
    }

    at += found.end
  }

  size = words.whole_size(text[at..max(at, unsure)])
  prove every rest: List<u8> { can_cut(@texts, text + rest, at + size) } by {
    sure_words_stay(@texts, text, rest, at, unsure, size)
  }

  at + size
}
