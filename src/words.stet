// Cuts bytes into words, which no token reaches across.
//
// A word is a run of letters, of digits, of other marks or of whitespace. The last space before a
// run of letters, digits or marks goes with that run, so "if  x1" is "if", " ", " x" and "1".

part proofs/words

type Kind = letter | digit | mark | whitespace

// Bytes above 127 are letters, so that no UTF-8 character is ever cut.
table kind(byte: u8) -> Kind {
  'a'..='z' or 'A'..='Z' or 128..=255 => :letter
  '0'..='9'                           => :digit
  ' ' or '\t'..='\r'                  => :whitespace
  else                                => :mark
}

pub fn is_whitespace(byte: u8) -> Bool { kind(byte) == :whitespace }

// Whether the byte at `at` is a space that goes with the run after it.
spec fn leads(text: [u8], at: Int) -> Bool {
  0 <= at < text.size - 1 and text[at] == ' ' and kind(text[at + 1]) != :whitespace
}

// The kind of run that a byte belongs to.
spec fn run_kind(text: [u8], at: Int) -> Kind {
  require 0 <= at < text.size

  kind(text[if leads(text, at) { at + 1 } else { at }])
}

// The rule: a word ends before a leading space, and wherever the kind of run changes.
spec fn is_break(text: [u8], at: Int) -> Bool {
  0 < at < text.size and (leads(text, at) or run_kind(text, at - 1) != run_kind(text, at))
}

// Where the word that goes on at `from` ends.
spec fn word_end(text: [u8], from: Int) -> Int {
  decreases text.size - from
  claim min(from, text.size) <= result <= text.size

  if from >= text.size { return text.size }
  if is_break(text, from) { from } else { word_end(text, from + 1) }
}

// A text's words. The text may be a whole file, of any size.
pub spec fn words_of(text: [u8]) -> [[u8]] {
  decreases text.size

  if text.size == 0 { return [] }
  end = word_end(text, 1)
  [text[..end]] + words_of(text[end..])
}

// Whether a text can be cut here without changing its words.
pub spec fn can_cut(text: [u8], at: Int) -> Bool {
  at == 0 or at == text.size or is_break(text, at)
}

pub proof fn cutting_keeps_words(text: [u8], at: Int) {
  require can_cut(text, at)
  claim words_of(text) == words_of(text[..at]) + words_of(text[at..])
  decreases text.size

  if 0 < at < text.size {
    end = word_end(text, 1)
    first_word_is_kept(text, at, 1)
    cutting_keeps_words(text[end..], at - end)
  }
}

// No word ends inside a UTF-8 character, all of whose bytes are above 127 if it has several.
pub proof fn no_character_is_cut(text: [u8], at: Int) {
  require 0 < at < text.size, text[at - 1] > 127, text[at] > 127
  claim not is_break(text, at)
}

fn is_leading_space(text: [u8], at: Size) -> Bool {
  at + 1 < text.size and text[at] == ' ' and kind(text[at + 1]) != :whitespace
}

// Whether one word ends before `text[at]` and another starts there. This depends on that byte and
// its two neighbors alone, which is what lets a file be read in blocks.
fn is_boundary(text: [u8], at: Size) -> Bool {
  require 0 < at < text.size
  claim result == is_break(text, at)

  is_leading_space(text, at) or (kind(text[at - 1]) != kind(text[at]) and text[at - 1] != ' ')
}

pub fn split(text: [u8]) -> List<[u8]> {
  claim result == words_of(text)

  // No byte is lost, added or moved.
  claim result.flat_map(word => word) == text

  var words = List<[u8]>(), start: Size = 0
  for at in 1..text.size {
    invariant start < at and words + words_of(text[start..]) == words_of(text)
    invariant word_end(text[start..], 1) == word_end(text[start..], at - start)

    prove is_break(text[start..], at - start) == is_break(text, at)
    if is_boundary(text, at) {
      prove words_of(text[start..]) == [text[start..at]] + words_of(text[at..])
      words.push(text[start..at])
      start = at
    }
  }

  if start < text.size { words.push(text[start..]) }
  words
}

// Returns how much of `text` is whole words, whatever bytes may follow it.
pub fn whole_size(text: [u8]) -> Size {
  claim result <= text.size
  claim every rest: List<u8> { can_cut(text + rest, result) }

  // No more is held back than has to be.
  claim every at in result + 1..text.size - 1 { not is_break(text, at) }

  for at in reverse 1..text.size - 1 {
    if is_boundary(text, at) { return at }
  }

  0
}
