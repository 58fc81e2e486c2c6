// Cuts bytes into words, which no token reaches across.
//
// A word is a run of letters, of digits, of other marks or of whitespace. The last space before a
// run of letters, digits or marks goes with that run, so "if  x1" is "if", " ", " x" and "1".

type Kind = letter | digit | mark | whitespace

// Bytes above 127 are letters, so that no UTF-8 character is ever cut.
table kind(byte: u8) -> Kind {
  'a'..='z' or 'A'..='Z' or 128..=255 => :letter
  '0'..='9'                           => :digit
  ' ' or '\t'..='\r'                  => :whitespace
  else                                => :mark
}

fn is_leading_space(text: [u8], at: Size) -> Bool {
  at + 1 < text.size and text[at] == ' ' and kind(text[at + 1]) != :whitespace
}

// Whether one word ends before `text[at]` and another starts there. This depends on that byte and
// its two neighbors alone, which is what lets a file be read in blocks.
fn is_boundary(text: [u8], at: Size) -> Bool {
  require 0 < at < text.size

  is_leading_space(text, at) or (kind(text[at - 1]) != kind(text[at]) and text[at - 1] != ' ')
}

pub fn split(text: [u8]) -> List<[u8]> {
  // No byte is lost, added or moved.
  claim result.flat_map(word => word) == text

  var words = List<[u8]>(), start: Size = 0
  for at in 1..text.size {
    if is_boundary(text, at) {
      words.push(text[start..at])
      start = at
    }
  }

  if start < text.size { words.push(text[start..]) }
  words
}

// Returns how much of `text` is whole words, whatever bytes may follow it.
pub fn whole_size(text: [u8]) -> Size {
  claim result <= text.size

  for at in reverse 1..text.size - 1 {
    if is_boundary(text, at) { return at }
  }

  0
}
