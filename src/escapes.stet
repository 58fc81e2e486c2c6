// How a token's bytes are written between the quotes of its line in the merges file, and read back.
//
// The spec functions that end in `_form` are the rule. `escape` and `unescape` are proved to follow
// it.
import codec

part proofs/escapes

// Readable text shows whole characters as themselves. Older files have every line in ASCII.
pub type Style = readable | ascii

spec fn hex_digit(value: u8) -> u8 {
  u8.wrap(value + if value < 10 { 48 } else { 87 })
}

// A byte on its own, in ASCII.
spec fn byte_form(byte: u8) -> [u8] {
  match byte {
    '\t' => ['\\', 't']
    '\n' => ['\\', 'n']
    '\r' => ['\\', 'r']
    '\\' | '\'' | '"' => ['\\', byte]
    ' '..='~' => [byte]
    else => ['\\', 'x', hex_digit(byte >> 4), hex_digit(byte & 15)]
  }
}

// The characters of several bytes that can't be seen, or upset an editor.
spec fn is_hidden(point: Int) -> Bool {
  0x80 <= point <= 0xa0 or 0x2000 <= point <= 0x200f or 0x2028 <= point <= 0x202f or point == 0xfeff
}

// Whether these bytes start with a whole character of several bytes that's written as itself.
spec fn starts_shown(bytes: [u8]) -> Bool {
  bytes.size > 0
    and bytes[0] >= 128
    and utf8_whole(bytes, 0)
    and not is_hidden(utf8_point(bytes, 0))
}

spec fn readable_form(bytes: [u8]) -> [u8] {
  decreases bytes.size

  if bytes.size == 0 { return [] }
  if not starts_shown(bytes) { return byte_form(bytes[0]) + readable_form(bytes[1..]) }
  size = utf8_width(bytes[0])
  bytes[..size] + readable_form(bytes[size..])
}

// What's between the quotes.
pub spec fn styled_form(spelling: [u8], style: Style) -> [u8] {
  match style {
    :readable => readable_form(spelling)
    :ascii => spelling.flat_map(byte => byte_form(byte))
  }
}

// Whether this is text that can't end a line.
pub spec fn is_printable(line: [u8]) -> Bool {
  is_utf8(line) and every byte in line { byte >= ' ' }
}

// Returns the character that these bytes start with, if it has several and is written as itself.
fn shown_character(bytes: [u8]) -> Str? {
  claim (result is not none) == starts_shown(bytes)
  claim if result is some(shown) { shown == bytes[..utf8_width(bytes[0])] }

  (character, size) = try bytes.decode_char(0)
  match Int(character) {
    0..=0xa0 | 0x2000..=0x200f | 0x2028..=0x202f | 0xfeff => none
    else => bytes[..size].utf8()
  }
}

fn to_ascii(bytes: [u8]) -> Text {
  claim result == styled_form(bytes, :ascii)

  codec.escape_bytes(bytes)
}

pub fn escape(spelling: [u8], style: Style) -> Text {
  claim result == styled_form(spelling, style)

  proof styles_agree_on_ascii(spelling)
  if style is :ascii or spelling.is_ascii() { return to_ascii(spelling) }

  // The bytes from `start` to `at` are waiting to be escaped.
  var text = "", start = 0, at = 0
  while at < spelling.size {
    invariant 0 <= start <= at <= spelling.size
    invariant is_escaped_up_to(text, spelling, start, at)

    proof escaping_goes_on(text, spelling, start, at)
    spec before = text.bytes
    if shown_character(spelling[at..]) is some(shown) {
      if start < at { text.add(to_ascii(spelling[start..at])) }
      prove text == before + styled_form(spelling[start..at], :ascii)
      prove shown == spelling[at..at + utf8_width(spelling[at])]
      text.add(shown)
      at += shown.size
      start = at
    } else {
      at += 1
    }
  }

  text.add(to_ascii(spelling[start..]))
  text
}

// Returns the byte that the first escape or bare byte stands for, and how long that is.
fn unescape_first(escaped: [u8]) -> (u8, Size)? {
  claim every byte: u8 {
    if escaped.starts_with(byte_form(byte)) {
      result is some((found, size)) and found == byte and size == byte_form(byte).size
    }
  }

  claim if escaped.size > 0 and escaped[0] >= 128 {
    result is some((found, size)) and found == escaped[0] and size == 1
  }

  match escaped {
    ['\\', 'x', high, low, ..] => (u8(16 * (try high.to_digit(16)) + (try low.to_digit(16))), 4)
    ['\\', 't', ..] => ('\t', 2)
    ['\\', 'n', ..] => ('\n', 2)
    ['\\', 'r', ..] => ('\r', 2)
    ['\\', byte, ..] => (byte, 2)
    [byte, ..] => (byte, 1)
    [] => none
  }
}

// Undoes `escape`. It accepts more than that writes, so the caller has to check the line.
pub fn unescape(escaped: [u8]) -> List<u8>? {
  claim every original: List<u8> {
    every style: Style {
      if escaped == styled_form(original, style) { result == original }
    }
  }

  prove every original: List<u8> {
    every style: Style {
      if escaped == styled_form(original, style) { stands_for(escaped, original) }
    }
  } by {
    form_stands_for(original, style)
  }

  var text = List<u8>(), rest = escaped
  while not rest.is_empty() {
    invariant every original: List<u8> {
      if stands_for(escaped, original) {
        text.is_prefix_of(original) and stands_for(rest, original[text.size..])
      }
    }

    (first, size) = try unescape_first(rest)
    text.push(first)
    rest = rest[size..]
  }

  text
}
