// Why escaped bytes read back, and fit on one line.
part of escapes

// Whether these are the bytes of `original` in turn, each escaped or, above 127, as itself.
spec fn stands_for(escaped: [u8], original: [u8]) -> Bool {
  decreases original.size

  if original.size == 0 { return escaped.size == 0 }
  first = if escaped.size > 0 and escaped[0] >= 128 {
    [original[0]]
  } else {
    byte_form(original[0])
  }

  escaped.starts_with(first) and stands_for(escaped[first.size..], original[1..])
}

proof fn form_stands_for(original: [u8], style: Style) {
  claim stands_for(styled_form(original, style), original)
  decreases original.size

  if style is :readable and starts_shown(original) {
    size = utf8_width(original[0])
    form_stands_for(original[size..], style)
  } else if original.size > 0 {
    form_stands_for(original[1..], style)
    prove original == [original[0]] + original[1..]
  }
}

// Whether `text` is right for the bytes before `start`, and none from there to `at` is shown.
spec fn is_escaped_up_to(text: [u8], spelling: [u8], start: Int, at: Int) -> Bool {
  require 0 <= start <= at <= spelling.size

  text + styled_form(spelling[start..at], :ascii) + readable_form(spelling[at..])
    == readable_form(spelling)
}

proof fn escaping_goes_on(text: [u8], spelling: [u8], start: Int, at: Int) {
  require 0 <= start <= at < spelling.size, is_escaped_up_to(text, spelling, start, at)

  spec end = at + utf8_width(spelling[at])
  spec waiting = styled_form(spelling[start..at], :ascii)
  claim if starts_shown(spelling[at..]) {
    end <= spelling.size
      and is_escaped_up_to(text + waiting + spelling[at..end], spelling, end, end)
  } else {
    is_escaped_up_to(text, spelling, start, at + 1)
  }
}

// The styles differ only where a character is shown.
pub proof fn styles_agree_on_ascii(spelling: [u8]) {
  claim if (every byte in spelling { byte < 128 })
      or (every byte in readable_form(spelling) { byte < 128 }) {
    readable_form(spelling) == styled_form(spelling, :ascii)
  }

  decreases spelling.size

  if spelling.size > 0 and not starts_shown(spelling) { styles_agree_on_ascii(spelling[1..]) }
}

pub proof fn form_is_printable(spelling: [u8], style: Style) {
  claim is_printable(styled_form(spelling, style))
}
