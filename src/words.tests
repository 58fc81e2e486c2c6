fn shown(text: Str) -> Text { split(text).map(word => word.utf8_lossy()).join("|") }

expect split("").is_empty()
expect shown("Hello, world 42!") == "Hello|,| world| 42|!"
expect shown("if  x1") == "if| | x|1"
expect shown(" a") == " a"
expect shown("a ") == "a| "
expect shown("a \r\n    b\tc") == "a| \r\n   | b|\t|c"
expect shown("déjà vu 東京 ...") == "déjà| vu| 東京| ..."

// The rule for words shares this table with the code, so no proof would notice a slip in it.
test "every byte is of the kind that it should be" {
  for byte in u8(0)..=255 {
    expected: Kind = if byte.is_letter() or byte > 127 {
      :letter
    } else if "0123456789".bytes.has(byte) {
      :digit
    } else if [9, 10, 11, 12, 13, 32].has(Int(byte)) {
      :whitespace
    } else {
      :mark
    }

    expect kind(byte) == expected
  }
}

table Sample | byte: u8 {
  space      | ' '
  newline    | '\n'
  letter     | 'a'
  digit      | '1'
  mark       | '.'
  high       | 0xff
}

test "a text that's cut after its whole words has the same words" (
  seen: List<Sample>,
  unseen: List<Sample>,
) {
  text = (seen + unseen).map(sample => sample.byte)
  cut = whole_size(text[..seen.size])
  expect split(text[..cut]) + split(text[cut..]) == split(text)
}

test "at most the last two words are held back" (samples: List<Sample>) {
  text = samples.map(sample => sample.byte)
  expect split(text[whole_size(text)..]).size <= 2
}
