fn shown(bytes: [u8]) -> Text { escape(bytes, :readable) }

test "a whole character is written as itself, even beside part of another" {
  expect shown("é认😀") == "é认😀"
  expect shown("東京".bytes[2..]) == `\xb1京`
  expect shown("東京".bytes[..5]) == `東\xe4\xba`
  expect shown(concat(["😀".bytes[..3], "é", "é".bytes[..1], "a"])) == `\xf0\x9f\x98é\xc3a`
  expect shown("é\t\n\r\\'\"\0\u{7f} ~") == `é\t\n\r\\\'\"\x00\x7f ~`
}

test "overlong forms, surrogates and anything above U+10FFFF aren't characters" {
  expect shown([0xc1, 0xbf]) == `\xc1\xbf`
  expect shown([0xe0, 0x9f, 0xbf]) == `\xe0\x9f\xbf`
  expect shown([0xf0, 0x8f, 0xbf, 0xbf]) == `\xf0\x8f\xbf\xbf`
  expect shown([0xed, 0xa0, 0x80, 0xed, 0xbf, 0xbf]) == `\xed\xa0\x80\xed\xbf\xbf`
  expect shown([0xf4, 0x90, 0x80, 0x80]) == `\xf4\x90\x80\x80`
  expect shown([0xf5, 0x80, 0x80, 0x80]) == `\xf5\x80\x80\x80`

  neighbors = "\u{7ff}\u{800}\u{d7ff}\u{e000}\u{ffff}\u{10000}\u{10ffff}"
  expect shown(neighbors) == neighbors
}

test "characters that can't be seen stay escaped, and their neighbors don't" {
  expect shown("\u{80}\u{a0}") == `\xc2\x80\xc2\xa0`
  expect shown("\u{2000}\u{200f}") == `\xe2\x80\x80\xe2\x80\x8f`
  expect shown("\u{2028}\u{202f}") == `\xe2\x80\xa8\xe2\x80\xaf`
  expect shown("\u{feff}") == `\xef\xbb\xbf`

  neighbors = "\u{a1}\u{1fff}\u{2010}\u{2027}\u{2030}\u{fefe}\u{ff00}"
  expect shown(neighbors) == neighbors
}
