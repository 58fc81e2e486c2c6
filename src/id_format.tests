import ./words { split }

expect Format.text.write([0, 258]) == "0\n258\n".bytes
expect Format.u16.write([258, 0xffff]) == [2, 1, 255, 255]
expect Format.u32.write([0x1_0102]) == [2, 1, 1, 0]
expect Format.text.read(" 1 2\r\n\n3") == [1, 2, 3]

test "damaged ids are refused" {
  expect Format.text.read(
    each("1 x", "-1", "1,2", "4294967296", "99999999999999999999")
  ) fails :not_an_id
  expect Format.u16.read([1, 0, 2]) fails :cut_short
  expect Format.u32.read([1, 0, 0, 0, 2, 0]) fails :cut_short
}

test "an id may have 20 digits, counting leading zeros" {
  expect Format.text.read("0".repeat(18) + "97") == [97]
  expect Format.text.read("0".repeat(19) + "97") fails :not_an_id
}

test "ids read back, wherever a block ends" (format: Format, numbers: List<Id>, position: u16) {
  ids = numbers.filter(id => id <= format.max_id)
  bytes = format.write(ids)
  expect format.read(bytes) == ids

  cut = format.whole_size(bytes[..Int(position) % (bytes.size + 1)])
  expect format.read(bytes[..cut]) + format.read(bytes[cut..]) == ids
}

fn ids_or_none(text: [u8]) -> List<Id>? {
  Format.text.read(text) catch _ { none }
}

test "a byte separates ids just if it's whitespace in words" {
  byte = u8(each(0..256))
  is_whitespace = split(['\n', byte]).size == 1
  expect (ids_or_none(['1', byte, '2']) == [1, 2]) == is_whitespace
  expect (ids_or_none([byte, byte]) == []) == is_whitespace
}

test "where a block ends never decides whether text is accepted" (picks: List<u8>, position: u16) {
  text = picks.map(pick => "019 \n,-+_x"[Int(pick) % 10])
  cut = Format.text.whole_size(text[..Int(position) % (text.size + 1)])
  if ids_or_none(text[..cut]) is some(before) and ids_or_none(text[cut..]) is some(after) {
    expect ids_or_none(text) == before + after
  } else {
    expect ids_or_none(text) is none
  }
}

test "nor does it for a run of digits of any length" {
  text = "1 " + "0".repeat(each(18..45)) + "7 2"
  for seen in 0..=text.size {
    cut = Format.text.whole_size(text[..seen])
    before = ids_or_none(text[..cut])
    after = ids_or_none(text[cut..])
    expect ids_or_none(text) == if before is some(a) and after is some(b) { a + b } else { none }
  }
}
