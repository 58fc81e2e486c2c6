import ./samples { picked_vocabulary, vocabulary_of }

const example = """
  bpe vocabulary of 260 tokens
  256 32 116 " t"
  257 256 34 " t\\""
  258 10 92 "\\n\\\\"
  259 195 169 "\\xc3\\xa9"

  """

test "each merge is a line, in order of rank" {
  vocabulary = vocabulary_of([(' ', 't'), (256, '"'), ('\n', '\\'), (0xc3, 0xa9)])
  expect write(vocabulary) == example
  expect parse(example).merges == vocabulary.merges
  expect parse(example.replace("\n", "\r\n")).merges == vocabulary.merges
}

test "any vocabulary reads back" (picks: List<(u8, u8)>, left: u8, right: u8) {
  for vocabulary in [picked_vocabulary(picks), vocabulary_of([(left, right)])] {
    expect parse(write(vocabulary)).merges == vocabulary.merges
  }
}

fn refusal(text: [u8]) -> Text {
  _ = parse(text) catch e { return "{e.number}: {e.reason}" }
  "accepted"
}

test "a bad file is refused at the line that's wrong" {
  for bad in ["", "hello", "bpe vocabulary of 255 tokens", "bpe vocabulary of 4294967296 tokens"] {
    expect refusal(bad) == "1: expected \"bpe vocabulary of N tokens\""
  }

  start = "bpe vocabulary of 258 tokens\n256 97 98 \"ab\"\n"
  expect refusal(start) == "3: the file is cut short"
  expect refusal(start + "257 97") == "3: expected a merge"
  expect refusal(start + "257 97 4294967296 \"a\"") == "3: expected a merge"
  expect refusal(start + "257 97 98 \"ab\"") == "3: this pair is merged twice"
  expect refusal(start + "257 97 257 \"aa\"") == "3: a part isn't an earlier token"
  expect refusal(start + "258 97 97 \"aa\"") == "3: the id or the bytes don't match the merge"
  expect refusal(start + "257 256 256 \"\"") == "3: the id or the bytes don't match the merge"
  expect refusal(start + "257 97 97 \"aa\"\nmore")
    == "4: there are more tokens than the heading says"
}

const with_specials = example.replace("260 tokens", "262 tokens")
  + "260 special \"<|end|>\"\n261 special \" \\\"\\r\\n\\xc3\\xa9\"\n"

test "special tokens follow the merges, escaped like other tokens" {
  var vocabulary = parse(example)
  vocabulary.add_special("<|end|>")
  vocabulary.add_special(" \"\r\né")
  expect write(vocabulary) == with_specials
  expect parse(with_specials).specials.texts == vocabulary.specials.texts
  expect parse(with_specials.replace("\n", "\r\n")).spellings == vocabulary.spellings
}

test "any special texts read back" (picks: List<(u8, u8)>, texts: Set<List<u8>>) {
  var vocabulary = picked_vocabulary(picks)
  for text in texts {
    if not text.is_empty() { vocabulary.add_special(text) }
  }

  read_back = parse(write(vocabulary))
  expect read_back.merges == vocabulary.merges
  expect read_back.specials.texts == vocabulary.specials.texts
}

test "a bad special token is refused, and so is a merge after one" {
  start = "bpe vocabulary of 258 tokens\n256 special \"<s>\"\n"
  expect refusal(start + `257 special "</s>"`) == "accepted"
  expect refusal(start) == "3: the file is cut short"
  expect refusal(start + `257 special ""`) == "3: a special token can't be empty"
  expect refusal(start + `257 special "<s>"`) == "3: a special token is repeated"
  expect refusal(start + `257 97 98 "ab"`) == "3: a merge can't follow a special token"
  expect refusal(start + "257 special \"a\"\n258 special \"b\"")
    == "4: there are more tokens than the heading says"

  for line in [
    `258 special "a"`,
    `257 special a`,
    `257 special "`,
    `257 special "a`,
    `257 special "a" `,
    `257 special "a"b"`,
    `257 special "a\"`,
    `257 special "\x61"`,
    `257 special "\xg0"`,
    `257 special "\q"`,
    `257 special "é"`,
  ] {
    expect refusal(start + line) == "3: the id or the text of the special token is wrong"
  }
}

test "a line that isn't UTF-8 is refused" {
  stray: [u8] = each([0xff], [0xe4, 0xba])
  expect refusal(concat(["bpe vocabulary of 257 tokens\n256 special \"", stray, "\""]))
    == "2: the id or the text of the special token is wrong"

  start = "bpe vocabulary of 258 tokens\n256 239 191 \"\\xef\\xbf\"\n"
  expect refusal(concat([start, "257 256 189 \"", stray, "\""]))
    == "3: the id or the bytes don't match the merge"
}

test "a damaged file is never read as other merges" (position: u16, new_byte: u8?) {
  var damaged = copy example.bytes
  at = Int(position) % damaged.size
  if new_byte is some(byte) { damaged[at] = byte } else { damaged.truncate(at) }

  vocabulary = parse(damaged) catch _ { return }
  expect vocabulary.merges == parse(example).merges
}
