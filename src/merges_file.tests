import system { FakeDisk }
import ./samples { picked_vocabulary, vocabulary_of }

with Fs, Disk, FileInfo, FileControl = FakeDisk.new()

fn parse(file: [u8]) -> Vocabulary {
  Fs.files["merges"] = file
  read(io.reader("merges"))
}

const example = """
  bpe vocabulary of 260 tokens
  256 32 116 " t"
  257 256 34 " t\\""
  258 10 92 "\\n\\\\"
  259 195 169 "é"

  """

test "each merge is a line, in order of rank" {
  vocabulary = vocabulary_of([(' ', 't'), (256, '"'), ('\n', '\\'), (0xc3, 0xa9)])
  expect write(vocabulary) == example
  expect parse(example).merges == vocabulary.merges
  expect parse(example.replace("\n", "\r\n")).merges == vocabulary.merges
}

test "any vocabulary reads back" (picks: List<(u8, u8)>, left: u8, right: u8) {
  for vocabulary in [picked_vocabulary(picks), vocabulary_of([(left, right)])] {
    expect parse(write(vocabulary)).merges == vocabulary.merges
  }
}

fn refusal(text: [u8]) -> Text {
  _ = parse(text) catch InvalidLine(e) { return "{e.number}: {e.reason}" }
  "accepted"
}

test "a bad file is refused at the line that's wrong" {
  for bad in ["", "hello", "bpe vocabulary of 255 tokens", "bpe vocabulary of 4294967296 tokens"] {
    expect refusal(bad) == "1: expected \"bpe vocabulary of N tokens\""
  }

  start = "bpe vocabulary of 258 tokens\n256 97 98 \"ab\"\n"
  expect refusal(start) == "3: the file is cut short"
  expect refusal(start + "257 97") == "3: expected a merge"
  expect refusal(start + "257 97 4294967296 \"a\"") == "3: expected a merge"
  expect refusal(start + "257 97 98 \"ab\"") == "3: this pair is merged twice"
  expect refusal(start + "257 97 257 \"aa\"") == "3: a part isn't an earlier token"
  expect refusal(start + "258 97 97 \"aa\"") == "3: the id or the bytes don't match the merge"
  expect refusal(start + "257 256 256 \"\"") == "3: the id or the bytes don't match the merge"
  expect refusal(start + "257 97 97 \"aa\"\nmore")
    == "4: there are more tokens than the heading says"
}

const with_specials = example.replace("260 tokens", "262 tokens")
  + "260 special \"<|end|>\"\n261 special \" \\\"\\r\\né\"\n"

test "special tokens follow the merges, escaped like other tokens" {
  var vocabulary = parse(example)
  vocabulary.add_special("<|end|>")
  vocabulary.add_special(" \"\r\né")
  expect write(vocabulary) == with_specials
  expect parse(with_specials).specials.texts == vocabulary.specials.texts
  expect parse(with_specials.replace("\n", "\r\n")).spellings == vocabulary.spellings
}

test "any special texts read back" (picks: List<(u8, u8)>, texts: Set<List<u8>>) {
  var vocabulary = picked_vocabulary(picks)
  for text in texts {
    if not text.is_empty() { vocabulary.add_special(text) }
  }

  read_back = parse(write(vocabulary))
  expect read_back.merges == vocabulary.merges
  expect read_back.specials.texts == vocabulary.specials.texts
}

test "a bad special token is refused, and so is a merge after one" {
  start = "bpe vocabulary of 258 tokens\n256 special \"<s>\"\n"
  expect refusal(start + `257 special "</s>"`) == "accepted"
  expect refusal(start) == "3: the file is cut short"
  expect refusal(start + `257 special ""`) == "3: a special token can't be empty"
  expect refusal(start + `257 special "<s>"`) == "3: a special token is repeated"
  expect refusal(start + `257 97 98 "ab"`) == "3: a merge can't follow a special token"
  expect refusal(start + "257 special \"a\"\n258 special \"b\"")
    == "4: there are more tokens than the heading says"

  for line in [
    `258 special "a"`,
    `257 special a`,
    `257 special "`,
    `257 special "a`,
    `257 special "a" `,
    `257 special "a"b"`,
    `257 special "a\"`,
    `257 special "\x61"`,
    `257 special "\xg0"`,
    `257 special "\q"`,
    `257 special "é\xc3\xa9"`,
    `257 special "\xC3\xA9"`,
    `257 special "\é"`,
    "257 special \"\u{a0}\"",
    "257 special \"\u{2028}\"",
  ] {
    expect refusal(start + line) == "3: the id or the text of the special token is wrong"
  }
}

test "a file with every byte above 127 escaped still reads, and so does one with both kinds of line" {
  saved = parse(with_specials)
  for older in [
    with_specials.replace("é", `\xc3\xa9`),
    with_specials.replace(`"é"`, `"\xc3\xa9"`),
  ] {
    expect parse(older).merges == saved.merges and parse(older).spellings == saved.spellings
  }
}

test "a merge is refused if it shows another character, a hidden one or only some" {
  start = "bpe vocabulary of 258 tokens\n256 195 169 \"é\"\n"
  expect refusal(start + `257 256 256 "éé"`) == "accepted"
  for line in [
    `257 256 256 "éè"`,
    `257 256 256 "é"`,
    `257 256 256 "é\xc3\xa9"`,
    `257 256 195 "éé"`,
    "257 194 160 \"\u{a0}\"",
  ] {
    expect refusal(start + line) == "3: the id or the bytes don't match the merge"
  }
}

// Slices of this start and end inside characters of each size, and cover each way to write a byte.
const mixed = "é\n京\u{85}\"😀\u{2028}\\xe9\u{fffd}\r\u{feff}"

test "tokens that start or end anywhere in a text read back, in either style" (
  cuts: List<(u8, u8)>,
  style: Style,
) {
  text = cuts.first_items(4).flat_map(((skipped, size)) => {
    copy mixed.bytes[Int(skipped) % mixed.size..].first_items(1 + Int(size) % 8)
  })

  if text.is_empty() { return }

  var vocabulary = Vocabulary.new(), last = Id(text[0])
  for byte in text[1..] {
    last = vocabulary.add_merge(Pair { left: last, right: byte })
  }

  vocabulary.add_special(text)

  var file = "{write_heading(vocabulary.size())}\n"
  for id in byte_tokens..vocabulary.size() { file.add("{write_line(vocabulary, id, style)}\n") }
  expect file.count("\n") == 1 + text.size
  expect parse(file).merges == vocabulary.merges and parse(file).spellings == vocabulary.spellings
}

test "a line that isn't UTF-8 is refused" {
  stray: [u8] = each([0xff], [0xe4, 0xba])
  expect refusal(concat(["bpe vocabulary of 257 tokens\n256 special \"", stray, "\""]))
    == "2: the id or the text of the special token is wrong"

  start = "bpe vocabulary of 258 tokens\n256 239 191 \"\\xef\\xbf\"\n"
  expect refusal(concat([start, "257 256 189 \"", stray, "\""]))
    == "3: the id or the bytes don't match the merge"
}

test "lines that are too long to be read whole first still read back, with any line ending" {
  var vocabulary = vocabulary_of([(0xc3, 0xa9)])
  for id in 256..275 {
    _ = vocabulary.add_merge(Pair { left: Id(id), right: Id(id) })
  }

  vocabulary.add_special("x".repeat(long_line + 100_000))

  file = write(vocabulary)
  saved = each(file, file.replace("é", `\xc3\xa9`)).replace("\n", each("\n", "\r\n"))
  expect parse(saved).spellings == vocabulary.spellings
  expect parse(saved.trim_end()).spellings == vocabulary.spellings
}

test "a damaged file is never read as other merges" (position: u16, new_byte: u8?) {
  var damaged = copy example.bytes
  at = Int(position) % damaged.size
  if new_byte is some(byte) { damaged[at] = byte } else { damaged.truncate(at) }

  expect refusal(damaged) != "accepted" or parse(damaged).merges == parse(example).merges
}
