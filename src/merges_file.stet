// The saved form of a vocabulary: a heading, and then a line for each merge in order of rank, with
// the new token's id, the ids of its two parts and its bytes.
//
//     bpe vocabulary of 258 tokens
//     256 32 116 " t"
//     257 256 104 " th"
//
// Only the parts are needed. The rest is for people, and lets a reader notice damage.
import codec
import ./vocabulary { Id, Pair, TokenCount, Vocabulary, byte_tokens }

pub data InvalidLine { number: Int, reason: LogLine }

fn heading(size: Int) -> Text { "bpe vocabulary of {size} tokens" }

fn merge_line(vocabulary: Vocabulary, id: Int) -> Text {
  pair = vocabulary.merges[id - byte_tokens]
  "{id} {pair.left} {pair.right} \"{codec.escape_bytes(vocabulary.spellings[id])}\""
}

pub fn write(vocabulary: Vocabulary) -> Text {
  var text = "{heading(vocabulary.size())}\n"
  for id in byte_tokens..vocabulary.size() { text.add("{merge_line(vocabulary, id)}\n") }
  text
}

fn parse_heading(line: Str) -> TokenCount? {
  digits = try line.words().get(3)
  size = try TokenCount.of(try digits.parse_digits(10))
  if line == heading(size) { size } else { none }
}

fn parse_pair(line: Str) -> Pair? {
  [_, left, right, ..] = line.words().list() else return none
  Pair { left: try Id.of(try left.parse_digits(10)), right: try Id.of(try right.parse_digits(10)) }
}

pub fn parse(bytes: [u8]) -> Vocabulary {
  text = bytes.utf8_lossy()
  lines = text.lines()
  size = parse_heading(lines.first() else "")
    else fail InvalidLine { number: 1, reason: "expected \"bpe vocabulary of N tokens\"" }

  var vocabulary = Vocabulary.new()
  for index in 1..lines.size {
    number = index + 1
    if vocabulary.size() == size {
      fail InvalidLine { number, reason: "there are more tokens than the heading says" }
    }

    pair = parse_pair(lines[index]) else fail InvalidLine { number, reason: "expected a merge" }
    id = vocabulary.add_merge(pair) catch e { fail InvalidLine { number, reason: e.message } }

    // This also stops a short file from doubling a token's size until memory runs out.
    if lines[index] != merge_line(vocabulary, id) {
      fail InvalidLine { number, reason: "the id or the bytes don't match the merge" }
    }
  }

  if vocabulary.size() < size {
    fail InvalidLine { number: lines.size + 1, reason: "the file is cut short" }
  }

  vocabulary
}
