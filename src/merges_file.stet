// The saved form of a vocabulary: a heading, and then a line for each merge in order of rank, with
// the new token's id, the ids of its two parts and its bytes.
//
//     bpe vocabulary of 258 tokens
//     256 32 116 " t"
//     257 256 104 " th"
//
// Only the parts are needed. The rest is for people, and lets a reader notice damage.
import codec
import ./vocabulary { Id, Pair, TokenCount, Vocabulary, byte_tokens }

part proofs/merges_file

pub data InvalidLine { number: Int, reason: LogLine }

spec fn heading_of(size: Int) -> [u8] { "bpe vocabulary of " + signed_decimal(size) + " tokens" }

spec fn hex_digit(value: u8) -> u8 {
  u8.wrap(value + if value < 10 { 48 } else { 87 })
}

spec fn escaped(byte: u8) -> [u8] {
  match byte {
    '\t' => ['\\', 't']
    '\n' => ['\\', 'n']
    '\r' => ['\\', 'r']
    '\\' | '\'' | '"' => ['\\', byte]
    ' '..='~' => [byte]
    else => ['\\', 'x', hex_digit(byte >> 4), hex_digit(byte & 15)]
  }
}

spec fn line_of(id: Int, pair: Pair, spelling: [u8]) -> [u8] {
  signed_decimal(id)
    + " "
    + signed_decimal(pair.left)
    + " "
    + signed_decimal(pair.right)
    + " \""
    + spelling.flat_map(byte => escaped(byte))
    + "\""
}

// The heading, and then the lines for the first `count` merges.
spec fn lines_of(vocabulary: Vocabulary, count: Int) -> [[u8]] {
  require 0 <= count <= vocabulary.merges.size
  decreases count
  claim result.size == count + 1
  claim result[0] == heading_of(vocabulary.size())
  claim every rank in 0..count {
    result[rank + 1] == line_of(
      byte_tokens + rank,
      vocabulary.merges[rank],
      vocabulary.spellings[byte_tokens + rank],
    )
  }

  if count == 0 { return [heading_of(vocabulary.size())] }
  id = byte_tokens + count - 1
  lines_of(vocabulary, count - 1)
    + [line_of(id, vocabulary.merges[count - 1], vocabulary.spellings[id])]
}

spec fn joined(lines: [[u8]]) -> [u8] { lines.flat_map(line => line + "\n") }

// What a vocabulary's file holds.
pub spec fn written(vocabulary: Vocabulary) -> [u8] {
  joined(lines_of(vocabulary, vocabulary.merges.size))
}

fn heading(size: Int) -> Text {
  claim result == heading_of(size)

  "bpe vocabulary of {size} tokens"
}

fn escape(spelling: [u8]) -> Text {
  claim result == spelling.flat_map(byte => escaped(byte))

  codec.escape_bytes(spelling)
}

fn merge_line(vocabulary: Vocabulary, id: Int) -> Text {
  require byte_tokens <= id < vocabulary.size()
  claim result == line_of(id, vocabulary.merges[id - byte_tokens], vocabulary.spellings[id])

  pair = vocabulary.merges[id - byte_tokens]
  "{id} {pair.left} {pair.right} \"{escape(vocabulary.spellings[id])}\""
}

pub fn write(vocabulary: Vocabulary) -> Text {
  claim result == written(vocabulary)

  var text = "{heading(vocabulary.size())}\n"
  for id in byte_tokens..vocabulary.size() {
    invariant text == joined(lines_of(vocabulary, id - byte_tokens))

    text.add("{merge_line(vocabulary, id)}\n")
  }

  text
}

const bad_heading = InvalidLine { number: 1, reason: "expected \"bpe vocabulary of N tokens\"" }

// This many bytes are enough for `check_start`.
pub const start_size = 32

// Refuses a file that plainly isn't a vocabulary, since it may be too large to read whole.
pub fn check_start(start: [u8]) {
  // What was saved gets past this.
  claim every saved: Vocabulary {
    if start.is_prefix_of(written(saved)) and start.size >= min(start_size, written(saved).size) {
      succeeds
    }
  }

  prove every saved: Vocabulary { written(saved).starts_with("bpe vocabulary of ") } by {
    file_starts_with_heading(saved)
  }

  if not (start.strip_prefix("\u{feff}") else start).starts_with("bpe vocabulary of ") {
    fail bad_heading
  }
}

fn parse_heading(line: Str) -> TokenCount? {
  claim every size: TokenCount {
    if line == heading_of(size) { result == size }
  }

  claim if result is some(size) { line == heading_of(size) }

  prove every size: TokenCount { has_number(heading_of(size), 3, size) } by {
    heading_has_size(size)
  }

  digits = try line.words().get(3)
  size = try TokenCount.of(try digits.parse_digits(10))
  if line == heading(size) { size } else { none }
}

fn parse_pair(line: Str) -> Pair? {
  claim every pair: Pair {
    if has_number(line, 1, pair.left) and has_number(line, 2, pair.right) { result == pair }
  }

  [_, left, right, ..] = line.words().list() else return none
  Pair { left: try Id.of(try left.parse_digits(10)), right: try Id.of(try right.parse_digits(10)) }
}

pub fn parse(bytes: [u8]) -> Vocabulary {
  // What was saved is accepted, and reads back as the same vocabulary.
  claim every saved: Vocabulary {
    if bytes == written(saved) {
      succeeds and result.merges == saved.merges and result.spellings == saved.spellings
    }
  }

  // Nothing else is accepted: every line is the one that would be saved, and none is missing.
  claim if succeeds {
    bytes.utf8_lossy().lines().map(line => line.bytes) == lines_of(result, result.merges.size)
  }

  text = bytes.utf8_lossy()
  lines = text.lines()
  prove every saved: Vocabulary {
    if bytes == written(saved) { are_lines_of(lines.map(line => line.bytes), saved) }
  } by {
    file_has_its_lines(saved)
  }

  size = parse_heading(lines.first() else "") else fail bad_heading

  var vocabulary = Vocabulary.new()
  for index in 1..lines.size {
    invariant vocabulary.merges.size == index - 1 and vocabulary.size() <= size
    invariant every rank, pair in vocabulary.merges {
      lines[rank + 1] == line_of(byte_tokens + rank, pair, vocabulary.spellings[byte_tokens + rank])
    }

    invariant every saved: Vocabulary {
      if bytes == written(saved) {
        vocabulary.merges == saved.merges[..index - 1]
          and vocabulary.spellings == saved.spellings[..vocabulary.size()]
      }
    }

    number = index + 1
    if vocabulary.size() == size {
      fail InvalidLine { number, reason: "there are more tokens than the heading says" }
    }

    pair = parse_pair(lines[index]) else fail InvalidLine { number, reason: "expected a merge" }
    id = vocabulary.add_merge(pair) catch e { fail InvalidLine { number, reason: e.message } }

    // This also stops a short file from doubling a token's size until memory runs out.
    if lines[index] != merge_line(vocabulary, id) {
      fail InvalidLine { number, reason: "the id or the bytes don't match the merge" }
    }
  }

  if vocabulary.size() < size {
    fail InvalidLine { number: lines.size + 1, reason: "the file is cut short" }
  }

  vocabulary
}
