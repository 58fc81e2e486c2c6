// Reads a vocabulary from its file.
//
// The parsers here are loose. A line is only accepted once its token has been added, and writing
// that token gives the same line again.
part of merges_file

pub data InvalidLine { number: Int, reason: LogLine }

const bad_heading = InvalidLine { number: 1, reason: "expected \"bpe vocabulary of N tokens\"" }

// A line that's shorter than this is read whole before it's checked, which is quicker.
const long_line = 1 << 20

fn parse_heading(line: [u8]) -> TokenCount? {
  claim every size: TokenCount {
    if line == heading_form(size) { result == size }
  }

  claim if result is some(size) { line == heading_form(size) }

  prove every size: TokenCount { has_number(heading_form(size), 3, size) } by {
    heading_has_size(size)
  }

  digits = try line.words().get(3)
  size = try TokenCount.of(try digits.parse_digits(10))
  if line == write_heading(size) { size } else { none }
}

fn parse_pair(line: [u8]) -> Pair? {
  claim every pair: Pair {
    if has_number(line, 1, pair.left) and has_number(line, 2, pair.right) { result == pair }
  }

  [_, left, right, ..] = line.words().list() else return none
  Pair { left: try Id.of(try left.parse_digits(10)), right: try Id.of(try right.parse_digits(10)) }
}

// Returns the rest of a line that has `special_mark` after its first word, whatever id that is.
fn after_special_mark(line: [u8]) -> [u8]? {
  claim every saved: Vocabulary {
    every id in byte_tokens..saved.size() {
      if identifies_token(line, saved, id) {
        if result is some(quoted) {
          id >= saved.first_special() and is_quoted(quoted, saved.spellings[id])
        } else {
          id < saved.first_special()
        }
      }
    }
  }

  (_, rest) = line.cut(' ')
  (try rest).strip_prefix(special_mark)
}

fn parse_quoted(quoted: [u8]) -> List<u8>? {
  claim every text: List<u8> {
    if is_quoted(quoted, text) { result == text }
  }

  unescape(try (try quoted.strip_prefix("\"")).strip_suffix("\""))
}

fn bad_special(number: Int) -> InvalidLine {
  InvalidLine { number, reason: "the id or the text of the special token is wrong" }
}

// Adds the token that's on the line with this number. For a merge, the line's start is enough.
fn add_parsed_token(edit vocabulary: Vocabulary, line: [u8], number: Int) {
  require vocabulary.size() < max_tokens
  claim if succeeds {
    vocabulary.size() == old vocabulary.size() + 1 and is_start_of(old vocabulary, vocabulary)
  }

  claim every saved: Vocabulary {
    if is_start_of(old vocabulary, saved)
        and old vocabulary.size() < saved.size()
        and identifies_token(line, saved, old vocabulary.size()) {
      succeeds and is_start_of(vocabulary, saved)
    }
  }

  spec id = vocabulary.size()
  prove every saved: Vocabulary {
    if id < saved.first_special() and identifies_token(line, saved, id) {
      pair = saved.merges[id - byte_tokens]
      has_number(line, 1, pair.left) and has_number(line, 2, pair.right)
    }
  } by {
    line_has_pair(line, id, saved.merges[id - byte_tokens])
  }

  if after_special_mark(line) is some(quoted) {
    text = parse_quoted(quoted) else fail bad_special(number)
    vocabulary.add_special(text) catch e { fail InvalidLine { number, reason: e.message } }
    return
  }

  pair = parse_pair(line) else fail InvalidLine { number, reason: "expected a merge" }
  _ = vocabulary.add_merge(pair) catch e { fail InvalidLine { number, reason: e.message } }
}

// Reads enough of the current line to tell its token, which is all of it only for a special one.
fn read_line_start(edit lines: Lines, id: Int) {
  claim lines.input.name == old lines.input.name
  claim if succeeds { lines.stays(old lines) }
  claim every contents: List<u8> {
    if succeeds and (old lines).current(contents) is some(line) {
      every saved: Vocabulary {
        if byte_tokens <= id < saved.size() and defines_token(line, saved, id) {
          identifies_token(lines.line, saved, id)
        }
      }
    }
  }

  lines.read_up_to(long_line)
  if not lines.is_whole and lines.line.starts_with("{id} {special_mark}\"") {
    lines.read_up_to(system.no_limit)
  }
}

// Whether writing this token gives the line again.
fn is_written_back(line: [u8], vocabulary: Vocabulary, id: Int) -> Bool {
  require byte_tokens <= id < vocabulary.size()
  claim result == defines_token(line, vocabulary, id)

  // A readable line that shows no character is the same as the ASCII one.
  proof ascii_line_has_one_style(vocabulary, id)
  line == write_line(vocabulary, id, if line.is_ascii() { :ascii } else { :readable })
}

// Whether the current line is this token's. The rest of a long one is only read while it's right.
fn confirm_token(edit lines: Lines, vocabulary: Vocabulary, id: Int) -> Bool {
  require byte_tokens <= id < vocabulary.size()
  claim lines.input.name == old lines.input.name
  claim if succeeds and result { lines.is_whole }
  claim if succeeds { lines.stays(old lines) }
  claim every contents: List<u8> {
    if succeeds and (old lines).current(contents) is some(line) {
      result == defines_token(line, vocabulary, id)
    }
  }

  if lines.is_whole { return is_written_back(lines.line, vocabulary, id) }
  lines.matches(write_line(vocabulary, id, :readable))
    or lines.matches(write_line(vocabulary, id, :ascii))
}

// Reads the line with this number, and adds its token.
fn read_token(edit vocabulary: Vocabulary, edit lines: Lines, number: Int) {
  require vocabulary.size() < max_tokens
  claim lines.input.name == old lines.input.name
  claim if succeeds {
    lines.is_whole
      and vocabulary.size() == old vocabulary.size() + 1
      and is_start_of(old vocabulary, vocabulary)
  }

  claim if succeeds { lines.stays(old lines) }
  claim every contents: List<u8> {
    if succeeds and (old lines).current(contents) is some(line) {
      defines_token(line, vocabulary, old vocabulary.size())
    }
  }

  claim every contents: List<u8> {
    every saved: Vocabulary {
      if (old lines).current(contents) is some(line)
          and is_start_of(old vocabulary, saved)
          and old vocabulary.size() < saved.size()
          and defines_token(line, saved, old vocabulary.size()) {
        fails io.Error or (succeeds and is_start_of(vocabulary, saved))
      }
    }
  }

  id = vocabulary.size()
  read_line_start(edit lines, id)
  add_parsed_token(edit vocabulary, lines.line, number)

  // This also stops a short file from doubling a token's size until memory runs out.
  if not confirm_token(edit lines, vocabulary, id) {
    if id >= vocabulary.first_special() { fail bad_special(number) }
    fail InvalidLine { number, reason: "the id or the bytes don't match the merge" }
  }
}

// Moves to the first line, and returns how many tokens it says that there are.
fn read_heading(edit lines: Lines) -> TokenCount? {
  proved require lines.is_whole
  claim lines.input.name == old lines.input.name
  claim if succeeds and result is not none { lines.is_whole }
  claim every contents: List<u8> {
    if succeeds and (old lines).current(contents) is not none {
      later = (old lines).remaining(contents)[1..]
      (result is none or lines.remaining(contents) == later) and every size: TokenCount {
        (result == size) == (later.size > 0 and later[0] == heading_form(size))
      }
    }
  }

  if not lines.next() { return none }
  lines.read_up_to(128)  // No heading is this long.
  if lines.is_whole { parse_heading(lines.line) } else { none }
}

// A wrong file may be larger than memory, so it's refused soon after the place where it goes wrong.
pub fn read(take input: io.Reader) -> Vocabulary {
  proved require is_unread(input)
  spec name = (old input.name)
  claim never uses files except [files.read]

  // What was saved, in either style, is accepted, and reads back as the same vocabulary.
  claim every contents: List<u8> {
    every saved: Vocabulary {
      if io.holds(name, contents) and is_saved_as(saved, contents) {
        fails io.Error
          or (succeeds
            and result.merges == saved.merges
            and result.specials.texts == saved.specials.texts
            and result.spellings == saved.spellings)
      }
    }
  }

  // Nothing else is accepted: every line is its token's in one of the styles, and none is missing.
  claim every contents: List<u8> {
    if succeeds and io.holds(name, contents) { defines_vocabulary(lines_in(contents), result) }
  }

  prove every contents: List<u8> {
    every saved: Vocabulary {
      if is_saved_as(saved, contents) { defines_vocabulary(lines_in(contents), saved) }
    }
  } by {
    file_has_its_lines(saved, :readable)
    file_has_its_lines(saved, :ascii)
  }

  var lines = Lines.new(input)
  size = read_heading(edit lines) else fail bad_heading

  var vocabulary = Vocabulary.new(), number = 2
  while lines.next() {
    invariant lines.is_whole and lines.input.name == name
    invariant vocabulary.size() == byte_tokens + number - 2 and vocabulary.size() <= size
    invariant every contents: List<u8> {
      all = lines_in(contents)
      if io.holds(name, contents) {
        number - 2 < all.size
          and lines.remaining(contents) == all[number - 2..]
          and all[0] == heading_form(size)
          and every done in 1..number - 1 {
            defines_token(all[done], vocabulary, byte_tokens + done - 1)
          }
      }
    }

    invariant every contents: List<u8> {
      every saved: Vocabulary {
        if io.holds(name, contents) and is_saved_as(saved, contents) {
          saved.size() == size and is_start_of(vocabulary, saved)
        }
      }
    }

    if vocabulary.size() == size {
      fail InvalidLine { number, reason: "there are more tokens than the heading says" }
    }

    read_token(edit vocabulary, edit lines, number)
    number += 1
  }

  if vocabulary.size() < size { fail InvalidLine { number, reason: "the file is cut short" } }

  vocabulary
}
