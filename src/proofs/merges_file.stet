// Why a saved vocabulary reads back.
part of merges_file

// Whether a line's word at `index` is this number.
spec fn has_number(line: [u8], index: Int, number: Int) -> Bool {
  0 <= index < line.word_list().size and line.word_list()[index].parse_digits(10) == number
}

// Whether a vocabulary has the first tokens of another.
spec fn is_start_of(start: Vocabulary, whole: Vocabulary) -> Bool {
  start.merges.is_prefix_of(whole.merges)
    and start.spellings.is_prefix_of(whole.spellings)
    and start.first_special() == min(start.size(), whole.first_special())
}

spec fn quoted_of(text: [u8], style: Style) -> [u8] { "\"" + escapes_of(text, style) + "\"" }

spec fn is_quoted(quoted: [u8], text: [u8]) -> Bool {
  quoted == quoted_of(text, :readable) or quoted == quoted_of(text, :ascii)
}

// Whether this is what follows the id in a token's line, as far as telling its kind goes.
spec fn is_rest_of(rest: [u8], saved: Vocabulary, id: Int) -> Bool {
  require byte_tokens <= id < saved.size()

  if id < saved.first_special() { return rest.size > 0 and rest[0].is_digit() }
  rest == "special " + quoted_of(saved.spellings[id], :readable)
    or rest == "special " + quoted_of(saved.spellings[id], :ascii)
}

// Whether this is text that can't end a line.
spec fn is_printable(line: [u8]) -> Bool {
  is_utf8(line) and every byte in line { byte >= ' ' }
}

proof fn word_ends_at_space(word: [u8], rest: [u8]) {
  require word.size > 0, every byte in word { byte > ' ' }
  claim (word + " " + rest).word_list() == [word] + rest.word_list()
}

proof fn number_ends_at_space(number: Int, rest: [u8]) {
  require 0 <= number <= 0xffff_ffff
  claim (signed_decimal(number) + " " + rest).word_list()
    == [signed_decimal(number)] + rest.word_list()
  claim signed_decimal(number).parse_digits(10) == number and is_printable(signed_decimal(number))
}

proof fn heading_has_size(size: TokenCount) {
  claim has_number(heading_of(size), 3, size) and is_printable(heading_of(size))

  rest = signed_decimal(size) + " " + "tokens"
  number_ends_at_space(size, "tokens")
  word_ends_at_space("of", rest)
  word_ends_at_space("vocabulary", "of" + " " + rest)
  word_ends_at_space("bpe", "vocabulary" + " " + ("of" + " " + rest))
  prove heading_of(size) == "bpe" + " " + ("vocabulary" + " " + ("of" + " " + rest))
}

proof fn escapes_are_printable(spelling: [u8], style: Style) {
  claim is_printable(escapes_of(spelling, style))
}

proof fn line_has_pair(id: Int, pair: Pair, escapes: [u8]) {
  require 0 <= id <= 0xffff_ffff

  spec line = line_of(id, pair, escapes)
  claim has_number(line, 1, pair.left) and has_number(line, 2, pair.right)

  quoted = "\"" + escapes + "\""
  from_right = signed_decimal(pair.right) + " " + quoted
  from_left = signed_decimal(pair.left) + " " + from_right
  number_ends_at_space(id, from_left)
}

proof fn line_is_printable(saved: Vocabulary, id: Int, style: Style) {
  require byte_tokens <= id < saved.size()
  claim is_printable(line_for(saved, id, style))

  escapes_are_printable(saved.spellings[id], style)
}

proof fn lines_read_back(lines: [[u8]]) {
  require every line in lines { is_printable(line) }
  claim joined(lines).line_list() == lines
  claim is_utf8(joined(lines))
  decreases lines.size

  if lines.size > 0 {
    lines_read_back(lines[1..])
    prove lines == [lines[0]] + lines[1..]
  }
}

proof fn file_has_its_lines(saved: Vocabulary, style: Style) {
  claim is_utf8(written(saved, style)) and not written(saved, style).starts_with("\u{feff}")
  claim are_lines_of(written(saved, style).line_list(), saved)

  lines = lines_of(saved, saved.size() - byte_tokens, style)
  prove every index in 1..lines.size { is_printable(lines[index]) } by {
    line_is_printable(saved, byte_tokens + index - 1, style)
  }

  lines_read_back(lines)
}

proof fn file_starts_with_heading(saved: Vocabulary, style: Style) {
  claim written(saved, style).starts_with("bpe vocabulary of ")

  lines = lines_of(saved, saved.size() - byte_tokens, style)
  prove lines == [lines[0]] + lines[1..]
}
