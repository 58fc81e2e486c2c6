// Why a saved vocabulary reads back.
part of merges_file

// Whether a line's word at `index` is this number.
spec fn has_number(line: [u8], index: Int, number: Int) -> Bool {
  0 <= index < line.word_list().size and line.word_list()[index].parse_digits(10) == number
}

// Whether a vocabulary has the first tokens of another.
spec fn is_start_of(start: Vocabulary, whole: Vocabulary) -> Bool {
  start.merges.is_prefix_of(whole.merges)
    and start.spellings.is_prefix_of(whole.spellings)
    and start.first_special() == min(start.size(), whole.first_special())
}

// What a merge's line has before its bytes.
spec fn merge_start(id: Int, pair: Pair) -> [u8] {
  signed_decimal(id) + " " + signed_decimal(pair.left) + " " + signed_decimal(pair.right) + " \""
}

// Whether this is enough of a token's line to tell what the token is.
spec fn identifies_token(line: [u8], saved: Vocabulary, id: Int) -> Bool {
  require byte_tokens <= id < saved.size()

  if id >= saved.first_special() { return defines_token(line, saved, id) }
  line.starts_with(merge_start(id, saved.merges[id - byte_tokens]))
}

spec fn quoted_of(text: [u8], style: Style) -> [u8] { "\"" + styled_form(text, style) + "\"" }

spec fn is_quoted(quoted: [u8], text: [u8]) -> Bool {
  quoted == quoted_of(text, :readable) or quoted == quoted_of(text, :ascii)
}

proof fn ascii_line_has_one_style(saved: Vocabulary, id: Int) {
  require byte_tokens <= id < saved.size()
  claim every byte in token_line_form(saved, id, :ascii) { byte < 128 }
  claim if every byte in token_line_form(saved, id, :readable) { byte < 128 } {
    token_line_form(saved, id, :readable) == token_line_form(saved, id, :ascii)
  }

  escapes.styles_agree_on_ascii(saved.spellings[id])
}

proof fn word_ends_at_space(word: [u8], rest: [u8]) {
  require word.size > 0, every byte in word { byte > ' ' }
  claim (word + " " + rest).word_list() == [word] + rest.word_list()
}

proof fn number_ends_at_space(number: Int, rest: [u8]) {
  require 0 <= number <= 0xffff_ffff
  claim (signed_decimal(number) + " " + rest).word_list()
    == [signed_decimal(number)] + rest.word_list()
  claim signed_decimal(number).parse_digits(10) == number and is_printable(signed_decimal(number))
}

proof fn heading_has_size(size: TokenCount) {
  claim has_number(heading_form(size), 3, size) and is_printable(heading_form(size))

  rest = signed_decimal(size) + " " + "tokens"
  number_ends_at_space(size, "tokens")
  word_ends_at_space("of", rest)
  word_ends_at_space("vocabulary", "of" + " " + rest)
  word_ends_at_space("bpe", "vocabulary" + " " + ("of" + " " + rest))
  prove heading_form(size) == "bpe" + " " + ("vocabulary" + " " + ("of" + " " + rest))
}

proof fn line_has_pair(line: [u8], id: Int, pair: Pair) {
  require 0 <= id <= 0xffff_ffff, line.starts_with(merge_start(id, pair))
  claim has_number(line, 1, pair.left) and has_number(line, 2, pair.right)

  quoted = "\"" + line[merge_start(id, pair).size..]
  from_right = signed_decimal(pair.right) + " " + quoted
  from_left = signed_decimal(pair.left) + " " + from_right
  number_ends_at_space(id, from_left)
  number_ends_at_space(pair.left, from_right)
}

proof fn line_is_printable(saved: Vocabulary, id: Int, style: Style) {
  require byte_tokens <= id < saved.size()
  claim is_printable(token_line_form(saved, id, style))

  escapes.form_is_printable(saved.spellings[id], style)
}

proof fn lines_read_back(lines: [[u8]]) {
  require every line in lines { is_printable(line) }
  claim joined(lines).line_list() == lines
  claim is_utf8(joined(lines))
  decreases lines.size

  if lines.size > 0 {
    lines_read_back(lines[1..])
    prove lines == [lines[0]] + lines[1..]
  }
}

proof fn file_has_its_lines(saved: Vocabulary, style: Style) {
  claim is_utf8(written(saved, style)) and not written(saved, style).starts_with("\u{feff}")
  claim defines_vocabulary(written(saved, style).line_list(), saved)

  lines = first_lines(saved, saved.size() - byte_tokens, style)
  prove every index in 1..lines.size { is_printable(lines[index]) } by {
    line_is_printable(saved, byte_tokens + index - 1, style)
  }

  lines_read_back(lines)
}
