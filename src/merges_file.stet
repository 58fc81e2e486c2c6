// The saved form of a vocabulary: a heading, and then a line for each merge in order of rank, with
// the new token's id, the ids of its two parts and its bytes. A line for each special token
// follows.
//
//     bpe vocabulary of 259 tokens
//     256 32 116 " t"
//     257 195 169 "é"
//     258 special "<|end|>"
//
// Only the parts and the special texts are needed. The rest is for people, and lets a reader notice
// damage.
//
// This file is the rule for what's saved, and none of it runs. The code is in merges_file/.
import io
import system
import ./blocks { is_unread }
import ./escapes { Style, escape, styled_form, is_printable, unescape }
import ./lines { Lines, lines_in }
import ./vocabulary { Id, Pair, TokenCount, Vocabulary, byte_tokens, max_tokens }

part merges_file/reading, merges_file/writing, proofs/merges_file

spec fn heading_form(size: Int) -> [u8] { "bpe vocabulary of " + signed_decimal(size) + " tokens" }

spec fn merge_line_form(id: Int, pair: Pair, escaped: [u8]) -> [u8] {
  signed_decimal(id)
    + " "
    + signed_decimal(pair.left)
    + " "
    + signed_decimal(pair.right)
    + " \""
    + escaped
    + "\""
}

spec fn special_line_form(id: Int, escaped: [u8]) -> [u8] {
  signed_decimal(id) + " special \"" + escaped + "\""
}

// The line for a token of either kind.
spec fn token_line_form(vocabulary: Vocabulary, id: Int, style: Style) -> [u8] {
  require byte_tokens <= id < vocabulary.size()

  escaped = styled_form(vocabulary.spellings[id], style)
  if id >= vocabulary.first_special() { return special_line_form(id, escaped) }
  merge_line_form(id, vocabulary.merges[id - byte_tokens], escaped)
}

// Whether this is the token's line, in either style.
spec fn defines_token(line: [u8], vocabulary: Vocabulary, id: Int) -> Bool {
  require byte_tokens <= id < vocabulary.size()

  line == token_line_form(vocabulary, id, :readable)
    or line == token_line_form(vocabulary, id, :ascii)
}

// Whether these are the heading and then a line for each token after the bytes, in either style.
spec fn defines_vocabulary(lines: [[u8]], saved: Vocabulary) -> Bool {
  lines.size == saved.size() - byte_tokens + 1
    and lines[0] == heading_form(saved.size())
    and every index in 1..lines.size { defines_token(lines[index], saved, byte_tokens + index - 1) }
}

// The heading, and then the lines for the first `count` tokens after the bytes.
spec fn first_lines(vocabulary: Vocabulary, count: Int, style: Style) -> [[u8]] {
  require 0 <= count <= vocabulary.size() - byte_tokens
  decreases count
  claim result.size == count + 1
  claim result[0] == heading_form(vocabulary.size())
  claim every index in 1..=count {
    result[index] == token_line_form(vocabulary, byte_tokens + index - 1, style)
  }

  if count == 0 { return [heading_form(vocabulary.size())] }
  first_lines(vocabulary, count - 1, style)
    + [token_line_form(vocabulary, byte_tokens + count - 1, style)]
}

spec fn joined(lines: [[u8]]) -> [u8] { lines.flat_map(line => line + "\n") }

// What a vocabulary's file holds.
pub spec fn written(vocabulary: Vocabulary, style: Style) -> [u8] {
  joined(first_lines(vocabulary, vocabulary.size() - byte_tokens, style))
}

spec fn is_saved_as(vocabulary: Vocabulary, file: [u8]) -> Bool {
  file == written(vocabulary, :readable) or file == written(vocabulary, :ascii)
}
