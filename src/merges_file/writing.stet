// Writes a vocabulary as its file.
part of merges_file

// What a special token's line has after its id, where a merge's has its two parts.
const special_mark = "special "

fn write_heading(size: Int) -> Text {
  claim result == heading_form(size)

  "bpe vocabulary of {size} tokens"
}

fn write_line(vocabulary: Vocabulary, id: Int, style: Style) -> Text {
  require byte_tokens <= id < vocabulary.size()
  claim result == token_line_form(vocabulary, id, style)

  spelling = escape(vocabulary.spellings[id], style)
  if id >= vocabulary.first_special() { return "{id} {special_mark}\"{spelling}\"" }

  pair = vocabulary.merges[id - byte_tokens]
  "{id} {pair.left} {pair.right} \"{spelling}\""
}

pub fn write(vocabulary: Vocabulary) -> Text {
  claim result == written(vocabulary, :readable)

  // Whatever bytes the tokens have, the file is UTF-8, and each has one line after the heading.
  claim is_utf8(result) and lines_in(result).size == 1 + vocabulary.size() - byte_tokens

  proof file_has_its_lines(vocabulary, :readable)
  var text = "{write_heading(vocabulary.size())}\n"
  for id in byte_tokens..vocabulary.size() {
    invariant text == joined(first_lines(vocabulary, id - byte_tokens, :readable))

    text.add("{write_line(vocabulary, id, :readable)}\n")
  }

  text
}
