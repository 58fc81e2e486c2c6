// Writes a vocabulary as its file.
part of merges_file

fn heading(size: Int) -> Text {
  claim result == heading_of(size)

  "bpe vocabulary of {size} tokens"
}

fn token_line(vocabulary: Vocabulary, id: Int, style: Style) -> Text {
  require byte_tokens <= id < vocabulary.size()
  claim result == line_for(vocabulary, id, style)

  spelling = escape(vocabulary.spellings[id], style)
  if id >= vocabulary.first_special() { return "{id} special \"{spelling}\"" }

  pair = vocabulary.merges[id - byte_tokens]
  "{id} {pair.left} {pair.right} \"{spelling}\""
}

pub fn write(vocabulary: Vocabulary) -> Text {
  claim result == written(vocabulary, :readable)

  // Whatever bytes the tokens have, the file is UTF-8, and each has one line after the heading.
  claim is_utf8(result) and lines_in(result).size == 1 + vocabulary.size() - byte_tokens

  proof file_has_its_lines(vocabulary, :readable)
  var text = "{heading(vocabulary.size())}\n"
  for id in byte_tokens..vocabulary.size() {
    invariant text == joined(lines_of(vocabulary, id - byte_tokens, :readable))

    text.add("{token_line(vocabulary, id, :readable)}\n")
  }

  text
}
