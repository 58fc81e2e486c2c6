// Why a text can be encoded one special text at a time, and its words lose nothing.
part of encoder

proof fn words_are_pieces(merges: [Pair], text: [u8]) {
  claim word_pieces(text).flat_map(piece => ids_of(merges, piece)) == plainly_encoded(merges, text)
}

proof fn encoded_in_steps(merges: [Pair], sought: [List<u8>], text: [u8]) {
  spec start = special_rule.next_start(sought, text, 0)
  claim encoded(merges, sought, text)
    == if special_rule.longest_at(sought, text, start) is some(index) {
      plainly_encoded(merges, text[..start])
        + [Id.wrap(byte_tokens + merges.size + index)]
        + encoded(merges, sought, text[start + sought[index].size..])
    } else {
      plainly_encoded(merges, text)
    }

  words_are_pieces(merges, text)
  words_are_pieces(merges, text[..start])
}

proof fn no_word_is_lost(vocabulary: Vocabulary, text: [u8]) {
  claim spelled(vocabulary.spellings, plainly_encoded(vocabulary.merges, text)) == text
  claim every id in plainly_encoded(vocabulary.merges, text) { id < vocabulary.first_special() }
  decreases text.size

  if words.words_of(text).first() is some(word) {
    merging.nothing_is_lost(vocabulary, word)
    no_word_is_lost(vocabulary, text[word.size..])
  }
}
