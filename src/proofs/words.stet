// Why a text has the same words when it's cut between two of them.
part of words

proof fn first_word_is_kept(text: [u8], cut: Int, from: Int) {
  require is_break(text, cut), 0 < from <= cut
  claim word_end(text[..cut], from) == word_end(text, from)
  decreases cut - from

  if from < cut { first_word_is_kept(text, cut, from + 1) }
}
