// Why the queue in `tokenize` picks the same pairs as the rule does, and why the rule loses no
// bytes.
part of merging

// If the pair at a position has a merge, it's in the queue.
spec fn is_queued(queued: [Candidate], vocabulary: Vocabulary, chain: Chain, at: Int) -> Bool {
  if chain.pair_at(at) is some(pair) and vocabulary.merges.find(pair) is some(rank) {
    any candidate in queued { candidate.id == byte_tokens + rank and candidate.at == at }
  } else {
    true
  }
}

proof fn nothing_is_next(vocabulary: Vocabulary, chain: Chain) {
  require every at in chain.starts { is_queued([], vocabulary, chain, at) }
  claim fully_merged(vocabulary.merges, chain.tokens) == chain.tokens

  prove every index in 0..chain.tokens.size {
    rank_at(vocabulary.merges, chain.tokens, index) is none
  }
}

proof fn best_is_next(queued: [Candidate], vocabulary: Vocabulary, chain: Chain, best: Candidate) {
  require every at in chain.starts { is_queued(queued, vocabulary, chain, at) }
  require is_minimum(best, queued, goes_before)
  require rank_at(vocabulary.merges, chain.tokens, chain.index_of(best.at)) == best.id - byte_tokens
  claim is_next(vocabulary.merges, chain.tokens, chain.index_of(best.at))

  prove every index in 0..chain.tokens.size { chain.index_of(chain.starts[index]) == index }
}

proof fn merge_step(merges: [Pair], tokens: [Id], index: Int, id: Id) {
  require is_next(merges, tokens, index), rank_at(merges, tokens, index) == id - byte_tokens
  claim fully_merged(merges, tokens)
    == fully_merged(merges, tokens.with_item_at(index, id).without(index + 1))

  prove every other in 0..index { not is_next(merges, tokens, other) }
  prove range_list(0, tokens.size).find_where(each => is_next(merges, tokens, each)) == index
}

proof fn merge_keeps_spelling(spellings: [List<u8>], tokens: [Id], index: Int, id: Id) {
  require 0 <= index < tokens.size - 1
  require spelled(spellings, [id]) == spelled(spellings, [tokens[index], tokens[index + 1]])
  claim spelled(spellings, tokens.with_item_at(index, id).without(index + 1))
    == spelled(spellings, tokens)

  prove tokens.with_item_at(index, id).without(index + 1)
    == tokens[..index] + [id] + tokens[index + 2..]
}

proof fn merging_keeps_spelling(vocabulary: Vocabulary, tokens: [Id]) {
  require every id in tokens { id < vocabulary.first_special() }

  spec merges = vocabulary.merges
  claim spelled(vocabulary.spellings, fully_merged(merges, tokens))
    == spelled(vocabulary.spellings, tokens)
  claim every id in fully_merged(merges, tokens) { id < vocabulary.first_special() }

  decreases tokens.size

  if range_list(0, tokens.size).find_where(each => is_next(merges, tokens, each)) is some(index)
      and rank_at(merges, tokens, index) is some(rank) {
    id = Id(byte_tokens + rank)
    merge_keeps_spelling(vocabulary.spellings, tokens, index, id)
    merging_keeps_spelling(vocabulary, tokens.with_item_at(index, id).without(index + 1))
  }
}
