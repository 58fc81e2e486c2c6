// Why the queue gives the pair that the rule does, although the counts in it may be out of date.
part of training

spec fn is_spelled(pair: Pair, spellings: [List<u8>]) -> Bool {
  pair.left < spellings.size and pair.right < spellings.size
}

spec fn are_spelled(tally: Tally, spellings: [List<u8>]) -> Bool {
  every pair: Pair { tally.count(pair) == 0 or is_spelled(pair, spellings) }
}

spec fn outranks(spellings: [List<u8>], a: Pair, a_count: Int, b: Pair, b_count: Int) -> Bool {
  is_spelled(a, spellings)
    and is_spelled(b, spellings)
    and (a_count > b_count
      or (a_count == b_count
        and (spellings[a.left] < spellings[b.left]
          or (spellings[a.left] == spellings[b.left] and spellings[a.right] < spellings[b.right]))))
}

spec fn is_ordered(queued: [Candidate], spellings: [List<u8>]) -> Bool {
  (every candidate in queued {
    candidate.count > 0 and is_spelled(candidate.pair, spellings)
  }) and is_heap(queued, (a, b) => outranks(spellings, a.pair, a.count, b.pair, b.count))
}

// If a pair occurs, it's in the queue with at least the count that it has now.
spec fn is_queued(queued: [Candidate], tally: Tally, pair: Pair) -> Bool {
  tally.count(pair) == 0 or any candidate in queued {
    candidate.pair == pair and candidate.count >= tally.count(pair)
  }
}

// A pair is queued, or will be by `offer_fresh`.
spec fn is_pending(queued: [Candidate], tally: Tally, pair: Pair) -> Bool {
  tally.fresh.has(pair) or is_queued(queued, tally, pair)
}

spec fn is_too_long(spellings: [List<u8>], max_bytes: Int, pair: Pair) -> Bool {
  is_spelled(pair, spellings) and spellings[pair.left].size + spellings[pair.right].size > max_bytes
}

spec fn is_best(tally: Tally, spellings: [List<u8>], max_bytes: Int, best: Pair) -> Bool {
  tally.count(best) > 0 and not is_too_long(spellings, max_bytes, best) and every pair: Pair {
    is_too_long(spellings, max_bytes, pair)
      or not outranks(spellings, pair, tally.count(pair), best, tally.count(best))
  }
}

proof fn order_is_kept(queued: [Candidate], earlier: [List<u8>], spellings: [List<u8>]) {
  require is_ordered(queued, earlier), earlier.is_prefix_of(spellings)
  claim is_ordered(queued, spellings)
}

proof fn counted_pairs_are_spelled(index: PairIndex, vocabulary: Vocabulary) {
  require index.merges == vocabulary.merges
  claim are_spelled(index.tally, vocabulary.spellings)

  prove every pair: Pair {
    index.tally.count(pair) == 0 or is_spelled(pair, vocabulary.spellings)
  } by {
    if index.tally.count(pair) > 0 {
      training_rule.frequent_pair_is_known(index.corpus, index.merges, pair)
    }
  }
}

proof fn best_is_next(index: PairIndex, vocabulary: Vocabulary, max_bytes: Int, best: Pair) {
  require index.merges == vocabulary.merges, vocabulary.specials.texts.is_empty()
  require is_best(index.tally, vocabulary.spellings, max_bytes, best)
  claim is_next(index.corpus, max_bytes, vocabulary.merges, best)

  counted_pairs_are_spelled(index, vocabulary)
  agrees_with_rule(index, vocabulary)
}

// The tally counts pairs, and the vocabulary spells tokens, as the rule does.
proof fn agrees_with_rule(index: PairIndex, vocabulary: Vocabulary) {
  require index.merges == vocabulary.merges, vocabulary.specials.texts.is_empty()
  claim every pair: Pair {
    frequency(index.corpus, vocabulary.merges, pair) == index.tally.count(pair)
  } by {
    pair_index.counts_are_right(index, pair)
  }

  claim every id: Id {
    id >= vocabulary.size() or vocabulary.spellings[id] == bytes_of(vocabulary.merges, id)
  } by {
    if id < vocabulary.size() { training_rule.spelling_agrees(vocabulary, id) }
  }
}
