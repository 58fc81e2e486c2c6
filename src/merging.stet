// Tokenizes one word, by applying a vocabulary's merges to its bytes.
import ./chain { Chain }
import ./vocabulary { Id, Pair, Vocabulary, byte_tokens, spelled }

part proofs/merging

// The rank of the merge for the tokens at `index` and after it, if they have one.
spec fn rank_at(merges: [Pair], tokens: [Id], index: Int) -> Int? {
  if not 0 <= index < tokens.size - 1 { return none }
  merges.find(Pair { left: tokens[index], right: tokens[index + 1] })
}

// Whether the pair at `index` has the lowest rank, and is the leftmost of those that have it.
spec fn is_next(merges: [Pair], tokens: [Id], index: Int) -> Bool {
  rank_at(merges, tokens, index) is some(rank) and every other in 0..tokens.size {
    if rank_at(merges, tokens, other) is some(other_rank) {
      rank < other_rank or (rank == other_rank and index <= other)
    }
  }
}

// The rule for tokenizing: merge the next pair, until none has a merge.
pub spec fn fully_merged(merges: [Pair], tokens: [Id]) -> [Id] {
  decreases tokens.size

  index =
    range_list(0, tokens.size).find_where(each => is_next(merges, tokens, each)) else return tokens
  rank = rank_at(merges, tokens, index) else return tokens
  id = Id.of(byte_tokens + rank) else return tokens
  fully_merged(merges, tokens.with_item_at(index, id).without(index + 1))
}

pub spec fn tokenized(merges: [Pair], word: [u8]) -> [Id] {
  fully_merged(merges, word.map(byte => Id(byte)))
}

// A word's ids spell the word, and none of them is special.
pub proof fn nothing_is_lost(vocabulary: Vocabulary, word: [u8]) {
  claim spelled(vocabulary.spellings, tokenized(vocabulary.merges, word)) == word
  claim every id in tokenized(vocabulary.merges, word) { id < vocabulary.first_special() }

  merging_keeps_spelling(vocabulary, word.map(byte => Id(byte)))
}

// The pair at a position could be merged into the token `id`.
type Candidate { id: Id, at: Int }

fn goes_before(a: Candidate, b: Candidate) -> Bool { a.id < b.id or (a.id == b.id and a.at < b.at) }

fn offer(edit queue: Heap<Candidate>, vocabulary: Vocabulary, chain: Chain, at: Int) {
  claim if is_heap((old queue).items(), goes_before) { is_heap(queue.items(), goes_before) }
  claim every other in chain.starts {
    if is_queued((old queue).items(), vocabulary, chain, other) {
      is_queued(queue.items(), vocabulary, chain, other)
    }
  }

  claim every candidate in (old queue).items() { queue.items().has(candidate) }
  claim is_queued(queue.items(), vocabulary, chain, at)

  if chain.pair_at(at) is some(pair) and vocabulary.merged_id(pair) is some(id) {
    queue.push(Candidate { id, at }, goes_before)
  }
}

// This takes time in proportion to n log n, so a word of megabytes doesn't stall a run.
pub fn tokenize(vocabulary: Vocabulary, word: [u8]) -> List<Id> {
  claim result == tokenized(vocabulary.merges, word)

  var chain = Chain.new(word), queue = Heap<Candidate>()
  for at in 0..word.size {
    invariant is_heap(queue.items(), goes_before)
    invariant every done in 0..at { is_queued(queue.items(), vocabulary, chain, done) }

    offer(edit queue, vocabulary, chain, at)
  }

  loop {
    invariant fully_merged(vocabulary.merges, chain.tokens) == tokenized(vocabulary.merges, word)
    invariant is_heap(queue.items(), goes_before)
    invariant every at in chain.starts { is_queued(queue.items(), vocabulary, chain, at) }

    spec queued = queue.items()
    spec before = chain
    best = queue.pop(goes_before) else {
      proof nothing_is_next(vocabulary, chain)
      return chain.ids()
    }

    // A candidate stays in the queue when another merge takes one of its tokens.
    if chain.pair_at(best.at) != vocabulary.merges[best.id - byte_tokens] { continue }

    proof best_is_next(queued, vocabulary, chain, best)
    proof merge_step(vocabulary.merges, chain.tokens, chain.index_of(best.at), best.id)
    chain.join(best.at, best.id)
    prove every at in chain.starts { before.starts.has(at) }
    prove every at in chain.starts {
      at == best.at
        or at == chain.previous(best.at)
        or is_queued(queue.items(), vocabulary, chain, at)
    }

    offer(edit queue, vocabulary, chain, chain.previous(best.at))
    offer(edit queue, vocabulary, chain, best.at)
  }
}
