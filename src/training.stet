// Learns merges from a corpus.
import ./pair_index { PairIndex }
import ./tally { Tally }
import ./training_rule { bytes_of, can_merge, follows_rule, frequency, is_next }
import ./vocabulary { Id, Pair, TokenCount, Vocabulary }
import ./word_counts { Corpus }

part proofs/training

// The most bytes that a learned token may spell.
pub type MaxTokenBytes = Int where it >= 1

// Why training stopped.
pub type Ending = full | no_pairs | only_long_pairs

// A pair, with the count that it had when it was queued.
type Candidate { pair: Pair, count: Int }

// The more frequent pair goes first, and then the one whose bytes sort first.
fn goes_before(spellings: [List<u8>], a: Candidate, b: Candidate) -> Bool {
  if a.count != b.count { return a.count > b.count }
  if a.pair.left != b.pair.left and spellings[a.pair.left] != spellings[b.pair.left] {
    return spellings[a.pair.left] < spellings[b.pair.left]
  }

  spellings[a.pair.right] < spellings[b.pair.right]
}

// Queues a pair with the count that it has now, if it still occurs.
fn offer(edit queue: Heap<Candidate>, spellings: [List<u8>], tally: Tally, pair: Pair) {
  proved require is_ordered(queue.items(), spellings), are_spelled(tally, spellings)
  claim is_ordered(queue.items(), spellings) and is_queued(queue.items(), tally, pair)
  claim every other: Pair {
    if is_queued((old queue).items(), tally, other) { is_queued(queue.items(), tally, other) }
  }

  count = tally.count(pair)
  if count > 0 {
    queue.push(Candidate { pair, count }, (a, b) => goes_before(spellings, a, b))
  }
}

fn offer_fresh(edit queue: Heap<Candidate>, spellings: [List<u8>], edit index: PairIndex) {
  proved require is_ordered(queue.items(), spellings), are_spelled(index.tally, spellings)
  claim is_ordered(queue.items(), spellings) and are_spelled(index.tally, spellings)
  claim every pair: Pair {
    if is_pending((old queue).items(), old index.tally, pair) {
      is_queued(queue.items(), index.tally, pair)
    }
  }

  claim every pair: Pair { index.tally.count(pair) == (old index.tally).count(pair) }
  claim index.corpus == old index.corpus and index.merges == old index.merges

  fresh = index.take_fresh()
  for pair in fresh {
    invariant every other: Pair {
      if is_pending((old queue).items(), old index.tally, other) {
        _rest.has(other) or is_queued(queue.items(), index.tally, other)
      }
    }

    offer(edit queue, spellings, index.tally, pair)
  }
}

// Removes and returns the pair to merge next, or none if no pair that's left fits in `max_bytes`.
fn next_pair(
  edit queue: Heap<Candidate>,
  spellings: [List<u8>],
  tally: Tally,
  max_bytes: Int,
) -> Pair? {
  proved require is_ordered(queue.items(), spellings), are_spelled(tally, spellings)
  proved require every pair: Pair {
    is_too_long(spellings, max_bytes, pair) or is_queued(queue.items(), tally, pair)
  }

  claim is_ordered(queue.items(), spellings)
  claim every pair: Pair {
    result == pair
      or is_too_long(spellings, max_bytes, pair)
      or is_queued(queue.items(), tally, pair)
  }

  claim if result is some(best) {
    is_best(tally, spellings, max_bytes, best)
  } else {
    every pair: Pair {
      tally.count(pair) == 0 or is_too_long(spellings, max_bytes, pair)
    }
  }

  // A queued pair's count can only fall, so the first one that's still right is the highest.
  loop {
    invariant is_ordered(queue.items(), spellings)
    invariant every pair: Pair {
      is_too_long(spellings, max_bytes, pair) or is_queued(queue.items(), tally, pair)
    }

    Candidate { pair, count } = try queue.pop((a, b) => goes_before(spellings, a, b))

    // Tokens never shrink, so a pair that's too long is dropped for good.
    if spellings[pair.left].size + spellings[pair.right].size > max_bytes { continue }
    if tally.count(pair) == count { return pair }

    offer(edit queue, spellings, tally, pair)
  }
}

// Learns merges until the vocabulary has `size` tokens, or no pair that's left fits in `max_bytes`.
pub fn learn(
  take corpus: Corpus,
  size: TokenCount,
  max_bytes: MaxTokenBytes,
) -> (Vocabulary, Ending) {
  spec words = (old corpus.words)
  spec learned = result.0
  spec ending = result.1

  claim learned.specials.texts.is_empty()

  // No token is longer than the limit.
  claim every spelling in learned.spellings { spelling.size <= max_bytes }

  // Each merge is of the most frequent pair that fits, and a tie goes to the pair whose bytes sort
  // first.
  claim follows_rule(words, max_bytes, learned.merges)

  // It stops short of the size only when no pair that fits is left.
  claim learned.size() <= size
  claim learned.size() == size
    or every pair: Pair { not can_merge(words, max_bytes, learned.merges, pair) }

  // And it says truly why it stopped.
  claim (ending is :full) == (learned.size() == size)
  claim ending is :full
    or (ending is :no_pairs) == every pair: Pair { frequency(words, learned.merges, pair) == 0 }

  var vocabulary = Vocabulary.new(), index = PairIndex.new(corpus), queue = Heap<Candidate>()
  while vocabulary.size() < size {
    invariant vocabulary.size() <= size and vocabulary.specials.texts.is_empty()
    invariant every spelling in vocabulary.spellings { spelling.size <= max_bytes }
    invariant index.corpus == words and index.merges == vocabulary.merges
    invariant follows_rule(words, max_bytes, vocabulary.merges)
    invariant is_ordered(queue.items(), vocabulary.spellings)
    invariant every pair: Pair {
      is_too_long(vocabulary.spellings, max_bytes, pair)
        or is_pending(queue.items(), index.tally, pair)
    }

    invariant every pair in vocabulary.merges { index.tally.count(pair) == 0 }

    proof counted_pairs_are_spelled(index, vocabulary)
    offer_fresh(edit queue, vocabulary.spellings, edit index)
    pair = next_pair(edit queue, vocabulary.spellings, index.tally, max_bytes) else {
      proof agrees_with_rule(index, vocabulary)
      return (vocabulary, if index.tally.is_empty() { :no_pairs } else { :only_long_pairs })
    }

    proof best_is_next(index, vocabulary, max_bytes, pair)
    spec earlier = vocabulary
    spec counted = index.tally

    // So the panic below can't happen.
    prove max(pair.left, pair.right) < vocabulary.size() and not vocabulary.merges.has(pair)
    id = vocabulary.add_merge(pair) catch _ {
      panic("a pair that occurs is made of known tokens, and hasn't been merged")
    }

    proof order_is_kept(queue.items(), earlier.spellings, vocabulary.spellings)
    prove vocabulary.merges[..earlier.merges.size] == earlier.merges
    index.merge(pair, id)
    prove every each in earlier.merges {
      not pair_index.has_part(each, id) and counted.count(each) == 0
    }
  }

  (vocabulary, :full)
}
