// The different words of a corpus as tokens, and the pairs in them. Each pair lists its places, so
// a merge only visits the tokens that it changes.
import ./chain { Chain }
import ./tally { Place, Tally }
import ./training_rule {
  frequency, merged, missed_none, next_id, occurrences, pair_of, trained, unmerged,
}
import ./vocabulary { Id, Pair, byte_tokens, max_tokens }
import ./word_counts { Corpus, Counted, stand_for }

part proofs/pair_index

type Word { chain: Chain, count: Int }
  claim @count > 0

// For proofs, `corpus` is all the words that were read, `counts` is the bytes and the count of each
// of `words`, and `merges` is those that have been made.
pub type PairIndex {
  words: List<Word>,
  pub readonly tally: Tally,
  pub readonly corpus: ProofOnly<List<List<u8>>>,
  counts: ProofOnly<List<Counted>>,
  pub readonly merges: ProofOnly<List<Pair>>,
}
  claim byte_tokens + @merges.size <= max_tokens
  claim stand_for(@counts, @corpus) and are_trained(@words, @counts, @merges)
  claim is_exact(@tally, @words) and lists_all(@tally, @words)

// The tally has each pair's frequency in the whole corpus, after the merges so far.
pub proof fn counts_are_right(index: PairIndex, pair: Pair) {
  claim index.tally.count(pair) == frequency(index.corpus, index.merges, pair)
}

pub fn PairIndex.new(take corpus: Corpus) -> PairIndex {
  claim result.corpus == old corpus.words and result.merges.is_empty()
  claim every pair: Pair {
    result.tally.count(pair) == 0 or result.tally.fresh.has(pair)
  }

  spec all_words = corpus.words
  counts = (take corpus).into_counts()
  spec all_counts = counts
  var words = List<Word>(), tally = Tally.new()
  for (bytes, count) in take counts { add_word(edit words, edit tally, bytes, count) }

  PairIndex {
    words,
    tally,
    corpus: proof_only(all_words),
    counts: proof_only(all_counts),
    merges: proof_only([]),
  }
}

fn add_word(edit words: List<Word>, edit tally: Tally, bytes: [u8], count: Int) {
  proved require count > 0, is_exact(tally, words), lists_all(tally, words)
  proved require every pair: Pair { tally.count(pair) == 0 or tally.fresh.has(pair) }
  claim words.size == old words.size + 1
    and every n in 0..old words.size { identical(words[n], (old words)[n]) }
  claim words[old words.size].count == count
    and words[old words.size].chain.tokens == trained([], bytes)
  claim is_exact(tally, words) and lists_all(tally, words)
  claim every pair: Pair { tally.count(pair) == 0 or tally.fresh.has(pair) }

  chain = Chain.new(bytes)
  for at in 0..bytes.size {
    invariant every pair: Pair {
      tally.count(pair) + count * occurrences(chain.tokens[at..], pair)
        == total(words, pair) + count * occurrences(chain.tokens, pair)
    }

    invariant lists_all(tally, words)
    invariant every place: Place {
      if place.word == words.size and place.at < at and chain.pair_at(place.at) is some(pair) {
        tally.lists(pair, place)
      }
    }

    invariant every pair: Pair { tally.count(pair) == 0 or tally.fresh.has(pair) }

    prove chain.index_of(at) == at
    prove every pair: Pair {
      occurrences(chain.tokens[at..], pair)
        == Int(chain.pair_at(at) == pair) + occurrences(chain.tokens[at + 1..], pair)
    }

    tally.add(chain.pair_at(at), Place { word: words.size, at }, count)
  }

  words.push(Word { chain, count })
}

pub fn PairIndex.take_fresh(edit self) -> Set<Pair> {
  claim identical(result, old @tally.fresh) and @tally.fresh.is_empty()
  claim every pair: Pair { @tally.count(pair) == (old @tally).count(pair) }
  claim @corpus == old @corpus and @merges == old @merges

  @tally.take_fresh()
}

// Replaces the pair at a place by the token `id`, and counts the pairs around it again.
fn Word.join(edit self, place: Place, pair: Pair, id: Id, edit tally: Tally) {
  spec tokens = (old @chain.tokens)
  spec index = (old @chain.index_of(place.at))
  proved require @chain.pair_at(place.at) == pair, not has_part(pair, id)
  proved require every each: Pair {
    tally.count(each) >= @count * occurrences(@chain.tokens, each)
  }

  proved require lists_word(tally, @chain, place.word, pair), new_are_fresh(tally, id)
  claim @count == old @count and @chain.tokens == joined(tokens, index, id)
  claim every each: Pair {
    tally.count(each) - @count * occurrences(@chain.tokens, each)
      == (old tally).count(each) - @count * occurrences(tokens, each)
  }

  claim lists_word(tally, @chain, place.word, pair) and new_are_fresh(tally, id)
  claim every each: Pair {
    has_part(each, id) or tally.count(each) <= (old tally).count(each)
  }

  // A pair that's in other words too keeps its places.
  claim every each: Pair {
    every other: Place {
      if (old tally).lists(each, other)
          and (old tally).count(each) > @count * occurrences(tokens, each) {
        tally.lists(each, other)
      }
    }
  }

  // The merged pair has left this place, and hasn't come to any other.
  claim every at: Int {
    if @chain.pair_at(at) == pair { at != place.at and (old @chain).pair_at(at) == pair }
  }

  before = Place { ..place, at: @chain.previous(place.at) }
  after = @chain.next(place.at)
  proof neighbors(@chain, place.at)
  prove every each: Pair { lost(tokens, index, each) <= occurrences(tokens, each) } by {
    others_remain(tokens, index, each, -1)
  }

  prove every each: Pair { tally.count(each) >= @count * lost(tokens, index, each) }

  tally.subtract(@chain.pair_at(before.at), @count)
  tally.subtract(pair, @count)
  tally.subtract(@chain.pair_at(after), @count)
  spec reduced = tally
  prove every each: Pair {
    reduced.count(each) == (old tally).count(each) - @count * lost(tokens, index, each)
  }

  prove every each: Pair {
    every other: Place {
      if (old tally).lists(each, other) and reduced.count(each) > 0 { reduced.lists(each, other) }
    }
  }

  prove every at: Int {
    if at != before.at and at != place.at and at != after and @chain.pair_at(at) is some(each) {
      reduced.count(each) > 0
    }
  } by {
    if @chain.pair_at(at) is some(each) {
      prove not index - 1 <= @chain.index_of(at) <= index + 1
      others_remain(tokens, index, each, @chain.index_of(at))
    }
  }

  @chain.join(place.at, id)
  prove @chain.index_of(place.at) == index and @chain.previous(place.at) == before.at
  proof neighbors(@chain, place.at)
  prove every at: Int {
    if at != before.at and at != place.at and @chain.pair_at(at) is some(each) {
      at != after and (old @chain).pair_at(at) == each
    }
  }

  prove @chain.pair_at(before.at) == pair_of(joined(tokens, index, id), index - 1)

  tally.add(@chain.pair_at(before.at), before, @count)
  tally.add(@chain.pair_at(place.at), place, @count)
  prove every each: Pair {
    tally.count(each) == reduced.count(each) + @count * gained(tokens, index, id, each)
  }

  prove every each: Pair {
    occurrences(@chain.tokens, each)
      == occurrences(tokens, each) - lost(tokens, index, each) + gained(tokens, index, id, each)
  } by {
    joining_recounts(tokens, index, id, each)
  }
}

// Merges the pair at the first of the places that are left, if it's still there.
fn merge_first(edit words: List<Word>, edit tally: Tally, left: [Place], pair: Pair, id: Id) {
  proved require left.size > 0, pair.left < id, pair.right < id
  proved require pair.left != pair.right or is_leftmost(left[0], left)
  proved require is_exact(tally, words),
    lists_rest(tally, words, pair, left),
    new_are_fresh(tally, id)
  claim is_exact(tally, words)
    and lists_rest(tally, words, pair, left[1..])
    and new_are_fresh(tally, id)
  claim every each: Pair {
    has_part(each, id) or tally.count(each) <= (old tally).count(each)
  }

  claim words.size == old words.size and every n, word in words {
    was = (old words)[n]
    word.count == was.count
      and unmerged(word.chain.tokens, pair, id) == unmerged(was.chain.tokens, pair, id)
      and if skipped_none(was.chain.tokens, pair, id) { skipped_none(word.chain.tokens, pair, id) }
  }

  place = left[0]
  if words[place.word].chain.pair_at(place.at) != pair { return }

  spec was = words[place.word]
  prove pair.left != pair.right
    or pair_in(words, Place { ..place, at: was.chain.previous(place.at) }) != pair
  proof joining_is_undone(was.chain.tokens, was.chain.index_of(place.at), pair, id)
  prove every each: Pair {
    tally.count(each) >= was.count * occurrences(was.chain.tokens, each)
  } by {
    word_is_in_total(words, place.word, each)
  }

  prove every other: Place {
    if other.word != place.word and pair_in(words, other) is some(each) {
      tally.count(each) > was.count * occurrences(was.chain.tokens, each)
    }
  } by {
    if pair_in(words, other) is some(each) { other_word_adds(words, place.word, other, each) }
  }

  prove every other: Place {
    other.word != place.word or pair_in(words, other) == was.chain.pair_at(other.at)
  }

  words[place.word].join(place, pair, id, edit tally)

  // The other words haven't changed.
  prove every each: Pair {
    total(words, each) - was.count * occurrences(words[place.word].chain.tokens, each)
      == total(old words, each) - was.count * occurrences(was.chain.tokens, each)
  }

  // Nor have the pairs at their places.
  prove every other: Place {
    other.word == place.word or pair_in(words, other) == pair_in(old words, other)
  }
}

// Replaces a pair by the token `id` in every word, from left to right.
pub fn PairIndex.merge(edit self, pair: Pair, id: Id) {
  proved require @tally.count(pair) > 0, id == byte_tokens + @merges.size, id < max_tokens
  claim @corpus == old @corpus and @merges == old @merges + [pair]
  claim @tally.count(pair) == 0

  // Only a pair that has the new token becomes more frequent.
  claim every each: Pair {
    @tally.count(each) <= (old @tally).count(each)
      or (has_part(each, id) and @tally.fresh.has(each))
  }

  prove every each: Pair {
    @tally.count(each) == 0 or (each.left < id and each.right < id)
  } by {
    counts_are_right(self, each)
    if @tally.count(each) > 0 { training_rule.frequent_pair_is_known(@corpus, @merges, each) }
  }

  prove every n, word in @words {
    every token in word.chain.tokens { token < id }
  } by {
    training_rule.trained_tokens_are_known(@merges, @counts[n].0)
  }

  prove every word in @words { unmerged(word.chain.tokens, pair, id) == word.chain.tokens } by {
    nothing_to_undo(word.chain.tokens, pair, id)
  }

  // The order only matters to a pair that can overlap itself, as in "aaa".
  var places = @tally.take_places(pair)
  if pair.left == pair.right { places.sort_by(place => (place.word, place.at)) }

  for done in 0..places.size {
    invariant is_exact(@tally, @words) and lists_rest(@tally, @words, pair, places[done..])
    invariant new_are_fresh(@tally, id)
    invariant every each: Pair {
      has_part(each, id) or @tally.count(each) <= (old @tally).count(each)
    }

    invariant @words.size == old @words.size and every n, word in @words {
      word.count == (old @words)[n].count
        and unmerged(word.chain.tokens, pair, id) == (old @words)[n].chain.tokens
        and skipped_none(word.chain.tokens, pair, id)
    }

    merge_first(edit @words, edit @tally, places[done..], pair, id)
  }

  prove every n, word in @words {
    occurrences(word.chain.tokens, pair) == 0
      and word.chain.tokens == merged((old @words)[n].chain.tokens, pair, id)
  } by {
    word_is_merged(@words, n, pair, id)
  }

  prove total(@words, pair) == 0
  prove (@merges + [pair])[..@merges.size] == @merges
  @merges = proof_only(@merges + [pair])
}

pub spec fn has_part(pair: Pair, id: Id) -> Bool { pair.left == id or pair.right == id }
