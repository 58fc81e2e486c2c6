// Why counting again only around each merged pair keeps every count exact.
part of pair_index

spec fn pair_in(words: [Word], place: Place) -> Pair? {
  if place.word < words.size { words[place.word].chain.pair_at(place.at) } else { none }
}

spec fn total(words: [Word], pair: Pair) -> Int {
  words.sum(word => word.count * occurrences(word.chain.tokens, pair))
}

spec fn are_trained(words: [Word], counts: [Counted], merges: [Pair]) -> Bool {
  words.size == counts.size and every n, word in words {
    word.count == counts[n].1 and word.chain.tokens == trained(merges, counts[n].0)
  }
}

spec fn is_exact(tally: Tally, words: [Word]) -> Bool {
  every pair: Pair { tally.count(pair) == total(words, pair) }
}

spec fn lists_all(tally: Tally, words: [Word]) -> Bool {
  every place: Place {
    if pair_in(words, place) is some(pair) { tally.lists(pair, place) }
  }
}

// During a merge, the merged pair's places are in `left` and not in the tally.
spec fn lists_rest(tally: Tally, words: [Word], merging: Pair, left: [Place]) -> Bool {
  every place: Place {
    if pair_in(words, place) is some(pair) {
      if pair == merging { left.has(place) } else { tally.lists(pair, place) }
    }
  }
}

spec fn lists_word(tally: Tally, chain: Chain, word: Int, merging: Pair) -> Bool {
  every place: Place {
    if place.word == word and chain.pair_at(place.at) is some(pair) and pair != merging {
      tally.lists(pair, place)
    }
  }
}

spec fn new_are_fresh(tally: Tally, id: Id) -> Bool {
  every pair: Pair {
    if has_part(pair, id) and tally.count(pair) > 0 { tally.fresh.has(pair) }
  }
}

spec fn is_leftmost(place: Place, places: [Place]) -> Bool {
  every other in places { other.word != place.word or place.at <= other.at }
}

// Whether no pair was merged in place of one that overlaps it on the left.
spec fn skipped_none(tokens: [Id], pair: Pair, id: Id) -> Bool {
  pair.left != pair.right
    or every index in 1..tokens.size { tokens[index - 1] != pair.left or tokens[index] != id }
}

spec fn joined(tokens: [Id], index: Int, id: Id) -> [Id] {
  if 0 <= index < tokens.size - 1 {
    tokens.with_item_at(index, id).without(index + 1)
  } else {
    tokens
  }
}

// How many of the three pairs that a join breaks are this one.
spec fn lost(tokens: [Id], index: Int, pair: Pair) -> Int {
  Int(pair_of(tokens, index - 1) == pair)
    + Int(pair_of(tokens, index) == pair)
    + Int(pair_of(tokens, index + 1) == pair)
}

// How many of the two pairs that it makes are.
spec fn gained(tokens: [Id], index: Int, id: Id, pair: Pair) -> Int {
  Int(pair_of(joined(tokens, index, id), index - 1) == pair)
    + Int(pair_of(joined(tokens, index, id), index) == pair)
}

proof fn others_remain(tokens: [Id], index: Int, pair: Pair, other: Int) {
  claim occurrences(tokens, pair)
    >= lost(tokens, index, pair)
      + Int(pair_of(tokens, other) == pair and not index - 1 <= other <= index + 1)
  decreases tokens.size

  if tokens.size >= 2 { others_remain(tokens[1..], index - 1, pair, other - 1) }
}

proof fn joining_recounts(tokens: [Id], index: Int, id: Id, pair: Pair) {
  require 0 <= index < tokens.size - 1
  claim occurrences(joined(tokens, index, id), pair)
    == occurrences(tokens, pair) - lost(tokens, index, pair) + gained(tokens, index, id, pair)
  decreases index

  after = joined(tokens, index, id)
  prove occurrences(tokens, pair)
    == Int(pair_of(tokens, 0) == pair) + occurrences(tokens[1..], pair)
  prove occurrences(after, pair) == Int(pair_of(after, 0) == pair) + occurrences(after[1..], pair)
  if index > 0 {
    joining_recounts(tokens[1..], index - 1, id, pair)
    prove after[1..] == joined(tokens[1..], index - 1, id)
  }
}

proof fn joining_is_undone(tokens: [Id], index: Int, pair: Pair, id: Id) {
  require pair_of(tokens, index) == pair, pair.left < id, pair.right < id
  require pair.left != pair.right or pair_of(tokens, index - 1) != pair
  claim unmerged(joined(tokens, index, id), pair, id) == unmerged(tokens, pair, id)
  claim if skipped_none(tokens, pair, id) { skipped_none(joined(tokens, index, id), pair, id) }

  prove joined(tokens, index, id) == tokens[..index] + [id] + tokens[index + 2..]
}

proof fn nothing_to_undo(tokens: [Id], pair: Pair, id: Id) {
  require every token in tokens { token < id }
  claim unmerged(tokens, pair, id) == tokens
}

// The positions on each side of a token have the pairs on each side of its own.
proof fn neighbors(chain: Chain, at: Int) {
  require chain.index_of(at) >= 0

  spec index = chain.index_of(at)
  claim chain.pair_at(at) == pair_of(chain.tokens, index)
  claim chain.previous(at) < at
    and chain.pair_at(chain.previous(at)) == pair_of(chain.tokens, index - 1)
  claim chain.pair_at(chain.next(at)) == pair_of(chain.tokens, index + 1)
}

proof fn word_is_in_total(words: [Word], n: Int, pair: Pair) {
  require 0 <= n < words.size
  claim total(words, pair) >= words[n].count * occurrences(words[n].chain.tokens, pair)
}

proof fn other_word_adds(words: [Word], n: Int, other: Place, pair: Pair) {
  require 0 <= n < words.size, other.word != n, pair_in(words, other) == pair
  claim total(words, pair) > words[n].count * occurrences(words[n].chain.tokens, pair)

  word = words[other.word]
  others_remain(word.chain.tokens, -2, pair, word.chain.index_of(other.at))

  // The other word is still counted once word `n` is left out.
  word_is_in_total(words.without(n), if other.word < n { other.word } else { other.word - 1 }, pair)
}

proof fn word_is_merged(words: [Word], n: Int, pair: Pair, id: Id) {
  require 0 <= n < words.size <= Size.largest(),
    every place: Place { pair_in(words, place) != pair }

  spec tokens = words[n].chain.tokens

  require skipped_none(tokens, pair, id)

  claim occurrences(tokens, pair) == 0 and tokens == merged(unmerged(tokens, pair, id), pair, id)

  chain = words[n].chain
  prove every index in 0..tokens.size { pair_of(tokens, index) != pair } by {
    prove pair_in(words, Place { word: n, at: chain.starts[index] }) != pair
  }

  prove pair_of(tokens, training_rule.first_index(tokens, pair)) != pair
  training_rule.merging_redoes(tokens, pair, id)
}
