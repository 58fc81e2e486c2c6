// Why training never spells two tokens alike.
//
// Call some tokens settled if undoing and redoing the merges gives them back. A trained word is
// settled, and so is any part of one, and so each token is. But the same bytes are always merged
// the same way, so settled tokens that spell the same bytes are the same.
part of training_rule

// Undoes a merge.
pub spec fn unmerged(tokens: [Id], pair: Pair, id: Id) -> [Id] {
  tokens.flat_map(token => if token == id { [pair.left, pair.right] } else { [token] })
}

// Whether merging from left to right has missed no pair, not even one that overlaps the next.
pub spec fn missed_none(tokens: [Id], pair: Pair, id: Id) -> Bool {
  every index in 1..tokens.size {
    tokens[index - 1] != pair.left
      or (tokens[index] != pair.right and (tokens[index] != id or pair.left != pair.right))
  }
}

proof fn unmerging_the_first(tokens: [Id], pair: Pair, id: Id) {
  require tokens.size > 0
  claim unmerged(tokens, pair, id)
    == (if tokens[0] == id { [pair.left, pair.right] } else { [tokens[0]] })
      + unmerged(tokens[1..], pair, id)
}

pub proof fn merging_redoes(tokens: [Id], pair: Pair, id: Id) {
  require missed_none(tokens, pair, id)
  claim merged(unmerged(tokens, pair, id), pair, id) == tokens
  decreases tokens.size

  if tokens.size > 0 {
    merging_redoes(tokens[1..], pair, id)
    unmerging_the_first(tokens, pair, id)  // That leaves just the first token.
  }
}

proof fn merging_is_undone(tokens: [Id], pair: Pair, id: Id) {
  require every token in tokens { token < id }
  require pair.left < id, pair.right < id

  spec after = merged(tokens, pair, id)
  claim unmerged(after, pair, id) == tokens
  claim missed_none(after, pair, id)

  decreases tokens.size

  if tokens.size > 0 {
    rest = tokens[if pair_of(tokens, 0) == pair { 2 } else { 1 }..]
    merging_is_undone(rest, pair, id)
  }
}

proof fn merging_adds_one_token(tokens: [Id], pair: Pair, id: Id) {
  require every token in tokens { token < id }
  claim every token in merged(tokens, pair, id) { token <= id }
  decreases tokens.size

  if tokens.size > 0 {
    merging_adds_one_token(tokens[if pair_of(tokens, 0) == pair { 2 } else { 1 }..], pair, id)
  }
}

pub proof fn trained_tokens_are_known(merges: [Pair], word: [u8]) {
  require byte_tokens + merges.size <= max_tokens
  claim are_known(merges, trained(merges, word))
  decreases merges.size

  if merges.last() is some(pair) {
    earlier = merges[..merges.size - 1]
    trained_tokens_are_known(earlier, word)
    merging_adds_one_token(trained(earlier, word), pair, next_id(earlier))
  }
}

// Where a pair first occurs, or the end.
pub spec fn first_index(tokens: [Id], pair: Pair) -> Int {
  decreases tokens.size
  claim result >= 0
  claim occurrences(tokens, pair) == 0 or pair_of(tokens, result) == pair

  if tokens.size < 2 or pair_of(tokens, 0) == pair { return 0 }
  1 + first_index(tokens[1..], pair)
}

spec fn is_settled(merges: [Pair], tokens: [Id]) -> Bool {
  decreases merges.size

  pair = merges.last() else return are_known(merges, tokens)
  earlier = merges[..merges.size - 1]
  missed_none(tokens, pair, next_id(earlier))
    and is_settled(earlier, unmerged(tokens, pair, next_id(earlier)))
}

proof fn parts_are_settled(merges: [Pair], a: [Id], b: [Id]) {
  require is_settled(merges, a + b)
  claim is_settled(merges, a) and is_settled(merges, b)
  decreases merges.size

  if merges.last() is some(pair) {
    earlier = merges[..merges.size - 1]
    id = next_id(earlier)
    parts_are_settled(earlier, unmerged(a, pair, id), unmerged(b, pair, id))
  }
}

// A word in which a pair occurs.
spec fn word_with(words: [List<u8>], merges: [Pair], pair: Pair) -> [u8] {
  decreases words.size
  claim frequency(words, merges, pair) <= 0 or occurrences(trained(merges, result), pair) > 0

  word = words.last() else return []
  if occurrences(trained(merges, word), pair) > 0 { return word }
  word_with(words[..words.size - 1], merges, pair)
}

pub proof fn frequent_pair_is_known(words: [List<u8>], merges: [Pair], pair: Pair) {
  require byte_tokens + merges.size <= max_tokens, frequency(words, merges, pair) > 0
  claim pair.left < next_id(merges) and pair.right < next_id(merges)

  word = word_with(words, merges, pair)
  trained_tokens_are_known(merges, word)
}

proof fn word_is_settled(words: [List<u8>], max_bytes: Int, merges: [Pair], word: [u8]) {
  require follows_rule(words, max_bytes, merges), byte_tokens + merges.size <= max_tokens
  claim is_settled(merges, trained(merges, word))
  decreases merges.size

  if merges.last() is some(pair) {
    earlier = merges[..merges.size - 1]
    word_is_settled(words, max_bytes, earlier, word)
    trained_tokens_are_known(earlier, word)
    frequent_pair_is_known(words, earlier, pair)
    merging_is_undone(trained(earlier, word), pair, next_id(earlier))
  }
}

proof fn token_is_settled(words: [List<u8>], max_bytes: Int, merges: [Pair], token: Id) {
  require follows_rule(words, max_bytes, merges), byte_tokens + merges.size <= max_tokens
  require token < byte_tokens + merges.size
  claim is_settled(merges, [token])
  decreases merges.size

  if merges.last() is some(pair) {
    earlier = merges[..merges.size - 1]
    if token == next_id(earlier) {
      word = word_with(words, earlier, pair)
      tokens = trained(earlier, word)
      index = first_index(tokens, pair)
      word_is_settled(words, max_bytes, earlier, word)
      parts_are_settled(earlier, tokens[..index], [pair.left, pair.right] + tokens[index + 2..])
    } else {
      token_is_settled(words, max_bytes, earlier, token)
    }
  }
}

spec fn text_of(merges: [Pair], tokens: [Id]) -> [u8] {
  tokens.flat_map(id => bytes_of(merges, id))
}

proof fn unmerging_keeps_text(earlier: [Pair], pair: Pair, tokens: [Id]) {
  claim text_of(earlier + [pair], tokens)
    == text_of(earlier, unmerged(tokens, pair, next_id(earlier)))
  decreases tokens.size

  if tokens.size > 0 {
    unmerging_keeps_text(earlier, pair, tokens[1..])
    unmerging_the_first(tokens, pair, next_id(earlier))
    prove tokens == [tokens[0]] + tokens[1..]
    prove (earlier + [pair])[..earlier.size] == earlier
  }
}

proof fn settled_tokens_are_unique(merges: [Pair], a: [Id], b: [Id]) {
  require is_settled(merges, a), is_settled(merges, b), text_of(merges, a) == text_of(merges, b)
  claim a == b
  decreases merges.size

  if merges.last() is some(pair) {
    earlier = merges[..merges.size - 1]
    id = next_id(earlier)
    unmerging_keeps_text(earlier, pair, a)
    unmerging_keeps_text(earlier, pair, b)  // So they spell the same with the last merge undone,
    settled_tokens_are_unique(earlier, unmerged(a, pair, id), unmerged(b, pair, id))
    merging_redoes(a, pair, id)
    merging_redoes(b, pair, id)  // and redoing it gives each of them back.
  }
}

proof fn next_pair_is_unique(
  words: [List<u8>],
  reordered: [List<u8>],
  max_bytes: Int,
  merges: [Pair],
  a: Pair,
  b: Pair,
) {
  require is_permutation(words, reordered), byte_tokens + merges.size <= max_tokens
  require follows_rule(words, max_bytes, merges),
    is_next(words, max_bytes, merges, a),
    is_next(reordered, max_bytes, merges, b)
  claim a == b

  frequent_pair_is_known(words, merges, a)
  frequent_pair_is_known(words, merges, b)
  if a.left != b.left {
    no_two_tokens_are_alike(words, max_bytes, merges, a.left, b.left)
  }

  if a.right != b.right {
    no_two_tokens_are_alike(words, max_bytes, merges, a.right, b.right)
  }
}

proof fn spelling_agrees_so_far(vocabulary: Vocabulary, count: Int, id: Id) {
  require 0 <= count <= vocabulary.merges.size, id < byte_tokens + count
  claim vocabulary.spellings[id] == bytes_of(vocabulary.merges[..count], id)
  decreases count

  if count > 0 {
    pair = vocabulary.merges[count - 1]
    if id == byte_tokens + count - 1 {
      spelling_agrees_so_far(vocabulary, count - 1, pair.left)
      spelling_agrees_so_far(vocabulary, count - 1, pair.right)
    } else {
      spelling_agrees_so_far(vocabulary, count - 1, id)
    }
  }
}
