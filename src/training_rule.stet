// What training has to learn from a list of words, said as plainly as possible, and what follows
// from that. None of this runs.
import ./vocabulary { Id, Pair, Vocabulary, byte_tokens, max_tokens }

part proofs/training_rule

// The tokens at `index` and after it, if there are both.
pub spec fn pair_of(tokens: [Id], index: Int) -> Pair? {
  if 0 <= index < tokens.size - 1 {
    Pair { left: tokens[index], right: tokens[index + 1] }
  } else {
    none
  }
}

// How often a pair occurs, even where it overlaps itself.
pub spec fn occurrences(tokens: [Id], pair: Pair) -> Int {
  decreases tokens.size
  claim result >= 0

  if tokens.size < 2 { return 0 }
  Int(pair_of(tokens, 0) == pair) + occurrences(tokens[1..], pair)
}

// Replaces a pair by the token `id`, from left to right.
pub spec fn merged(tokens: [Id], pair: Pair, id: Id) -> [Id] {
  decreases tokens.size

  if tokens.size == 0 { return [] }
  if pair_of(tokens, 0) == pair { return [id] + merged(tokens[2..], pair, id) }
  [tokens[0]] + merged(tokens[1..], pair, id)
}

// The id that the merge after these makes.
pub spec fn next_id(merges: [Pair]) -> Id { Id.wrap(byte_tokens + merges.size) }

// A word's tokens after each of the merges in turn.
pub spec fn trained(merges: [Pair], word: [u8]) -> [Id] {
  decreases merges.size

  pair = merges.last() else return word.map(byte => Id(byte))
  earlier = merges[..merges.size - 1]
  merged(trained(earlier, word), pair, next_id(earlier))
}

// How often a pair occurs in all the words, after these merges.
pub spec fn frequency(words: [List<u8>], merges: [Pair], pair: Pair) -> Int {
  words.sum(word => occurrences(trained(merges, word), pair))
}

pub spec fn bytes_of(merges: [Pair], id: Id) -> [u8] {
  decreases merges.size

  pair = merges.last() else return [u8.wrap(id)]
  earlier = merges[..merges.size - 1]
  if id != next_id(earlier) { return bytes_of(earlier, id) }
  bytes_of(earlier, pair.left) + bytes_of(earlier, pair.right)
}

// The left tokens' bytes are compared, and then the right tokens'.
pub spec fn sorts_before(merges: [Pair], a: Pair, b: Pair) -> Bool {
  bytes_of(merges, a.left) < bytes_of(merges, b.left)
    or (bytes_of(merges, a.left) == bytes_of(merges, b.left)
      and bytes_of(merges, a.right) < bytes_of(merges, b.right))
}

// Whether a pair occurs, and its two tokens together spell no more than `max_bytes`.
pub spec fn can_merge(words: [List<u8>], max_bytes: Int, merges: [Pair], pair: Pair) -> Bool {
  frequency(words, merges, pair) > 0
    and bytes_of(merges, pair.left).size + bytes_of(merges, pair.right).size <= max_bytes
}

// Whether a pair can be merged, and of the others that can, none is more frequent, and none that's
// as frequent sorts before it.
pub spec fn is_next(words: [List<u8>], max_bytes: Int, merges: [Pair], pair: Pair) -> Bool {
  can_merge(words, max_bytes, merges, pair) and every other: Pair {
    not can_merge(words, max_bytes, merges, other)
      or frequency(words, merges, other) < frequency(words, merges, pair)
      or (frequency(words, merges, other) == frequency(words, merges, pair)
        and not sorts_before(merges, other, pair))
  }
}

// The rule for training: each merge is the pair that's next after the merges before it.
pub spec fn follows_rule(words: [List<u8>], max_bytes: Int, merges: [Pair]) -> Bool {
  decreases merges.size

  pair = merges.last() else return true
  earlier = merges[..merges.size - 1]
  follows_rule(words, max_bytes, earlier) and is_next(words, max_bytes, earlier, pair)
}

pub spec fn are_known(merges: [Pair], tokens: [Id]) -> Bool {
  every id in tokens { id < byte_tokens + merges.size }
}

// Training never spells two tokens alike, so their bytes always break a tie.
pub proof fn no_two_tokens_are_alike(
  words: [List<u8>],
  max_bytes: Int,
  merges: [Pair],
  a: Id,
  b: Id,
) {
  require follows_rule(words, max_bytes, merges), byte_tokens + merges.size <= max_tokens
  require are_known(merges, [a, b]), a != b
  claim bytes_of(merges, a) != bytes_of(merges, b)

  // Each token is settled, and only one list of settled tokens spells any given bytes.
  token_is_settled(words, max_bytes, merges, a)
  token_is_settled(words, max_bytes, merges, b)  // As for `a`.
  if bytes_of(merges, a) == bytes_of(merges, b) { settled_tokens_are_unique(merges, [a], [b]) }
}

// The rule leaves no choice: with one limit, the same words in any order give the same merges.
pub proof fn training_is_deterministic(
  words: [List<u8>],
  max_bytes: Int,
  merges: [Pair],
  reordered: [List<u8>],
  others: [Pair],
) {
  require is_permutation(words, reordered), merges.size == others.size
  require byte_tokens + merges.size <= max_tokens
  require follows_rule(words, max_bytes, merges), follows_rule(reordered, max_bytes, others)
  claim merges == others
  decreases merges.size

  if merges.size > 0 {
    last = merges.size - 1
    training_is_deterministic(words, max_bytes, merges[..last], reordered, others[..last])
    next_pair_is_unique(words, reordered, max_bytes, merges[..last], merges[last], others[last])
  }
}

// A vocabulary spells its tokens as the rule does.
pub proof fn spelling_agrees(vocabulary: Vocabulary, id: Id) {
  require id < vocabulary.first_special()
  claim vocabulary.spellings[id] == bytes_of(vocabulary.merges, id)

  spelling_agrees_so_far(vocabulary, vocabulary.merges.size, id)
}
