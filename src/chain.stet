// A word's tokens as a linked list, so that joining two takes the same time however long the word
// is. A token is named by its position, which is where its first byte is in the word.
import ./vocabulary { Id, Pair }

// `previous` is -1 in the first token, and `next` is the word's size in the last.
type Link { token: Id, is_live: Bool, previous: Int, next: Size }

// For proofs, `tokens` is the list that the links stand for, and `starts` is each one's position.
pub type Chain {
  links: List<Link>,
  pub readonly tokens: ProofOnly<List<Id>>,
  pub readonly starts: ProofOnly<List<Int>>,
}
  claim @tokens.size == @starts.size
  claim every later in 0..@starts.size {
    every earlier in 0..later { @starts[earlier] < @starts[later] }
  }
  claim start_of(@starts, 0, @links.size) == 0
  claim every index, at in @starts {
    0 <= at < @links.size
      and @links[at].is_live
      and @links[at].token == @tokens[index]
      and @links[at].previous == start_of(@starts, index - 1, @links.size)
      and @links[at].next == start_of(@starts, index + 1, @links.size)
  }
  claim every at, link in @links { not link.is_live or @starts.has(at) }

spec fn start_of(starts: [Int], index: Int, word_size: Int) -> Int {
  if index < 0 { -1 } else if index < starts.size { starts[index] } else { word_size }
}

// The index in `tokens` of the token at a position.
pub spec fn Chain.index_of(self, at: Int) -> Int { @starts.find(at) else -1 }

// Starts with one token for each byte.
pub fn Chain.new(word: [u8]) -> Chain {
  claim result.tokens == word.map(byte => Id(byte))
  claim result.starts == range_list(0, word.size)

  links = List.filled_by(word.size, at => {
    Link { token: word[at], is_live: true, previous: at - 1, next: at + 1 }
  })

  Chain {
    links,
    tokens: proof_only(word.map(byte => Id(byte))),
    starts: proof_only(range_list(0, word.size)),
  }
}

// Returns the token at a position and the one after it, if there are both.
pub fn Chain.pair_at(self, at: Int) -> Pair? {
  spec index = @index_of(at)
  claim (result is not none) == (0 <= index < @tokens.size - 1)
  claim if result is some(pair) {
    pair.left == @tokens[index] and pair.right == @tokens[index + 1]
  }

  link = try @links.get(at)
  if not link.is_live { return none }

  next = try @links.get(link.next)
  Pair { left: link.token, right: next.token }
}

// Returns the position of the token before this one, or -1.
pub fn Chain.previous(self, at: Int) -> Int {
  claim if @index_of(at) > 0 { result == @starts[@index_of(at) - 1] }

  @links[at].previous
}

// Returns the position of the token after this one, or the word's size.
pub fn Chain.next(self, at: Int) -> Int { @links[at].next }

// Replaces the pair at a position by one token.
pub fn Chain.join(edit self, at: Int, token: Id) {
  require @pair_at(at) is not none
  spec index = (old @index_of(at))
  claim @tokens == (old @tokens).with_item_at(index, token).without(index + 1)
  claim @starts == (old @starts).without(index + 1)

  // Only the two pairs that have the new token are new.
  claim every other in @starts {
    other == at or other == @previous(at) or @pair_at(other) == (old self).pair_at(other)
  }

  right = @links[at].next
  after = @links[right].next
  @links[right].is_live = false
  @links[at].token = token
  @links[at].next = after
  if after < @links.size { @links[after].previous = at }

  @tokens = proof_only(@tokens.with_item_at(index, token).without(index + 1))
  @starts = proof_only(@starts.without(index + 1))
}

pub fn Chain.ids(self) -> List<Id> {
  claim result == @tokens

  var ids = List<Id>(), at: Size = 0
  while at < @links.size {
    invariant ids.size <= @tokens.size and ids == @tokens[..ids.size]
    invariant at == start_of(@starts, ids.size, @links.size)

    ids.push(@links[at].token)
    at = @links[at].next
  }

  ids
}
