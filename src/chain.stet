// A word's tokens as a linked list, so that joining two takes the same time however long the word
// is. A token is named by its position, which is where its first byte is in the word.
import ./vocabulary { Id, Pair }

// `previous` is -1 in the first token, and `next` is the word's size in the last.
type Link { token: Id, is_live: Bool, previous: Int, next: Size }

pub type Chain { links: List<Link> }

// Starts with one token for each byte.
pub fn Chain.new(word: [u8]) -> Chain {
  links = List.filled_by(word.size, at => {
    Link { token: word[at], is_live: true, previous: at - 1, next: at + 1 }
  })

  Chain { links }
}

// Returns the token at a position and the one after it, if there are both.
pub fn Chain.pair_at(self, at: Int) -> Pair? {
  link = try @links.get(at)
  if not link.is_live { return none }

  next = try @links.get(link.next)
  Pair { left: link.token, right: next.token }
}

// Returns the position of the token before this one, or -1.
pub fn Chain.previous(self, at: Int) -> Int { @links[at].previous }

// Returns the position of the token after this one, or the word's size.
pub fn Chain.next(self, at: Int) -> Int { @links[at].next }

// Replaces the pair at a position by one token.
pub fn Chain.join(edit self, at: Int, token: Id) {
  require @pair_at(at) is not none

  right = @links[at].next
  after = @links[right].next
  @links[right].is_live = false
  @links[at].token = token
  @links[at].next = after
  if after < @links.size { @links[after].previous = at }
}

pub fn Chain.ids(self) -> List<Id> {
  var ids = List<Id>(), at: Size = 0
  while at < @links.size {
    ids.push(@links[at].token)
    at = @links[at].next
  }

  ids
}
