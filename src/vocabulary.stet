// The tokens: one for each byte, then one for each merge, in order of rank, and then one for each
// special text.
import ./specials { Specials }

pub type Id = u32

pub const byte_tokens = 256
pub const max_tokens = 0xffff_ffff

// How many tokens a vocabulary has, including those for the bytes.
pub type TokenCount = Int where byte_tokens <= it <= max_tokens

pub data Pair { left: Id, right: Id }

// The merge at `merges[rank]` makes the token whose id is `byte_tokens + rank`, so a lower id means
// a lower rank. `spellings[id]` is the bytes that a token stands for.
pub type Vocabulary {
  pub readonly merges: List<Pair>,
  pub readonly specials: Specials,
  pub readonly spellings: List<List<u8>>,
  ids: Map<Pair, Id>,
}
  claim @spellings.size == byte_tokens + @merges.size + @specials.texts.size
  claim @spellings.size <= max_tokens
  // No pair is merged twice.
  claim every later in 0..@merges.size {
    every earlier in 0..later { @merges[earlier] != @merges[later] }
  }
  // A merged token's id is greater than the ids of both its parts.
  claim every rank, pair in @merges {
    pair.left < byte_tokens + rank and pair.right < byte_tokens + rank
  }
  // A token is spelled as its byte, or as its two parts.
  claim every byte in 0..byte_tokens { @spellings[byte] == [u8(byte)] }
  claim every rank, pair in @merges {
    @spellings[byte_tokens + rank] == @spellings[pair.left] + @spellings[pair.right]
  }
  // The special tokens have the ids right after the last merge, in order.
  claim every index, text in @specials.texts {
    @spellings[byte_tokens + @merges.size + index] == text
  }
  // `ids` is an index of `merges`.
  claim every rank, pair in @merges { @ids.get(pair) is some(id) and id == byte_tokens + rank }
  claim every pair, id in @ids {
    byte_tokens <= id < byte_tokens + @merges.size and @merges[id - byte_tokens] == pair
  }

pub table MergeError | message: LogLine {
  unknown_part       | "a part isn't an earlier token"
  repeated_pair      | "this pair is merged twice"
  after_special      | "a merge can't follow a special token"
}

pub fn Vocabulary.new() -> Vocabulary {
  claim result.merges.is_empty() and result.specials.texts.is_empty()

  Vocabulary {
    merges: [],
    specials: Specials.new(),
    spellings: List.filled_by(byte_tokens, byte => [u8(byte)]),
    ids: Map(),
  }
}

pub fn Vocabulary.size(self) -> Size { @spellings.size }

// The ids below this are those of the bytes and the merges.
pub fn Vocabulary.first_special(self) -> Size { byte_tokens + @merges.size }

// Returns the token that the pair is merged into, if it has a merge.
pub fn Vocabulary.merged_id(self, pair: Pair) -> Id? {
  claim (result is not none) == @merges.has(pair)
  claim if result is some(id) {
    byte_tokens <= id < @first_special() and @merges[id - byte_tokens] == pair
  }

  @ids.get(pair)
}

// Adds a merge that ranks after all the others, and returns the id of its token.
pub fn Vocabulary.add_merge(edit self, pair: Pair) -> Id {
  require @size() < max_tokens
  claim fails
    == (max(pair.left, pair.right) >= old @size()
      or (old @merges).has(pair)
      or old @specials.texts.size > 0)
  claim @specials.texts == old @specials.texts
  claim if succeeds { @merges == old @merges + [pair] and result == old @size() }
  claim if fails { identical(self, old self) }

  if not @specials.texts.is_empty() { fail MergeError.after_special }
  if max(pair.left, pair.right) >= @size() { fail MergeError.unknown_part }
  if @ids.has(pair) { fail MergeError.repeated_pair }

  id = Id(@size())
  @spellings.push(@spellings[pair.left] + @spellings[pair.right])
  @merges.push(pair)
  @ids[pair] = id
  id
}

// Adds a special token after all the others.
pub fn Vocabulary.add_special(edit self, text: [u8]) {
  require @size() < max_tokens
  claim fails == (text.is_empty() or (old @specials.texts).has(text))
  claim @merges == old @merges
  claim if succeeds {
    @specials.texts == old @specials.texts + [text] and @spellings == old @spellings + [text]
  }

  @specials.add(text)
  @spellings.push(text)
}

// Returns the special token that has this text, if there is one.
pub fn Vocabulary.special_id(self, text: [u8]) -> Id? {
  claim (result is not none) == @specials.texts.has(text)
  claim if result is some(id) { @first_special() <= id < @size() and @spellings[id] == text }

  index = try @specials.index_of(text)
  Id(@first_special() + index)
}

// The ids that aren't special. Those that the vocabulary lacks are kept, for `decode` to refuse.
pub spec fn Vocabulary.ordinary(self, ids: [Id]) -> [Id] {
  ids.filter(id => id < byte_tokens + @merges.size or id >= @size())
}

pub fn Vocabulary.drop_specials(self, edit ids: List<Id>) {
  claim ids == @ordinary(old ids)

  ids.retain(id => id < @first_special() or id >= @size())
}

// The bytes that a sequence of ids stands for.
pub spec fn spelled(spellings: [List<u8>], ids: [Id]) -> [u8] {
  ids.flat_map(id => spellings.get(id) else [])
}

pub data UnknownId { id: Id }

pub fn Vocabulary.decode(self, ids: [Id]) -> List<u8> {
  claim fails == ids.any(id => id >= @size())
  claim if succeeds { result == spelled(@spellings, ids) }

  var bytes = List<u8>()
  for id in ids {
    if id >= @size() { fail UnknownId { id } }
    bytes.extend(@spellings[id])
  }

  bytes
}

// Whether the ids decode to these bytes, which is quicker than decoding them.
pub fn Vocabulary.spells(self, ids: [Id], bytes: [u8]) -> Bool {
  claim result == (spelled(@spellings, ids) == bytes)

  var rest = bytes
  for done, id in ids {
    invariant spelled(@spellings, ids[..done]) + rest == bytes

    rest = rest.strip_prefix(@spellings[id]) else return false
  }

  rest.is_empty()
}
