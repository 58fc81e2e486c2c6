// Learns merges from a corpus.
//
// Each different word is kept once, with the number of times that it occurs. Each pair lists its
// places in those words, so a merge only visits the tokens that it changes.
import ./chain { Chain }
import ./vocabulary { Id, Pair, TokenCount, Vocabulary }
import ./word_counts { Corpus }

type Word { chain: Chain, count: Int }
type Place { word: Size, at: Int }

// `count` is exact, but `places` still lists those that the pair has since left. They're all found
// in one pass from left to right, when the pair's newer token is made, so they're in that order.
type Occurrences { count: Int = 0, places: List<Place> = [] }

// `pairs` has just the pairs that occur now, and `fresh` has those that aren't queued yet.
type PairIndex { words: List<Word>, pairs: Map<Pair, Occurrences>, fresh: Set<Pair> }

fn PairIndex.new(take corpus: Corpus) -> PairIndex {
  var index = PairIndex { words: [], pairs: Map(), fresh: Set() }
  for (bytes, count) in (take corpus).into_counts() {
    word = index.words.size
    index.words.push(Word { chain: Chain.new(bytes), count })
    for at in 0..bytes.size { index.count_pair(Place { word, at }) }
  }

  index
}

fn PairIndex.count_pair(edit self, place: Place) {
  word = @words[place.word]
  pair = word.chain.pair_at(place.at) else return
  edit occurrences = @pairs.get_or_insert(pair, Occurrences {})
  if occurrences.count == 0 { @fresh.add(pair) }
  occurrences.count += word.count
  occurrences.places.push(place)
}

fn PairIndex.uncount_pair(edit self, place: Place) {
  word = @words[place.word]
  pair = word.chain.pair_at(place.at) else return
  edit occurrences = @pairs[pair]
  occurrences.count -= word.count
  if occurrences.count == 0 { @pairs.swap_remove(pair) }
}

// Replaces a pair by the token `id` in every word, from left to right.
fn PairIndex.merge(edit self, pair: Pair, id: Id) {
  for place in replace(edit @pairs[pair].places, []) {
    chain = @words[place.word].chain
    if chain.pair_at(place.at) != pair { continue }

    before = Place { ..place, at: chain.previous(place.at) }
    after = Place { ..place, at: chain.next(place.at) }
    for lost in [before, place, after] { @uncount_pair(lost) }
    @words[place.word].chain.join(place.at, id)
    for gained in [before, place] { @count_pair(gained) }
  }
}

// A pair, with the count that it had when it was queued.
type Candidate { pair: Pair, count: Int }

// The more frequent pair goes first, and then the one whose bytes sort first. Training never
// spells two tokens alike, since the same bytes are merged the same way wherever they are, so
// tokens with different ids never tie.
fn goes_before(spellings: [List<u8>], a: Candidate, b: Candidate) -> Bool {
  if a.count != b.count { return a.count > b.count }
  if a.pair.left != b.pair.left { return spellings[a.pair.left] < spellings[b.pair.left] }
  spellings[a.pair.right] < spellings[b.pair.right]
}

// Removes and returns the pair to merge next, or none if no word has two tokens left.
fn next_pair(edit queue: Heap<Candidate>, edit index: PairIndex, spellings: [List<u8>]) -> Pair? {
  for pair in replace(edit index.fresh, Set()) {
    occurrences = index.pairs.get(pair) else continue
    queue.push(Candidate { pair, count: occurrences.count }, (a, b) => goes_before(spellings, a, b))
  }

  // A queued pair's count can only fall, so the first one that's still right is the highest.
  loop {
    Candidate { pair, count } = try queue.pop((a, b) => goes_before(spellings, a, b))
    occurrences = index.pairs.get(pair) else continue
    if occurrences.count == count { return pair }

    queue.push(Candidate { pair, count: occurrences.count }, (a, b) => goes_before(spellings, a, b))
  }
}

// Learns merges until the vocabulary has `size` tokens, or the corpus has no pairs left.
pub fn learn(take corpus: Corpus, size: TokenCount) -> Vocabulary {
  claim result.size() <= size

  var vocabulary = Vocabulary.new(), index = PairIndex.new(corpus), queue = Heap<Candidate>()
  while vocabulary.size() < size {
    pair = next_pair(edit queue, edit index, vocabulary.spellings) else break
    id = vocabulary.add_merge(pair) catch _ {
      panic("a pair that occurs is made of known tokens, and hasn't been merged")
    }

    index.merge(pair, id)
  }

  vocabulary
}
