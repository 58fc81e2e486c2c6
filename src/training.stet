// Learns merges from a corpus.
import ./pair_index { PairIndex }
import ./vocabulary { Pair, TokenCount, Vocabulary }
import ./word_counts { Corpus }

// A pair, with the count that it had when it was queued.
type Candidate { pair: Pair, count: Int }

// The more frequent pair goes first, and then the one whose bytes sort first. Training never
// spells two tokens alike, since the same bytes are merged the same way wherever they are, so
// tokens with different ids never tie.
fn goes_before(spellings: [List<u8>], a: Candidate, b: Candidate) -> Bool {
  if a.count != b.count { return a.count > b.count }
  if a.pair.left != b.pair.left { return spellings[a.pair.left] < spellings[b.pair.left] }
  spellings[a.pair.right] < spellings[b.pair.right]
}

// Removes and returns the pair to merge next, or none if no word has two tokens left.
fn next_pair(edit queue: Heap<Candidate>, edit index: PairIndex, spellings: [List<u8>]) -> Pair? {
  for pair in index.take_fresh() {
    count = index.tally.count(pair)
    if count > 0 {
      queue.push(Candidate { pair, count }, (a, b) => goes_before(spellings, a, b))
    }
  }

  // A queued pair's count can only fall, so the first one that's still right is the highest.
  loop {
    Candidate { pair, count: queued } = try queue.pop((a, b) => goes_before(spellings, a, b))
    count = index.tally.count(pair)
    if count == 0 { continue }
    if count == queued { return pair }

    queue.push(Candidate { pair, count }, (a, b) => goes_before(spellings, a, b))
  }
}

// Learns merges until the vocabulary has `size` tokens, or the corpus has no pairs left.
pub fn learn(take corpus: Corpus, size: TokenCount) -> Vocabulary {
  claim result.size() <= size

  var vocabulary = Vocabulary.new(), index = PairIndex.new(corpus), queue = Heap<Candidate>()
  while vocabulary.size() < size {
    pair = next_pair(edit queue, edit index, vocabulary.spellings) else break
    id = vocabulary.add_merge(pair) catch _ {
      panic("a pair that occurs is made of known tokens, and hasn't been merged")
    }

    index.merge(pair, id)
  }

  vocabulary
}
