// Tokenizes one word, by applying a vocabulary's merges to its bytes.
import ./chain { Chain }
import ./vocabulary { Id, Vocabulary, byte_tokens }

// The pair at a position could be merged into the token `id`.
type Candidate { id: Id, at: Int }

fn goes_before(a: Candidate, b: Candidate) -> Bool { a.id < b.id or (a.id == b.id and a.at < b.at) }

fn offer(edit queue: Heap<Candidate>, vocabulary: Vocabulary, chain: Chain, at: Int) {
  if chain.pair_at(at) is some(pair) and vocabulary.merged_id(pair) is some(id) {
    queue.push(Candidate { id, at }, goes_before)
  }
}

// This takes time in proportion to n log n, so a word of megabytes doesn't stall a run.
pub fn tokenize(vocabulary: Vocabulary, word: [u8]) -> List<Id> {
  var chain = Chain.new(word), queue = Heap<Candidate>()
  for at in 0..word.size { offer(edit queue, vocabulary, chain, at) }

  while queue.pop(goes_before) is some(best) {
    // A candidate stays in the queue when another merge takes one of its tokens.
    if chain.pair_at(best.at) != vocabulary.merges[best.id - byte_tokens] { continue }

    chain.join(best.at, best.id)
    offer(edit queue, vocabulary, chain, chain.previous(best.at))
    offer(edit queue, vocabulary, chain, best.at)
  }

  chain.ids()
}
