// The words to train on. Each different word is kept once, with the number of times that it occurs.
import ./special_rule { words_between }
import ./specials { Specials }
import ./training_rule { frequency, occurrences, trained }
import ./vocabulary { Pair }
import ./words { split, words_of }

// For proofs, `words` is all the words in the order that they were read.
pub type Corpus { counts: Map<List<u8>, Int>, pub readonly words: ProofOnly<List<List<u8>>> }
  claim every _, count in @counts { count > 0 }
  claim every merges: List<Pair> {
    every pair: Pair {
      @counts.entry_list().sum(entry => entry.value * occurrences(trained(merges, entry.key), pair))
        == frequency(@words, merges, pair)
    }
  }

pub fn Corpus.new() -> Corpus {
  claim result.words.is_empty()

  Corpus { counts: Map(), words: proof_only([]) }
}

fn Corpus.add_word(edit self, word: [u8]) {
  claim @words == old @words + [word]

  @counts.get_or_insert(word, 0) += 1
  @words = proof_only(@words + [word])
}

fn Corpus.add_words(edit self, text: [u8]) {
  claim @words == old @words + words_of(text)

  for word in split(text) { @add_word(word) }
}

// Counts a text's words and passes over its special texts. It must not end partway through either.
pub fn Corpus.add(edit self, text: [u8], sought: Specials) {
  claim @words == old @words + words_between(sought.texts, text)

  var rest = text
  loop {
    invariant @words + words_between(sought.texts, rest)
      == old @words + words_between(sought.texts, text)

    proof special_rule.words_in_steps(sought.texts, rest)
    found = sought.find(rest) else break
    @add_words(rest[..found.start])
    rest = rest[found.end..]
  }

  @add_words(rest)
}

pub type Counted = (List<u8>, Int)

// Whether counting pairs in the different words always comes to the same as in all the words.
pub spec fn stand_for(counts: [Counted], words: [List<u8>]) -> Bool {
  (every counted in counts { counted.1 > 0 }) and every merges: List<Pair> {
    every pair: Pair {
      counts.sum(counted => counted.1 * occurrences(trained(merges, counted.0), pair))
        == frequency(words, merges, pair)
    }
  }
}

pub fn Corpus.into_counts(take self) -> List<Counted> {
  claim stand_for(result, old @words)

  (take @counts).into_list()
}
