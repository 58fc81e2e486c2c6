// Tokenizes text a word at a time, and keeps the ids of recent words.
import ./merging { tokenized }
import ./vocabulary { Id, Pair, Vocabulary, spelled }
import ./word_cache { Budget, WordCache }
import ./words

// What has been encoded so far. `hits` counts the words that were found in the cache.
pub data Totals { bytes: Int = 0, tokens: Int = 0, words: Int = 0, hits: Int = 0 }

// The hit rate and the compression. Empty input has neither.
pub fn Totals.report(self) -> Text {
  if @words == 0 { return "the input is empty" }

  hit_rate = (100.0 * F64(@hits) / F64(@words)).to_fixed(1)
  ratio = (F64(@bytes) / F64(@tokens)).to_fixed(2)
  sizes = "{@bytes.with_noun("byte", "bytes")} in {@tokens.with_noun("token", "tokens")}"
  """
    cache hit rate: {hit_rate}% ({@hits.with_commas()} of {@words.with_noun("word", "words")})
    compression: {ratio} bytes per token ({sizes})
    """
}

// A text's ids: those of each of its words in turn.
pub spec fn encoded(merges: [Pair], text: [u8]) -> [Id] {
  words.words_of(text).flat_map(word => tokenized(merges, word))
}

// A text's ids spell the text.
pub proof fn nothing_is_lost(vocabulary: Vocabulary, text: [u8]) {
  claim spelled(vocabulary.spellings, encoded(vocabulary.merges, text)) == text
  claim every id in encoded(vocabulary.merges, text) { id < vocabulary.size() }
  decreases text.size

  if words.words_of(text).first() is some(word) {
    rest = text[word.size..]
    merging.nothing_is_lost(vocabulary, word)
    nothing_is_lost(vocabulary, rest)
  }
}

pub type Encoder {
  pub readonly vocabulary: Vocabulary,
  cache: WordCache,
  pub readonly totals: Totals = Totals {},
}
  // A cached word has exactly the ids that fresh tokenizing gives.
  claim @cache.agrees_with(@vocabulary)

pub fn Encoder.new(take vocabulary: Vocabulary, budget: Budget) -> Encoder {
  claim identical(result.vocabulary, old vocabulary)
  claim result.cache.budget == budget

  Encoder { vocabulary, cache: WordCache.new(budget) }
}

fn Encoder.add_word(edit self, word: [u8], edit ids: List<Id>) {
  claim ids == old ids + tokenized(@vocabulary.merges, word)
  claim identical(@vocabulary, old @vocabulary)

  if @cache.recall(@vocabulary, word, edit ids) {
    @totals.hits += 1
    return
  }

  fresh = merging.tokenize(@vocabulary, word)
  ids.extend(fresh)
  @cache.put(word, fresh)
}

// Returns the ids for a text, which must not end partway through a word.
pub fn Encoder.encode(edit self, text: [u8]) -> List<Id> {
  // The ids don't depend on what's in the cache.
  claim result == encoded(@vocabulary.merges, text)

  // Decoding them gives back the text.
  claim @vocabulary.decode(result) == text
  claim identical(@vocabulary, old @vocabulary)

  // The cache's limits never change.
  claim @cache.budget == old @cache.budget

  var ids = List<Id>()
  text_words = words.split(text)
  for index, word in text_words {
    invariant ids == text_words[..index].flat_map(each => tokenized(@vocabulary.merges, each))

    @add_word(word, edit ids)
  }

  proof nothing_is_lost(@vocabulary, text)
  @totals.bytes += text.size
  @totals.words += text_words.size
  @totals.tokens += ids.size
  ids
}
