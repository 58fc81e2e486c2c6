// Tokenizes text a word at a time, and keeps the ids of recent words.
import lru { Lru }
import ./merging { tokenized }
import ./vocabulary { Id, Vocabulary, spelled }
import ./words

pub type MaxEntries = Int where it >= 1

pub data Budget { entries: MaxEntries, bytes: Size }

// What has been encoded so far. `hits` counts the words that were found in the cache.
pub data Totals { bytes: Int = 0, tokens: Int = 0, words: Int = 0, hits: Int = 0 }

// The hit rate and the compression. Empty input has neither.
pub fn Totals.report(self) -> Text {
  if @words == 0 { return "the input is empty" }

  hit_rate = (100.0 * F64(@hits) / F64(@words)).to_fixed(1)
  ratio = (F64(@bytes) / F64(@tokens)).to_fixed(2)
  sizes = "{@bytes.with_noun("byte", "bytes")} in {@tokens.with_noun("token", "tokens")}"
  """
    cache hit rate: {hit_rate}% ({@hits.with_commas()} of {@words.with_noun("word", "words")})
    compression: {ratio} bytes per token ({sizes})
    """
}

pub type Encoder {
  vocabulary: Vocabulary,
  cache: Lru<List<u8>, List<Id>>,
  pub readonly totals: Totals = Totals {},
}
  // A cached word has exactly the ids that fresh tokenizing gives.
  claim every entry in @cache.entries { entry.value == tokenized(@vocabulary.merges, entry.key) }
  claim lru.is_well_formed(@cache) and lru.is_within_limits(@cache)

pub fn Encoder.new(take vocabulary: Vocabulary, budget: Budget) -> Encoder {
  claim identical(result.vocabulary, old vocabulary)
  claim result.cache.max_entries == budget.entries and result.cache.max_weight <= budget.bytes

  Encoder { vocabulary, cache: Lru.new(max_entries: budget.entries, max_weight: budget.bytes) }
}

// An Lru holds each key twice. The fixed part was measured, and includes the allocator's overhead.
fn entry_bytes(word: [u8], ids: [Id]) -> Int { 192 + 2 * word.size + 4 * ids.size }

fn Encoder.add_word(edit self, word: [u8], edit ids: List<Id>) {
  claim ids == old ids + tokenized(@vocabulary.merges, word)
  claim identical(@vocabulary, old @vocabulary)

  if @cache.find_index(word) is some(index) {
    ids.extend(@cache.value(index))
    @totals.hits += 1
    return
  }

  fresh = merging.tokenize(@vocabulary, word)
  ids.extend(fresh)
  weight = entry_bytes(word, fresh)
  _ = @cache.put(word, fresh, weight)  // A word that's larger than the whole budget isn't kept.
}

// Returns the ids for a text, which must not end partway through a word.
pub fn Encoder.encode(edit self, text: [u8]) -> List<Id> {
  // The ids don't depend on what's in the cache.
  claim result == words.split(text).flat_map(word => tokenized(@vocabulary.merges, word))

  // Decoding them gives back the text.
  claim @vocabulary.decode(result) == text
  claim identical(@vocabulary, old @vocabulary)

  // The cache's limits never change.
  claim @cache.max_entries == old @cache.max_entries and @cache.max_weight == old @cache.max_weight

  var ids = List<Id>()
  text_words = words.split(text)
  for index, word in text_words {
    invariant ids == text_words[..index].flat_map(each => tokenized(@vocabulary.merges, each))
    invariant spelled(@vocabulary.spellings, ids) == text_words[..index].flat_map(each => each)
    invariant every id in ids { id < @vocabulary.size() }

    proof merging.nothing_is_lost(@vocabulary, word)
    @add_word(word, edit ids)
  }

  @totals.bytes += text.size
  @totals.words += text_words.size
  @totals.tokens += ids.size
  ids
}
