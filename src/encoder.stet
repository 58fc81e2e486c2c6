// Tokenizes text a word at a time, and keeps the ids of recent words.
import lru { Lru }
import ./merging
import ./vocabulary { Id, Vocabulary }
import ./words

pub type MaxEntries = Int where it >= 1

pub data Budget { entries: MaxEntries, bytes: Size }

// What has been encoded so far. `hits` counts the words that were found in the cache.
pub data Totals { bytes: Int = 0, tokens: Int = 0, words: Int = 0, hits: Int = 0 }

// The hit rate and the compression. Empty input has neither.
pub fn Totals.report(self) -> Text {
  if @words == 0 { return "the input is empty" }

  hit_rate = (100.0 * F64(@hits) / F64(@words)).to_fixed(1)
  ratio = (F64(@bytes) / F64(@tokens)).to_fixed(2)
  sizes = "{@bytes.with_noun("byte", "bytes")} in {@tokens.with_noun("token", "tokens")}"
  """
    cache hit rate: {hit_rate}% ({@hits.with_commas()} of {@words.with_noun("word", "words")})
    compression: {ratio} bytes per token ({sizes})
    """
}

pub type Encoder {
  vocabulary: Vocabulary,
  cache: Lru<List<u8>, List<Id>>,
  pub readonly totals: Totals = Totals {},
}

pub fn Encoder.new(take vocabulary: Vocabulary, budget: Budget) -> Encoder {
  Encoder { vocabulary, cache: Lru.new(max_entries: budget.entries, max_weight: budget.bytes) }
}

// An Lru takes about 160 bytes for an entry, and holds its key twice.
fn entry_bytes(word: [u8], ids: [Id]) -> Int { 160 + 2 * word.size + 4 * ids.size }

fn Encoder.add_word(edit self, word: [u8], edit ids: List<Id>) {
  if @cache.find_index(word) is some(index) {
    ids.extend(@cache.value(index))
    @totals.hits += 1
    return
  }

  fresh = merging.tokenize(@vocabulary, word)
  ids.extend(fresh)
  weight = entry_bytes(word, fresh)
  _ = @cache.put(word, fresh, weight)  // A word that's larger than the whole budget isn't kept.
}

// Returns the ids for a text, which must not end partway through a word.
pub fn Encoder.encode(edit self, text: [u8]) -> List<Id> {
  var ids = List<Id>()
  text_words = words.split(text)
  for word in text_words { @add_word(word, edit ids) }

  @totals.bytes += text.size
  @totals.words += text_words.size
  @totals.tokens += ids.size
  ids
}
