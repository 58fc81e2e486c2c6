// Tokenizes text a word or a special text at a time, and keeps the ids of recent words.
import ./merging { tokenized }
import ./special_rule { Piece, pieces_of, word_pieces }
import ./specials { Specials }
import ./vocabulary { Id, Pair, Vocabulary, byte_tokens, spelled }
import ./word_cache { Budget, WordCache }
import ./words

part proofs/encoder

// What has been encoded so far.
pub data Totals {
  bytes: Int = 0,
  tokens: Int = 0,
  words: Int = 0,
  hits: Int = 0,   // words that were in the cache
  found: Int = 0,  // special texts that were in the input
  added: Int = 0,  // special ids that were put after a file
}

// The hit rate and the compression. Empty input has neither.
fn Totals.rates(self) -> Text {
  if @bytes == 0 { return "the input is empty" }

  hit_rate = (if @words == 0 { 0.0 } else { 100.0 * F64(@hits) / F64(@words) }).to_fixed(1)
  ratio = (F64(@bytes) / F64(@tokens)).to_fixed(2)
  sizes = "{@bytes.with_noun("byte", "bytes")} in {@tokens.with_noun("token", "tokens")}"
  """
    cache hit rate: {hit_rate}% ({@hits.with_commas()} of {@words.with_noun("word", "words")})
    compression: {ratio} bytes per token ({sizes})
    """
}

spec fn ids_of(merges: [Pair], piece: Piece) -> [Id] {
  match piece {
    :word(word) => tokenized(merges, word)
    :special(index) => [Id.wrap(byte_tokens + merges.size + index)]
  }
}

// A text's ids when these special texts are looked for: those of each of its pieces in turn.
pub spec fn encoded(merges: [Pair], sought: [List<u8>], text: [u8]) -> [Id] {
  pieces_of(sought, text).flat_map(piece => ids_of(merges, piece))
}

// A text's ids from the merges alone: those of each of its words in turn.
pub spec fn plainly_encoded(merges: [Pair], text: [u8]) -> [Id] {
  words.words_of(text).flat_map(word => tokenized(merges, word))
}

// A text's ids spell the text.
pub proof fn nothing_is_lost(vocabulary: Vocabulary, sought: [List<u8>], text: [u8]) {
  require sought.is_prefix_of(vocabulary.specials.texts)
  claim spelled(vocabulary.spellings, encoded(vocabulary.merges, sought, text)) == text
  claim every id in encoded(vocabulary.merges, sought, text) { id < vocabulary.size() }
  decreases text.size

  start = special_rule.next_start(sought, text, 0)
  encoded_in_steps(vocabulary.merges, sought, text)
  no_word_is_lost(vocabulary, text[..start])
  if special_rule.longest_at(sought, text, start) is some(index) {
    nothing_is_lost(vocabulary, sought, text[start + sought[index].size..])
  }
}

// If no special text is looked for, no input gives a special id.
pub proof fn plain_has_no_special_id(vocabulary: Vocabulary, text: [u8]) {
  claim encoded(vocabulary.merges, [], text) == plainly_encoded(vocabulary.merges, text)
  claim every id in encoded(vocabulary.merges, [], text) { id < vocabulary.first_special() }

  encoded_in_steps(vocabulary.merges, [], text)
  no_word_is_lost(vocabulary, text)
}

pub type Encoder {
  pub readonly vocabulary: Vocabulary,
  // The special texts to look for.
  pub readonly sought: Specials,
  cache: WordCache,
  pub readonly totals: Totals = Totals {},
}
  claim @sought.texts.is_empty() or @sought.texts == @vocabulary.specials.texts
  // A cached word has exactly the ids that fresh tokenizing gives.
  claim @cache.agrees_with(@vocabulary)

// A plain encoder looks for no special text.
pub fn Encoder.new(take vocabulary: Vocabulary, budget: Budget, is_plain: Bool = false) -> Encoder {
  claim identical(result.vocabulary, old vocabulary)
  claim result.sought.texts == if is_plain { [] } else { old vocabulary.specials.texts }
  claim result.cache.budget == budget

  sought = if is_plain { Specials.new() } else { copy vocabulary.specials }
  Encoder { vocabulary, sought, cache: WordCache.new(budget) }
}

fn Encoder.add_word(edit self, word: [u8], edit ids: List<Id>) {
  claim ids == old ids + tokenized(@vocabulary.merges, word)
  claim identical(@vocabulary, old @vocabulary) and identical(@sought, old @sought)

  if @cache.recall(@vocabulary, word, edit ids) {
    @totals.hits += 1
    return
  }

  fresh = merging.tokenize(@vocabulary, word)
  ids.extend(fresh)
  @cache.put(word, fresh)
}

fn Encoder.add_words(edit self, text: [u8], edit ids: List<Id>) {
  claim ids == old ids + plainly_encoded(@vocabulary.merges, text)
  claim identical(@vocabulary, old @vocabulary) and identical(@sought, old @sought)
  claim @cache.budget == old @cache.budget

  text_words = words.split(text)
  for index, word in text_words {
    invariant ids
      == old ids + text_words[..index].flat_map(each => tokenized(@vocabulary.merges, each))

    @add_word(word, edit ids)
  }

  @totals.words += text_words.size
}

// Returns the ids for a text, which must not end partway through a word or a special text.
pub fn Encoder.encode(edit self, text: [u8]) -> List<Id> {
  // The ids don't depend on what's in the cache.
  claim result == encoded(@vocabulary.merges, @sought.texts, text)

  // Decoding them gives back the text.
  claim @vocabulary.decode(result) == text
  claim identical(@vocabulary, old @vocabulary) and identical(@sought, old @sought)

  // The cache's limits never change.
  claim @cache.budget == old @cache.budget

  var ids = List<Id>(), rest = text
  loop {
    invariant ids + encoded(@vocabulary.merges, @sought.texts, rest)
      == encoded(@vocabulary.merges, @sought.texts, text)

    proof encoded_in_steps(@vocabulary.merges, @sought.texts, rest)
    found = @sought.find(rest) else break
    @add_words(rest[..found.start], edit ids)
    ids.push(Id(@vocabulary.first_special() + found.index))
    @totals.found += 1
    rest = rest[found.end..]
  }

  @add_words(rest, edit ids)
  proof nothing_is_lost(@vocabulary, @sought.texts, text)
  @totals.bytes += text.size
  @totals.tokens += ids.size
  ids
}

// Counts a special id that's been put after a file.
pub fn Encoder.count_added(edit self) {
  @totals.tokens += 1
  @totals.added += 1
}

pub fn Encoder.report(self) -> Text {
  if @vocabulary.specials.texts.is_empty() { return @totals.rates() }

  counts = "{@totals.found.with_commas()} found, {@totals.added.with_commas()} added"
  "{@totals.rates()}\nspecial tokens: {counts}"
}
