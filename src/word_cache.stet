// The ids of recent words, within a budget of entries and of memory.
//
// No entry has an allocation of its own. The allocator keeps blocks of each size apart, so with a
// list for each word, a text whose words change in length takes several times the budget. Instead
// all the ids are in one list, and an entry's key is a number.
import fnv
import lru { Lru }
import ./merging { tokenized }
import ./vocabulary { Id, Vocabulary }

pub type MaxEntries = Int where it >= 1

pub data Budget { entries: MaxEntries, bytes: Size }

// Half of the memory is for the Lru and half is for the ids, since neither gives back what it has
// once needed. These costs include spare room and copies, and test/memory.sh measures the result.
const entry_bytes = 128
const id_bytes = 32

const max_short_size = 7

// A word's bytes after a leading 1, as one number.
spec fn packed(word: [u8]) -> Int {
  claim result >= 1

  last = word.last() else return 1
  256 * packed(word[..word.size - 1]) + last
}

proof fn packing_is_unique(a: [u8], b: [u8]) {
  claim if packed(a) == packed(b) { a == b }

  if a.size > 0 and b.size > 0 { packing_is_unique(a[..a.size - 1], b[..b.size - 1]) }
}

// No other word has a short word's key. A longer word's is a hash, which others may share.
fn key_of(word: [u8]) -> Int {
  claim if word.size <= max_short_size { result == packed(word) } else { result < 0 }

  if word.size > max_short_size { return -1 - Int(fnv.hash_64(word) >> 1) }

  var key = 1
  for byte in word { key = 256 * key + byte }

  key
}

// Where a word's ids are in `store`. The word itself isn't stored, since its ids spell it.
type Span { start: Size, end: Size, word: ProofOnly<List<u8>> }

// An entry's weight is its number of ids. `store` also has those of entries that have been dropped.
pub type WordCache {
  recent: Lru<Int, Span>,
  store: List<Id>,
  pub readonly budget: ProofOnly<Budget>,
}
  claim lru.is_well_formed(@recent) and lru.is_within_limits(@recent)
  claim @recent.entries.size <= @recent.max_entries <= @budget.entries
  claim @recent.max_weight == 0
    or entry_bytes * @recent.max_entries + id_bytes * @recent.max_weight <= @budget.bytes
  claim every entry in @recent.entries { entry.value.start <= entry.value.end <= @store.size }
  claim every entry in @recent.entries { entry.key < 0 or entry.key == packed(entry.value.word) }

// Whether every word here has exactly the ids that fresh tokenizing gives.
pub spec fn WordCache.agrees_with(self, vocabulary: Vocabulary) -> Bool {
  every entry in @recent.entries {
    @store[entry.value.start..entry.value.end] == tokenized(vocabulary.merges, entry.value.word)
  }
}

pub fn WordCache.new(budget: Budget) -> WordCache {
  claim result.budget == budget
  claim every vocabulary: Vocabulary { result.agrees_with(vocabulary) }

  share = budget.bytes / 2
  max_entries = min(budget.entries, share / entry_bytes)
  max_ids = if max_entries == 0 { 0 } else { share / id_bytes }  // An Lru always allows one entry.
  WordCache {
    recent: Lru.new(max_entries, max_weight: max_ids),
    store: [],
    budget: proof_only(budget),
  }
}

// If a word is here, marks it as used, adds its ids to `ids` and returns true.
pub fn WordCache.recall(edit self, vocabulary: Vocabulary, word: [u8], edit ids: List<Id>) -> Bool {
  proved require @agrees_with(vocabulary)
  claim @agrees_with(vocabulary) and @budget == old @budget
  claim ids == if result { old ids + tokenized(vocabulary.merges, word) } else { old ids }

  index = @recent.find_index(key_of(word)) else return false
  span = @recent.value(index)
  cached = @store[span.start..span.end]
  proof packing_is_unique(word, span.word)
  proof merging.nothing_is_lost(vocabulary, span.word)
  if word.size > max_short_size and not vocabulary.spells(cached, word) { return false }

  ids.extend(cached)
  true
}

// Keeps a word's ids, and drops the words that were used longest ago to make room.
pub fn WordCache.put(edit self, word: [u8], ids: [Id]) {
  claim @budget == old @budget
  claim every vocabulary: Vocabulary {
    if (old self).agrees_with(vocabulary) and ids == tokenized(vocabulary.merges, word) {
      @agrees_with(vocabulary)
    }
  }

  if ids.size > @recent.max_weight { return }
  if @store.size + ids.size > 2 * @recent.max_weight { @compact() }

  start = @store.size
  @store.extend(ids)
  span = Span { start, end: @store.size, word: proof_only(word) }
  _ = @recent.put(key_of(word), span, weight: ids.size)
}

// Frees the ids of the entries that have been dropped.
fn WordCache.compact(edit self) {
  claim @budget == old @budget
  claim every vocabulary: Vocabulary {
    if (old self).agrees_with(vocabulary) { @agrees_with(vocabulary) }
  }

  var kept = List<Id>()
  kept.reserve_exact(2 * @recent.max_weight)
  for index in 0..@recent.size() {
    invariant every at, entry in @recent.entries {
      was = (old @recent.entries)[at]
      entry.key == was.key
        and entry.value.word == was.value.word
        and if at < index {
          entry.value.start <= entry.value.end <= kept.size
            and kept[entry.value.start..entry.value.end] == @store[was.value.start..was.value.end]
        } else {
          entry.value.start == was.value.start and entry.value.end == was.value.end
        }
    }

    spec before = @recent
    edit span = @recent.value(index)
    start = kept.size
    kept.extend(@store[span.start..span.end])
    (span.start, span.end) = (start, kept.size)
    proof lru.value_of_after_update(@recent, before, index, 0)
  }

  @store = kept
}
