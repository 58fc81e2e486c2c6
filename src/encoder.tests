import ./samples { Letter, picked_specials, picked_vocabulary, text_of, vocabulary_of }
import ./word_cache { MaxEntries }

fn hits(text: Str, entries: MaxEntries, bytes: Size) -> Int {
  var encoder = Encoder.new(vocabulary_of([]), Budget { entries, bytes })
  _ = encoder.encode(text)
  encoder.totals.hits
}

test "the totals add up over several texts" {
  var encoder = Encoder.new(vocabulary_of([('a', 'b')]), Budget { entries: 9, bytes: 9000 })
  expect encoder.encode("ab ab") == [256, ' ', 256]
  expect encoder.encode(" ab b") == [' ', 256, ' ', 'b']
  expect encoder.totals == Totals { bytes: 10, tokens: 7, words: 4, hits: 1 }
}

test "the word that was used longest ago is dropped first" {
  expect hits(" a b a c a", entries: 2, bytes: 9000) == 2
  expect hits(" a b a c b", entries: 2, bytes: 9000) == 1
  expect hits(" a b a c b", entries: 3, bytes: 9000) == 2
}

test "the memory budget limits the cache too" {
  // Half of it is for entries, at 128 bytes each.
  expect hits(" a b a b", entries: 9, bytes: 512) == 2
  expect hits(" a b a b", entries: 9, bytes: 511) == 0

  // The other half is for ids, at 32 bytes each.
  expect hits(" aaaaaaa bbbbbbb aaaaaaa", entries: 9, bytes: 1024) == 1
  expect hits(" aaaaaaa bbbbbbb aaaaaaa", entries: 9, bytes: 1023) == 0

  expect hits(" a a", entries: 9, bytes: 256) == 1
  expect hits(" a a", entries: 9, bytes: each(0, 255)) == 0
}

test "a word that's too large for the cache doesn't empty it" {
  expect hits(" a {"x".repeat(200)} a", entries: 9, bytes: 500) == 1
}

test "any budget gives the ids of fresh tokenizing" (
  picks: List<(u8, u8)>,
  samples: List<List<Letter>>,
  entries: u8,
  bytes: u8,
) {
  vocabulary = picked_vocabulary(picks)
  budget = Budget { entries: 1 + Int(entries) % 8, bytes: 8 * (255 - Int(bytes)) }
  var encoder = Encoder.new(vocabulary, budget)
  for letters in samples + samples {
    text = text_of(letters)
    ids = encoder.encode(text)
    expect ids == words.split(text).flat_map(word => merging.tokenize(vocabulary, word))
    expect vocabulary.decode(ids) == text
  }
}

// Tries every special text at each byte in turn.
fn slow_ids(vocabulary: Vocabulary, sought: [List<u8>], text: [u8]) -> List<Id> {
  var ids = List<Id>(), start = 0, at = 0
  while at <= text.size {
    longest = sought
      .filter(special => text[at..].starts_with(special))
      .max_by(special => special.size)
      .map(special => copy special)
    if longest is none and at < text.size {
      at += 1
      continue
    }

    for word in words.split(text[start..at]) { ids.extend(merging.tokenize(vocabulary, word)) }
    special = longest else break
    ids.push(
      Id(256 + vocabulary.merges.size + (sought.find(special) else panic("it's one of them")))
    )
    at += special.size
    start = at
  }

  ids
}

test "special ids are where the slow model puts them, and with --plain there are none" (
  picks: List<(u8, u8)>,
  special_picks: List<List<Letter>>,
  letters: List<Letter>,
  is_plain: Bool,
) {
  var vocabulary = picked_vocabulary(picks)
  for special in picked_specials(special_picks).texts { vocabulary.add_special(special) }

  text = text_of(letters)
  var encoder = Encoder.new(vocabulary, Budget { entries: 9, bytes: 9000 }, is_plain)
  ids = encoder.encode(text)
  expect ids == slow_ids(vocabulary, if is_plain { [] } else { vocabulary.specials.texts }, text)
  expect encoder.totals.found == ids.count(id => id >= 256 + vocabulary.merges.size)
  expect vocabulary.decode(ids) == text
}
