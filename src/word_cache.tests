import ./samples { vocabulary_of }

fn unmerged(word: [u8]) -> List<Id> { word.map(byte => Id(byte)) }

fn WordCache.ids_of(edit self, word: [u8]) -> List<Id>? {
  var ids = List<Id>()
  if @recall(vocabulary_of([]), word, edit ids) { ids } else { none }
}

test "words that differ only in leading zero bytes are kept apart" {
  var cache = WordCache.new(Budget { entries: 99, bytes: 90_000 })
  zeros = List.filled_by(12, size => List.filled(size + 1, u8(0)))
  for word in zeros { cache.put(word, unmerged(word)) }
  for word in zeros { expect cache.ids_of(word) == unmerged(word) }
}

test "a long word doesn't get the ids of another that has its hash" {
  var cache = WordCache.new(Budget { entries: 9, bytes: 9000 })
  cache.put("aardvarks", unmerged("aardvarks"))
  other = each("aardvark", "aardvarky", "aardvarkss")
  span = cache.recent.get(key_of("aardvarks")) else panic("it was just put")
  _ = cache.recent.put(key_of(other), span, weight: 9)

  expect cache.ids_of(other) is none
  expect cache.ids_of("aardvarks") == unmerged("aardvarks")
}

test "keeps the same words as a simple list, within the budget" (
  sizes: List<u8>,
  entries: u8,
  bytes: u8,
) {
  budget = Budget { entries: 1 + Int(entries) % 8, bytes: 16 * (255 - Int(bytes)) }
  var cache = WordCache.new(budget), oldest_first = List<List<u8>>()
  for size in sizes + sizes.reversed() + sizes {
    word = List.filled(1 + Int(size) % 12, u8('a'))
    if oldest_first.has(word) {
      expect cache.ids_of(word) == unmerged(word)
    } else {
      expect cache.ids_of(word) is none
      cache.put(word, unmerged(word))
    }

    if 64 * word.size <= budget.bytes {
      oldest_first = oldest_first.filter(other => other != word) + [word]
    }

    while oldest_first.size > min(budget.entries, budget.bytes / 256)
        or 64 * oldest_first.sum(kept => kept.size) > budget.bytes {
      _ = oldest_first.remove(0)
    }

    expect cache.recent.size() == oldest_first.size

    // The ids of dropped words don't pile up.
    expect 32 * cache.store.size <= budget.bytes
  }
}
