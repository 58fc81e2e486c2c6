import random
import ./merging
import ./samples { Letter, picked_specials, text_of }
import ./specials { Specials }
import ./words

fn learn_from(texts: [[u8]], size: TokenCount, max_bytes: MaxTokenBytes) -> Vocabulary {
  var corpus = Corpus.new()
  for text in texts { corpus.add(text, Specials.new()) }
  learn(corpus, size, max_bytes).0
}

type Merge = (List<u8>, List<u8>)

fn spelled_merges(vocabulary: Vocabulary) -> List<Merge> {
  vocabulary.merges.map(pair => (vocabulary.spellings[pair.left], vocabulary.spellings[pair.right]))
}

fn learned(text: Str, merge_count: Int, max_bytes: MaxTokenBytes = 256) -> Text {
  spelled_merges(learn_from([text], 256 + merge_count, max_bytes))
    .map(((left, right)) => "{left.utf8_lossy()}+{right.utf8_lossy()}")
    .join(",")
}

test "the most frequent pair goes first, counting each time that a word occurs" {
  expect learned("ab\nzy\nzy", 9) == "z+y,a+b"
  expect learned("low\nlow\nlower\nlowest\nnewest", 4) == "l+o,lo+w,e+s,es+t"
}

test "a tie goes to the pair whose bytes sort first, and not to the lower ids" {
  expect learned("ba\nac\nab", 9) == "a+b,a+c,b+a"
  expect learned("ab\nab\nabz\ncd", 9) == "a+b,ab+z,c+d"
  expect learned("ab\nab\nxc\nxab", 9) == "a+b,x+ab,x+c"
  expect learned("éa", 1) == "\u{fffd}+a"  // 0xa9 sorts before 0xc3.
}

test "a tie compares the left tokens before the right ones" {
  expect learned("ab\nab\nabc\naz", 9) == "a+b,a+z,ab+c"
}

test "overlapping pairs are all counted, and merged from the left" {
  expect learned("zzz\nab", 9) == "z+z,a+b,zz+z"
}

test "training stops at the size, or when no pair is left" {
  expect learned("abcd", 0) == ""
  expect learned("abcd", 2) == "a+b,ab+c"
  expect learned("", 9) == ""
  expect learned("a,b.c", 9) == ""
}

test "a pair that would make too long a token is passed over, however frequent it is" {
  expect learned("abc\nabc\nxy", 9, max_bytes: 3) == "a+b,ab+c,x+y"
  expect learned("abc\nabc\nxy", 9, max_bytes: 2) == "a+b,x+y"
  expect learned("abc\nabc\nxy", 9, max_bytes: 1) == ""
  expect learned("éé", 9, max_bytes: 3) == "\u{fffd}+\u{fffd}"  // It counts bytes.
}

// Counts every pair in every word again for each merge. It knows tokens only by their bytes.
fn slow_merges(texts: [List<u8>], limit: Int, max_bytes: Int) -> List<Merge> {
  var rows =
    texts.flat_map(text => words.split(text).map(word => word.map(byte => copy [byte][..])))
  var merges = List<Merge>()
  while merges.size < limit {
    var pairs = List<Merge>()
    for row in rows {
      for at in 1..row.size { pairs.push((row[at - 1], row[at])) }
    }

    pairs.retain(((left, right)) => (left + right).size <= max_bytes)
    best = pairs.min_by(pair => (-pairs.count(other => other == pair), pair)) else break
    for edit row in rows {
      var at = 1
      while at < row.size {
        if (row[at - 1], row[at]) == best { row[at - 1] += row.remove(at) }
        at += 1
      }
    }

    merges.push(best)
  }

  merges
}

// Limits that short words run into, and one that none does.
const byte_limits: [MaxTokenBytes] = [1, 2, 3, 5, Int.max_value()]

test "matches the slow model, in either order of the texts" (
  samples: List<List<Letter>>,
  limit: u8,
) {
  texts = samples.map(letters => text_of(letters))
  size = 256 + Int(limit)
  for max_bytes in byte_limits {
    expected = slow_merges(texts, limit, max_bytes)
    for ordered in [texts, texts.reversed()] {
      expect spelled_merges(learn_from(ordered.map(text => text[..]), size, max_bytes)) == expected
    }
  }
}

test "the text on each side of a special text is like a file of its own" (
  picks: List<List<Letter>>,
  letters: List<Letter>,
) {
  sought = picked_specials(picks)
  text = text_of(letters)
  var files = List<List<u8>>(), rest = text[..]
  while sought.find(rest) is some(found) {
    files.push(rest[..found.start])
    rest = rest[found.end..]
  }

  files.push(rest)
  var corpus = Corpus.new()
  corpus.add(text, sought)
  expect spelled_merges(learn(corpus, 256 + 20, 256).0) == slow_merges(files, 20, 256)
}

// Letters on both sides of 0x80, the lowest and highest bytes, and each other kind of word.
const alphabet: [u8] = ['a', 'b', 'B', 0x80, 0xff, 0, '.', '0', '9', ' ', '\n']

fn check_against_slow(text: [u8], max_bytes: MaxTokenBytes) {
  vocabulary = learn_from([text], 256 + 60, max_bytes)
  expect spelled_merges(vocabulary) == slow_merges([copy text], 60, max_bytes)

  // No two tokens are spelled alike, and the encoder can make each one.
  expect Set.of(vocabulary.spellings).size == vocabulary.size()
  for id, spelling in vocabulary.spellings {
    expect merging.tokenize(vocabulary, spelling) == [Id(id)]
  }
}

test "matches the slow model on any bytes" (bytes: List<u8>) {
  for max_bytes in byte_limits { check_against_slow(bytes, max_bytes) }
}

test "matches the slow model on repeated words of every kind" (seed: u64) {
  var rng = random.new(seed), pieces = List<List<u8>>(), text = List<u8>()
  for _ in 0..12 {
    first = rng.below(alphabet.size)
    pieces.push(
      List.filled_by(1 + rng.below(5), _ => alphabet[(first + rng.below(3)) % alphabet.size])
    )
  }

  for _ in 0..40 { text.extend(pieces[rng.below(pieces.size)]) }
  for max_bytes in byte_limits { check_against_slow(text, max_bytes) }
}
