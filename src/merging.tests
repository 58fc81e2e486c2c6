import ./samples { Letter, picked_vocabulary, text_of, vocabulary_of }
import ./vocabulary { Pair }

test "the lowest rank goes first, wherever it is in the word" {
  expect tokenize(vocabulary_of([('b', 'c'), ('a', 'b')]), "abc") == ['a', 256]
  expect tokenize(vocabulary_of([('a', 'b'), ('b', 'c')]), "abc") == [256, 'c']
}

test "the leftmost pair goes first among equals" {
  vocabulary = vocabulary_of([('a', 'a'), (256, 256)])
  expect tokenize(vocabulary, "aaa") == [256, 'a']
  expect tokenize(vocabulary, "aaaaaaa") == [257, 256, 'a']
}

test "a merged token joins its neighbors on both sides" {
  expect tokenize(vocabulary_of([('b', 'c'), ('a', 256), (257, 'd')]), "abcd") == [258]
}

test "a word with nothing to merge keeps its bytes" {
  vocabulary = vocabulary_of([('a', 'b')])
  expect tokenize(vocabulary, "").is_empty()
  expect tokenize(vocabulary, "a") == ['a']
  expect tokenize(vocabulary, [0, 255, 'b', 'a']) == [0, 255, 'b', 'a']
}

// Applies the first merge in the list that fits anywhere, at its leftmost place.
fn merge_once(merges: [Pair], edit tokens: List<Id>) -> Bool {
  for rank, pair in merges {
    for at in 0..tokens.size - 1 {
      if tokens[at] == pair.left and tokens[at + 1] == pair.right {
        tokens[at] = Id(256 + rank)
        _ = tokens.remove(at + 1)
        return true
      }
    }
  }

  false
}

test "matches the slow model, and decodes to the word" (
  picks: List<(u8, u8)>,
  letters: List<Letter>,
) {
  vocabulary = picked_vocabulary(picks)
  word = text_of(letters)
  var expected = word.map(byte => Id(byte))
  while merge_once(vocabulary.merges, edit expected) {}

  expect tokenize(vocabulary, word) == expected
  expect vocabulary.decode(expected) == word
}
