test "a new vocabulary decodes each byte as itself" (bytes: List<u8>) {
  expect Vocabulary.new().decode(bytes.map(byte => Id(byte))) == bytes
}

test "merges get the next ids, and decode as their parts" {
  var vocabulary = Vocabulary.new()
  expect vocabulary.add_merge(Pair { left: 'a', right: 'b' }) == 256
  expect vocabulary.add_merge(Pair { left: 'c', right: 256 }) == 257
  expect vocabulary.merged_id(Pair { left: 'c', right: 256 }) == 257
  expect vocabulary.merged_id(Pair { left: 256, right: 'c' }) is none
  expect vocabulary.decode([257, 32, 256]) == "cab ab".bytes
  expect vocabulary.decode([257, 258]) fails UnknownId { id: 258 }
}

test "a merge is refused if it's a repeat or a part isn't an earlier token" {
  var vocabulary = Vocabulary.new()
  _ = vocabulary.add_merge(Pair { left: 'a', right: 'b' })
  expect vocabulary.add_merge(Pair { left: 'a', right: 'b' }) fails :repeated_pair
  expect vocabulary.add_merge(Pair { left: 257, right: 'b' }) fails :unknown_part
  expect vocabulary.add_merge(Pair { left: 'a', right: 257 }) fails :unknown_part
  expect vocabulary.size() == 257
}

test "special tokens get the ids after the merges, and decode as their texts" {
  var vocabulary = Vocabulary.new()
  _ = vocabulary.add_merge(Pair { left: 'a', right: 'b' })
  vocabulary.add_special("<s>")
  vocabulary.add_special("ab")
  expect vocabulary.first_special() == 257 and vocabulary.size() == 259
  expect vocabulary.decode([257, 256, 258]) == "<s>abab".bytes
  expect vocabulary.add_merge(Pair { left: 'b', right: 'a' }) fails :after_special
}
