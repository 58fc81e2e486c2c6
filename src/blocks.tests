import system { FakeDisk }
import ./words

with Fs, Disk, FileInfo, FileControl = FakeDisk.new()

test "a file has the same words in blocks as it has whole" {
  // The first block ends at each place in the phrase in turn, and one word is several blocks long.
  text = "\n".repeat(each(0..8)) + "ab  1. c".repeat(20_000) + "x".repeat(3 * block_size) + " end "
  io.save("text", text)

  no_specials = Specials.new()
  var blocks = Blocks.new(io.reader("text")), found = List<List<u8>>(), count = 0
  while not blocks.is_done {
    block = blocks.next(:piece(no_specials))
    for word in words.split(block) { found.push(word) }
    count += 1
  }

  expect count > 2
  expect found == words.split(text).map(word => copy word)
}
