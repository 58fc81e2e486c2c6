import system { FakeDisk }
import ./words

with Fs, Disk, FileInfo, FileControl = FakeDisk.new()

test "a file has the same words in blocks as it has whole" {
  // The first block ends at each place in the phrase in turn, and one word is several blocks long.
  text = "\n".repeat(each(0..8)) + "ab  1. c".repeat(20_000) + "x".repeat(3 * block_size) + " end "
  io.save("text", text)

  var found = List<List<u8>>(), blocks = 0
  each_block(io.reader("text"), words.whole_size, block => {
    for word in words.split(block) { found.push(word) }
    blocks += 1
  })

  expect blocks > 2
  expect found == words.split(text).map(word => copy word)
}
