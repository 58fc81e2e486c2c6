import system { FakeDisk }
import ./samples { vocabulary_of }
import ./word_cache { Budget }

with Fs, Disk, FileInfo, FileControl = FakeDisk.new()

// The claims are about what a pass says that it wrote. This looks at what it really wrote.
test "a file of several blocks gets the ids that it has whole, and comes back from them" {
  format = each(Format.all)
  vocabulary = vocabulary_of([('a', 'b'), (' ', 256), (257, 256)])
  text = "ab abab  1.\n".repeat(12_000)
  io.save("text", text)

  var encoder = Encoder.new(vocabulary, Budget { entries: 9, bytes: 9000 }), ids = List<u8>()
  _ = encode(edit encoder, io.reader("text"), format, bytes => ids.extend(bytes))
  expect encoder.totals.bytes == text.size and encoder.totals.words == 6 * 12_000
  expect ids == format.write(encoder.encode(text))

  io.save("ids", ids)
  var restored = List<u8>()
  _ = decode(
    vocabulary,
    io.reader("ids"),
    format,
    skips_specials: false,
    bytes => restored.extend(bytes),
  )
  expect restored == text.bytes
}

test "special texts are found wherever a block ends" {
  long = "y" + "x".repeat(each(1, 70_000))
  var vocabulary = vocabulary_of([('a', 'b'), (' ', 256)])
  for special in ["<s>", "<s> a", "bb", long] { vocabulary.add_special(special) }

  // The first block ends at each place in the phrase in turn.
  text = "\n".repeat(each(0..16)) + "ab <s> ab<s> bbb".repeat(20_000) + long + long
  io.save("text", text)

  var encoder = Encoder.new(vocabulary, Budget { entries: 9, bytes: 9000 }), ids = List<u8>()
  _ = encode(edit encoder, io.reader("text"), :u16, bytes => ids.extend(bytes))
  expect encoder.totals.found == 3 * 20_000 + 2
  expect ids == Format.u16.write(encoder.encode(text))
}
