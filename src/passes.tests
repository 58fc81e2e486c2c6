import system { FakeDisk }
import ./samples { vocabulary_of }
import ./word_cache { Budget }

with Fs, Disk, FileInfo, FileControl = FakeDisk.new()

// The claims are about what a pass says that it wrote. This looks at what it really wrote.
test "a file of several blocks gets the ids that it has whole, and comes back from them" {
  format = each(Format.all)
  vocabulary = vocabulary_of([('a', 'b'), (' ', 256), (257, 256)])
  text = "ab abab  1.\n".repeat(12_000)
  io.save("text", text)

  var encoder = Encoder.new(vocabulary, Budget { entries: 9, bytes: 9000 }), ids = List<u8>()
  _ = encode(edit encoder, io.reader("text"), format, bytes => ids.extend(bytes))
  expect encoder.totals.bytes == text.size and encoder.totals.words == 6 * 12_000
  expect ids == format.write(encoder.encode(text))

  io.save("ids", ids)
  var decoded = List<u8>()
  _ = decode(vocabulary, io.reader("ids"), format, bytes => decoded.extend(bytes))
  expect decoded == text.bytes
}
