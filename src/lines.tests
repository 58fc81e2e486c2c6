import system { FakeDisk }

with Fs, Disk, FileInfo, FileControl = FakeDisk.new()

fn lines_of(file: [u8]) -> Lines {
  Fs.files["file"] = file
  Lines.new(io.reader("file"))
}

test "a file has the same lines in pieces as it has whole" {
  // The first read ends at each place in the phrase in turn.
  text = "x".repeat(each(0..9)) + "a\r\n\n\r\r\nb\n".repeat(1000) + each("", "c", "\r")
  var lines = lines_of(each("", "\u{feff}") + text)
  for line in text.lines() { expect lines.next() and lines.matches(line) }
  expect not lines.next()
}

test "a line is only read for as long as it matches" {
  var lines = lines_of("a".repeat(100_000) + "b".repeat(900_000))
  expect lines.next() and not lines.matches("a".repeat(1_000_000))
  expect lines.line.size < 200_000
  expect lines.matches("a".repeat(100_000) + "b".repeat(900_000))
}
