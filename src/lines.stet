// Reads an input's lines in pieces, so that one that's wrong needn't be read to its end.
import io
import system
import ./blocks { is_unread }

// An editor may have added a byte-order mark, or CR LF line endings.
pub spec fn lines_in(file: [u8]) -> [[u8]] { (file.strip_prefix("\u{feff}") else file).line_list() }

// `line` is the current line without its ending, or just its start until `is_whole` is true.
pub type Lines {
  pub readonly input: io.Reader,
  pub readonly line: List<u8> = [],
  pub readonly is_whole: Bool = true,
}
  claim @input.end == system.no_limit
  claim every byte in @line { byte != '\n' }

// The current line and all those after it, in a file with these contents. There are none if the
// file doesn't have that line.
pub spec fn Lines.remaining(self, contents: [u8]) -> [[u8]] {
  // What's been read of the line is its start, but may have the CR of its ending too.
  claim result.size == 0 or @line.is_prefix_of(result[0] + "\r")

  if not (0 <= @input.position() <= contents.size) { return [] }
  unread = contents[@input.position()..]
  if @is_whole { [@line] + unread.line_list() } else { (@line + unread).line_list() }
}

// The whole of the current line, or none unless the file holds these contents and has that line.
pub spec fn Lines.current(self, contents: [u8]) -> [u8]? {
  if io.holds(@input.name, contents) { @remaining(contents).first() } else { none }
}

// Whether this is still at the line that `earlier` was at, whatever the file holds.
pub spec fn Lines.stays(self, earlier: Lines) -> Bool {
  every contents: List<u8> {
    earlier.current(contents) is none or @remaining(contents) == earlier.remaining(contents)
  }
}

// It starts at an empty line, before the file's first.
pub fn Lines.new(take input: io.Reader) -> Lines {
  proved require is_unread(input)
  spec name = (old input.name)
  claim if succeeds { result.input.name == name and result.is_whole }
  claim every contents: List<u8> {
    if succeeds and io.holds(name, contents) {
      result.remaining(contents) == [[]] + lines_in(contents)
    }
  }

  _ = input.fill(3)
  if input.buffered().starts_with("\u{feff}") { input.skip(3) }
  Lines { input }
}

// Adds what one read gives to the line, which is at most a block.
fn Lines.read_piece(edit self) {
  proved require not @is_whole
  claim @input.name == old @input.name
  claim if succeeds { @is_whole or (old @line).is_prefix_of(@line) }
  claim if succeeds { @stays(old self) }

  if @input.fill(1) == 0 {
    @is_whole = true
    return
  }

  size = @input.buffered().find_or_end('\n')
  @line.extend(@input.buffered()[..size])
  @is_whole = size < @input.buffered().size
  @input.skip(if @is_whole { size + 1 } else { size })
  if @is_whole and @line.ends_with("\r") { @line.truncate(@line.size - 1) }
}

// Reads on until the line is whole, or has at least `size` bytes.
pub fn Lines.read_up_to(edit self, size: Int) {
  claim @input.name == old @input.name
  claim if succeeds { @is_whole or @line.size >= size }
  claim if succeeds { @stays(old self) }

  while not @is_whole and @line.size < size { @read_piece() }
}

// Moves to the next line, if there is one, but reads none of it.
pub fn Lines.next(edit self) -> Bool {
  proved require @is_whole
  claim @input.name == old @input.name
  claim every contents: List<u8> {
    if succeeds and (old self).current(contents) is not none {
      later = (old self).remaining(contents)[1..]
      result == (later.size > 0) and (not result or @remaining(contents) == later)
    }
  }

  if @input.fill(1) == 0 { return false }
  @line.clear()
  @is_whole = false
  true
}

// Whether the line is `expected`. It's read only for as long as the two agree.
pub fn Lines.matches(edit self, expected: [u8]) -> Bool {
  claim @input.name == old @input.name
  claim if succeeds and result { @is_whole }
  claim if succeeds { @stays(old self) }
  claim every contents: List<u8> {
    if succeeds and (old self).current(contents) is some(line) { result == (line == expected) }
  }

  var checked = 0
  while not @is_whole {
    // The last byte could be the CR of a line ending.
    end = max(@line.size - 1, 0)
    if expected.slice(checked, end) != @line[checked..end] { return false }
    checked = end
    @read_piece()
  }

  @line == expected
}
