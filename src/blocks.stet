// Reads an input of any size a block at a time.
import io
import system
import ./id_format { Format }
import ./special_rule
import ./specials { Specials }

const block_size = 1 << 16

// What an input is made of, and so what a block must not cut in two. A piece is a word or one of
// these special texts.
pub type Unit = piece(read Specials) | id(Format)

pub spec fn Unit.can_cut(self, bytes: [u8], at: Int) -> Bool {
  match self {
    :piece(sought) => special_rule.can_cut(sought.texts, bytes, at)
    :id(format) => format.can_cut(bytes, at)
  }
}

fn Unit.whole_size(self, bytes: [u8]) -> Size {
  claim result <= bytes.size
  claim every rest: List<u8> { @can_cut(bytes + rest, result) }

  match self {
    :piece(sought) => sought.whole_size(bytes)
    :id(format) => format.whole_size(bytes)
  }
}

// Whether nothing of an input has been read yet, and all of it will be.
pub spec fn is_unread(input: io.Reader) -> Bool {
  input.position() == 0 and input.end == system.no_limit
}

pub type Blocks { pub readonly input: io.Reader, pub readonly is_done: Bool = false }

pub fn Blocks.new(take input: io.Reader) -> Blocks { Blocks { input } }

// Whether this reads the named file to its end.
pub spec fn Blocks.reads(self, name: Str) -> Bool {
  @input.name == name and @input.end == system.no_limit
}

// Returns the next block, which may be empty. After the last, `is_done` is true.
pub fn Blocks.next(edit self, unit: Unit) -> List<u8> fails io.Error {
  spec start = (old @input.position())
  claim never uses files except [files.read]
  claim @input.name == old @input.name and @input.end == old @input.end

  // No byte is skipped or repeated, no unit is cut in two, and the last block ends with the file.
  claim every contents: List<u8> {
    if succeeds
        and io.holds(@input.name, contents)
        and @input.end == system.no_limit
        and start <= contents.size {
      @input.position() == start + result.size
        and @input.position() <= contents.size
        and result == contents[start..@input.position()]
        and unit.can_cut(contents[start..], result.size)
        and (not @is_done or @input.position() == contents.size)
    }
  }

  // Doubling keeps a very long word from being scanned again for every block of it.
  wanted = max(block_size, 2 * @input.buffered().size)
  @is_done = @input.fill(wanted) < wanted
  size = if @is_done { @input.buffered().size } else { unit.whole_size(@input.buffered()) }
  block = copy @input.buffered()[..size]
  prove every contents: List<u8> {
    if io.holds(@input.name, contents)
        and @input.end == system.no_limit
        and start <= contents.size {
      start + @input.buffered().size <= contents.size
        and contents[start..] == @input.buffered() + contents[start + @input.buffered().size..]
    }
  }

  @input.skip(size)
  block
}
