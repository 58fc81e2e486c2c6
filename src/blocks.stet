// Reads an input of any size a block at a time.
import io

const block_size = 1 << 16

// Passes all of the input to `handle`, in order. `whole_size` says how much of some bytes can be
// handled without seeing what follows them, and the rest is kept for the next block.
pub fn each_block<E>(
  take input: io.Reader,
  whole_size: fn([u8]) -> Size,
  handle: fn([u8]) fails E | io.Error,
) {
  var wanted = block_size
  while input.fill(wanted) >= wanted {
    size = whole_size(input.buffered())
    handle(input.buffered()[..size])
    input.skip(size)

    // Doubling keeps a very long word from being scanned again for every block of it.
    wanted = max(block_size, 2 * input.buffered().size)
  }

  handle(input.buffered())
}
