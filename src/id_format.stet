// The ways to write a sequence of ids: as decimal numbers, one on each line, or as little-endian
// integers with nothing around them, which a training script can map straight into an array.
import ./vocabulary { Id }
import ./words { is_whitespace }

part proofs/id_format

pub table Format | max_id: Id {
  text           | 0xffff_ffff
  u16            | 0xffff
  u32            | 0xffff_ffff
}

// The most digits that an id in text may have, counting leading zeros.
const max_digits = 20

// The six bytes that are whitespace in words separate ids in text. std's `words` can't be used to
// split at them, since it leaves out the vertical tab.
const whitespace = ascii_set_where(byte => is_whitespace(byte))

pub table Damage | message: LogLine {
  not_an_id      | "expected ids as decimal numbers; is --format right?"
  cut_short      | "the input ends partway through an id; is --format right?"
}

spec fn Format.spelling(self, id: Id) -> [u8] {
  match self {
    :text => signed_decimal(id) + ['\n']
    :u16 => [u8.wrap(id), u8.wrap(id >> 8)]
    :u32 => [u8.wrap(id), u8.wrap(id >> 8), u8.wrap(id >> 16), u8.wrap(id >> 24)]
  }
}

// What a file of these ids holds.
pub spec fn Format.written(self, ids: [Id]) -> [u8] { ids.flat_map(id => @spelling(id)) }

pub spec fn Format.fits(self, ids: [Id]) -> Bool {
  every id in ids { id <= @max_id }
}

pub fn Format.write(self, ids: [Id]) -> List<u8> {
  proved require @fits(ids)
  claim result == @written(ids)

  var bytes = List<u8>()
  for id in ids {
    match self {
      :text => {
        bytes.extend_number(id, 10)
        bytes.push('\n')
      }
      :u16 => bytes.put_le16(u16(id))
      :u32 => bytes.put_le32(id)
    }
  }

  bytes
}

// Whether the bytes before `at` end with more digits than an id may have.
spec fn follows_too_many_digits(bytes: [u8], at: Int) -> Bool {
  max_digits < at <= bytes.size
    and every index in at - max_digits - 1..at { bytes[index].is_digit() }
}

// Whether a file can be cut here without cutting an id in two.
//
// A run of digits that's already too long isn't an id, so it may be cut. The part before the cut is
// refused just as the whole run would be, and nothing has to wait for an end that may never come.
pub spec fn Format.can_cut(self, bytes: [u8], at: Int) -> Bool {
  0 <= at <= bytes.size and match self {
    :text => at == 0
      or at == bytes.size
      or not bytes[at - 1].is_digit()
      or follows_too_many_digits(bytes, at)
    :u16 => at % 2 == 0 or at == bytes.size
    :u32 => at % 4 == 0 or at == bytes.size
  }
}

// Each part of a file that's cut between ids is the file of some of them.
pub proof fn cutting_keeps_ids(format: Format, ids: [Id], at: Int) {
  require format.can_cut(format.written(ids), at)

  spec count = format.ids_before(ids, at)
  claim format.written(ids[..count]) == format.written(ids)[..at]
  claim format.written(ids[count..]) == format.written(ids)[at..]

  cut_is_after_an_id(format, ids, at)
}

// How many of the ids start in the first `size` bytes of their file.
pub spec fn Format.ids_before(self, ids: [Id], size: Int) -> Int {
  claim 0 <= result <= ids.size

  if ids.size == 0 or size <= 0 { return 0 }
  1 + @ids_before(ids[1..], size - @spelling(ids[0]).size)
}

// `whole_size` stops holding digits back just when `parse_id` would refuse them.
fn is_too_long(digits: [u8]) -> Bool { digits.size > max_digits }

// Returns how much of `bytes` can be read now, whatever may follow it.
pub fn Format.whole_size(self, bytes: [u8]) -> Size {
  claim result <= bytes.size
  claim every rest: List<u8> { @can_cut(bytes + rest, result) }

  // No more is held back than has to be, and never more than one id.
  claim bytes.size - result <= max_digits
  claim every at in result + 1..bytes.size { not @can_cut(bytes, at) }
  claim if self is :text {
    every byte in bytes[result..] { byte.is_digit() }
  }

  match self {
    :text => {
      digits_at = (bytes.find_last_where(byte => not byte.is_digit()) else -1) + 1
      if is_too_long(bytes[digits_at..]) { bytes.size } else { digits_at }
    }
    :u16 => bytes.size - bytes.size % 2
    :u32 => bytes.size - bytes.size % 4
  }
}

fn parse_id(digits: [u8]) -> Id? {
  if is_too_long(digits) { return none }
  Id.of(try digits.parse_digits(10))
}

// The runs of bytes between whitespace.
spec fn fields_of(bytes: [u8]) -> [[u8]] {
  decreases bytes.size

  start = bytes.find_where(byte => not is_whitespace(byte)) else return []
  rest = bytes[start..]
  size = rest.find_where(byte => is_whitespace(byte)) else rest.size
  [rest[..size]] + fields_of(rest[size..])
}

// Whether these are the ids in decimal, one in each field.
spec fn are_numbers_of(fields: [[u8]], ids: [Id]) -> Bool {
  fields.size == ids.size and every index, id in ids {
    fields[index].size <= max_digits and fields[index].parse_digits(10) == Int(id)
  }
}

fn read_text(bytes: [u8]) -> List<Id> {
  spec fields = fields_of(bytes)
  claim succeeds == every field in fields {
    field.size <= max_digits and field.parse_digits(10) is some(n) and n <= 0xffff_ffff
  }

  claim if succeeds { are_numbers_of(fields, result) }

  var ids = List<Id>(), rest = bytes
  while rest.find_where(byte => not is_whitespace(byte)) is some(start) {
    invariant ids.size <= fields.size and fields[ids.size..] == fields_of(rest)
    invariant are_numbers_of(fields[..ids.size], ids)

    rest = rest[start..]
    size = rest.find_in_or_end(whitespace)
    ids.push(parse_id(rest[..size]) else fail Damage.not_an_id)
    rest = rest[size..]
  }

  ids
}

pub fn Format.read(self, bytes: [u8]) -> List<Id> {
  // What was written is accepted, and reads back as the same ids.
  claim every ids: List<Id> {
    if @fits(ids) and bytes == @written(ids) { succeeds and result == ids }
  }

  prove every ids: List<Id> {
    if @fits(ids) { @reads_as(@written(ids), ids) }
  } by {
    written_reads_back(self, ids)
  }

  if self is not :text and @whole_size(bytes) < bytes.size { fail Damage.cut_short }

  match self {
    :text => read_text(bytes)
    :u16 => List.filled_by(bytes.size / 2, index => Id(bytes.load_le16(2 * index)))
    :u32 => List.filled_by(bytes.size / 4, index => bytes.load_le32(4 * index))
  }
}
