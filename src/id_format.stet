// The ways to write a sequence of ids: as decimal numbers, one on each line, or as little-endian
// integers with nothing around them, which a training script can map straight into an array.
import ./vocabulary { Id }

pub table Format | max_id: Id {
  text           | 0xffff_ffff
  u16            | 0xffff
  u32            | 0xffff_ffff
}

pub table Damage | message: LogLine {
  not_an_id      | "expected ids as decimal numbers; is --format right?"
  cut_short      | "the input ends partway through an id; is --format right?"
}

pub fn Format.write(self, ids: [Id]) -> List<u8> {
  var bytes = List<u8>()
  for id in ids {
    match self {
      :text => {
        bytes.extend_number(id, 10)
        bytes.push('\n')
      }
      :u16 => bytes.put_le16(u16(id))
      :u32 => bytes.put_le32(id)
    }
  }

  bytes
}

// Returns how much of `bytes` is whole ids, whatever may follow it.
pub fn Format.whole_size(self, bytes: [u8]) -> Size {
  match self {
    :text => if bytes.find_last_where(byte => byte.is_space()) is some(at) { at + 1 } else { 0 }
    :u16 => bytes.size - bytes.size % 2
    :u32 => bytes.size - bytes.size % 4
  }
}

fn parse_id(digits: [u8]) -> Id? { Id.of(try digits.parse_digits(10)) }

// In text, any whitespace can separate the ids.
pub fn Format.read(self, bytes: [u8]) -> List<Id> {
  if self is not :text and @whole_size(bytes) < bytes.size { fail Damage.cut_short }

  match self {
    :text => bytes.words().map(digits => parse_id(digits) else fail Damage.not_an_id)
    :u16 => List.filled_by(bytes.size / 2, index => Id(bytes.load_le16(2 * index)))
    :u32 => List.filled_by(bytes.size / 4, index => bytes.load_le32(4 * index))
  }
}
