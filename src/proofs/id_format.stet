// Why ids read back as they were written, whole or in blocks.
part of id_format

spec fn Format.reads_as(self, bytes: [u8], ids: [Id]) -> Bool {
  match self {
    :text => are_numbers_of(fields_of(bytes), ids)
    :u16 => bytes.size == 2 * ids.size
      and every index, id in ids { bytes[2 * index] + 256 * bytes[2 * index + 1] == id }
    :u32 => bytes.size == 4 * ids.size and every index, id in ids {
      bytes[4 * index]
          + 0x100 * bytes[4 * index + 1]
          + 0x1_0000 * bytes[4 * index + 2]
          + 0x100_0000 * bytes[4 * index + 3]
        == id
    }
  }
}

proof fn line_is_a_field(id: Id, rest: [u8]) {
  claim fields_of(Format.text.spelling(id) + rest) == [signed_decimal(id)] + fields_of(rest)

  prove fields_of(['\n'] + rest) == fields_of(rest)
}

proof fn text_reads_back(ids: [Id]) {
  claim are_numbers_of(fields_of(Format.text.written(ids)), ids)
  decreases ids.size

  if ids.size > 0 {
    text_reads_back(ids[1..])
    prove ids == [ids[0]] + ids[1..]
    line_is_a_field(ids[0], Format.text.written(ids[1..]))
  }
}

proof fn written_reads_back(format: Format, ids: [Id]) {
  require format.fits(ids)
  claim format.reads_as(format.written(ids), ids)
  decreases ids.size

  if format is :text {
    text_reads_back(ids)
  } else if ids.size > 0 {
    written_reads_back(format, ids[1..])
    prove ids == [ids[0]] + ids[1..]
  }
}

proof fn cut_is_after_an_id(format: Format, ids: [Id], at: Int) {
  require format.can_cut(format.written(ids), at)
  claim format.written(ids[..format.ids_before(ids, at)]).size == at
  decreases ids.size

  if ids.size > 0 and at > 0 {
    first = format.spelling(ids[0])
    prove ids == [ids[0]] + ids[1..]
    cut_is_after_an_id(format, ids[1..], at - first.size)
  }
}
