// Each command's pass over a whole input.
//
// The claims are about a file that doesn't change while it's read, which is what `io.holds` says.
// A pass that writes returns, for proofs, all that it has given to `add`.
import io
import ./blocks { Blocks, is_unread }
import ./encoder { Encoder, encoded }
import ./id_format { Format }
import ./special_rule { pieces_of, words_between }
import ./specials { Specials }
import ./vocabulary { Id, Vocabulary, spelled }
import ./word_counts { Corpus }

type Output = ProofOnly<List<u8>>

fn emit(bytes: [u8], edit output: Output, add: fn([u8]) fails io.Error) {
  claim if succeeds { output == old output + bytes }

  add(bytes)
  output = proof_only(output + bytes)
}

// Returns the next block of a text.
fn next_pieces(edit blocks: Blocks, sought: Specials) -> List<u8> {
  spec name = (old blocks.input.name)
  spec start = (old blocks.input.position())
  proved require blocks.reads(blocks.input.name)
  claim blocks.reads(name)
  claim every contents: List<u8> {
    end = blocks.input.position()
    if succeeds and io.holds(name, contents) and start <= contents.size {
      end <= contents.size
        and (not blocks.is_done or end == contents.size)
        and pieces_of(sought.texts, contents[start..])
          == pieces_of(sought.texts, result) + pieces_of(sought.texts, contents[end..])
    }
  }

  text = blocks.next(:piece(sought))
  spec end = blocks.input.position()
  prove every contents: List<u8> {
    if io.holds(name, contents) and start <= contents.size {
      pieces_of(sought.texts, contents[start..])
        == pieces_of(sought.texts, text) + pieces_of(sought.texts, contents[end..])
    }
  } by {
    special_rule.cutting_keeps_pieces(sought.texts, contents[start..], text.size)
  }

  text
}

pub fn count_words(edit corpus: Corpus, take input: io.Reader, sought: Specials) {
  proved require is_unread(input)
  spec name = (old input.name)
  claim never uses files except [files.read]

  // A file has the same words in blocks as it has whole.
  claim every contents: List<u8> {
    if succeeds and io.holds(name, contents) {
      corpus.words == old corpus.words + words_between(sought.texts, contents)
    }
  }

  var blocks = Blocks.new(input)
  while not blocks.is_done {
    invariant every contents: List<u8> {
      at = blocks.input.position()
      if io.holds(name, contents) {
        at <= contents.size
          and (not blocks.is_done or at == contents.size)
          and corpus.words + words_between(sought.texts, contents[at..])
            == old corpus.words + words_between(sought.texts, contents)
      }
    }

    corpus.add(next_pieces(edit blocks, sought), sought)
  }
}

pub fn encode(
  edit encoder: Encoder,
  take input: io.Reader,
  format: Format,
  add: fn([u8]) fails io.Error,
) -> Output {
  require encoder.vocabulary.size() - 1 <= format.max_id
  proved require is_unread(input)
  spec name = (old input.name)
  spec merges = (old encoder.vocabulary.merges)
  spec sought = (old encoder.sought.texts)
  claim never uses files except [files.read, add]
  claim identical(encoder.vocabulary, old encoder.vocabulary) and encoder.sought.texts == sought

  // A file gets the ids of its words and special texts, wherever its blocks end.
  claim every contents: List<u8> {
    if succeeds and io.holds(name, contents) {
      result == format.written(encoded(merges, sought, contents))
    }
  }

  var blocks = Blocks.new(input), output: Output = proof_only([])
  while not blocks.is_done {
    invariant every contents: List<u8> {
      at = blocks.input.position()
      if io.holds(name, contents) {
        at <= contents.size
          and (not blocks.is_done or at == contents.size)
          and output + format.written(encoded(merges, sought, contents[at..]))
            == format.written(encoded(merges, sought, contents))
      }
    }

    text = next_pieces(edit blocks, encoder.sought)
    emit(format.write(encoder.encode(text)), edit output, add)
  }

  output
}

// Writes the special id that goes after a file.
pub fn end_file(
  edit encoder: Encoder,
  id: Id,
  format: Format,
  add: fn([u8]) fails io.Error,
) -> Output {
  require id <= format.max_id
  claim never uses files except [add]
  claim identical(encoder.vocabulary, old encoder.vocabulary)
    and identical(encoder.sought, old encoder.sought)
  claim if succeeds { result == format.written([id]) }

  var output: Output = proof_only([])
  emit(format.write([id]), edit output, add)
  encoder.count_added()
  output
}

// A few ids at a time, since a whole block of long tokens could spell gigabytes.
fn emit_decoded(
  vocabulary: Vocabulary,
  ids: [Id],
  edit output: Output,
  add: fn([u8]) fails io.Error,
) {
  claim if succeeds { output == old output + spelled(vocabulary.spellings, ids) }
  claim if every id in ids { id < vocabulary.size() } { succeeds or fails io.Error }

  for batch in ids.chunks(32) {
    invariant output + spelled(vocabulary.spellings, _rest.remaining().flat_map(each => each))
      == old output + spelled(vocabulary.spellings, ids)

    emit(vocabulary.decode(batch), edit output, add)
  }
}

// Whether a file holds these ids, and the vocabulary and the format have room for them all.
spec fn is_file_of(contents: [u8], ids: [Id], vocabulary: Vocabulary, format: Format) -> Bool {
  contents == format.written(ids)
    and format.fits(ids)
    and every id in ids { id < vocabulary.size() }
}

// The bytes that decoding gives for these ids.
spec fn decoded(vocabulary: Vocabulary, ids: [Id], skips_specials: Bool) -> [u8] {
  spelled(vocabulary.spellings, if skips_specials { vocabulary.ordinary(ids) } else { ids })
}

pub fn decode(
  vocabulary: Vocabulary,
  take input: io.Reader,
  format: Format,
  skips_specials: Bool,
  add: fn([u8]) fails io.Error,
) -> Output {
  proved require is_unread(input)
  spec name = (old input.name)
  claim never uses files except [files.read, add]

  // A file of this vocabulary's ids is never refused, and gives the bytes that they spell.
  claim every contents: List<u8> {
    every ids: List<Id> {
      if io.holds(name, contents) and is_file_of(contents, ids, vocabulary, format) {
        fails io.Error or (succeeds and result == decoded(vocabulary, ids, skips_specials))
      }
    }
  }

  var blocks = Blocks.new(input), output: Output = proof_only([])
  spec var count = 0
  while not blocks.is_done {
    invariant blocks.reads(name) and count >= 0
    invariant every contents: List<u8> {
      every ids: List<Id> {
        at = blocks.input.position()
        if io.holds(name, contents) and is_file_of(contents, ids, vocabulary, format) {
          at <= contents.size
            and count <= ids.size
            and (not blocks.is_done or count == ids.size)
            and contents[at..] == format.written(ids[count..])
            and output == decoded(vocabulary, ids[..count], skips_specials)
        }
      }
    }

    spec start = blocks.input.position()
    bytes = blocks.next(:id(format))
    spec end = blocks.input.position()
    prove every contents: List<u8> {
      every ids: List<Id> {
        if io.holds(name, contents) and is_file_of(contents, ids, vocabulary, format) {
          upto = count + format.ids_before(ids[count..], bytes.size)
          format.fits(ids[count..upto])
            and bytes == format.written(ids[count..upto])
            and contents[end..] == format.written(ids[upto..])
            and (not blocks.is_done or upto == ids.size)
        }
      }
    } by {
      id_format.cutting_keeps_ids(format, ids[count..], bytes.size)
    }

    var block_ids = format.read(bytes)
    spec count += block_ids.size
    if skips_specials { vocabulary.drop_specials(edit block_ids) }
    emit_decoded(vocabulary, block_ids, edit output, add)
  }

  output
}

// The link between the claims above: what `encode` writes for any files, with the ids `ending`
// after each, is a file that `decode` accepts. It gives back each file's bytes in turn, with just
// the text of `ending` after each.
pub proof fn round_trip(
  vocabulary: Vocabulary,
  sought: [List<u8>],
  format: Format,
  originals: [List<u8>],
  ending: [Id],
) {
  require vocabulary.size() - 1 <= format.max_id, sought.is_prefix_of(vocabulary.specials.texts)
  require every id in ending { id < vocabulary.size() }

  spec ids = originals.flat_map(file => encoded(vocabulary.merges, sought, file) + ending)
  spec output = originals.flat_map(
    file => format.written(encoded(vocabulary.merges, sought, file)) + format.written(ending)
  )
  claim is_file_of(output, ids, vocabulary, format)
  claim decoded(vocabulary, ids, skips_specials: false)
    == originals.flat_map(file => file + spelled(vocabulary.spellings, ending))

  decreases originals.size

  if originals.size > 0 {
    prove originals == [originals[0]] + originals[1..]
    encoder.nothing_is_lost(vocabulary, sought, originals[0])
    round_trip(vocabulary, sought, format, originals[1..], ending)
    first = encoded(vocabulary.merges, sought, originals[0])
    later = originals[1..].flat_map(file => encoded(vocabulary.merges, sought, file) + ending)
    prove ids == first + ending + later
  }
}
