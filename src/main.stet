// The bpe command: its options, its three commands and its messages.
import cli
import io
import settings
import system
import ./encoder { Encoder }
import ./id_format { Format }
import ./merges_file
import ./passes
import ./safe_files { Clash, Input, choose_output, inputs_of }
import ./specials { SpecialError, Specials }
import ./training { Ending, MaxTokenBytes }
import ./vocabulary { Id, TokenCount, UnknownId, Vocabulary, byte_tokens }
import ./word_cache { Budget, MaxEntries }
import ./word_counts { Corpus }

// A file is only ever written by a save that's all or nothing.
claim never uses files except [files.read, io.save_or_print]

// Every input that's opened was given to `choose_output`, which finds it and compares it with the
// output.
claim before Input.open(input) {
  any choose_output(_, inputs) returned _ { inputs.has(input) }
}

// Learns byte-pair merges from a corpus, and tokenizes text with them.
type Command =
  | train(Train)    // learn merges from the files, or from standard input
  | encode(Encode)  // turn the files, or standard input, into token ids
  | decode(Decode)  // turn token ids back into the original bytes

data Train {
  files: List<cli.File>,
  vocab_size: TokenCount,                // how many tokens in all, including the 256 bytes
  max_token_bytes: MaxTokenBytes = 256,  // the most bytes that a learned token may have
  specials: List<cli.AnyText>,           // a text that's always one token
  out: cli.File?,                        // where to save the merges, in place of standard output
}

data Encode {
  files: List<cli.File>,
  merges: cli.File,                     // the file that train saved
  format: Format = :text,               // an id on each line, or little-endian integers
  out: cli.File?,                       // where to save the ids, in place of standard output
  end_with: cli.AnyText?,               // the special token to add after each file
  plain: Bool,                          // look for no special text, if the input isn't trusted
  cache_entries: MaxEntries = 250_000,  // the most words to cache
  // the cache's budget, or 0 for no cache
  cache_memory: MemorySize = MemorySize { bytes: 64 << 20 },
}

data Decode {
  file: cli.File?,
  merges: cli.File,        // the file that the ids were encoded with
  format: Format = :text,  // the format that they were encoded in
  skip_special: Bool,      // leave out the text of special tokens
  out: cli.File?,          // where to save the bytes, in place of standard output
}

Command is cli.Cli

Train is cli.Cli {
  files as "FILE",
  vocab_size as "--vocab-size N",
  max_token_bytes as "--max-token-bytes N",
  specials as "--special TEXT",
  out as "-o --out"
}

Encode is cli.Cli {
  files as "FILE",
  merges as "-m --merges",
  format as "-f --format",
  out as "-o --out",
  end_with as "--end-with TEXT",
  cache_memory as "--cache-memory SIZE"
}

Decode is cli.Cli {
  file as "FILE", merges as "-m --merges", format as "-f --format", out as "-o --out"
}

type MemorySize { bytes: Size }

MemorySize is Shown {
  fn text(self) -> Text { "{@bytes}" }
}

MemorySize is FromText {
  misfit = "must be a size such as 64M"

  fn read(text: Str) -> MemorySize? {
    MemorySize { bytes: try Size.of(try settings.SizeBase.binary.parse_size(text)) }
  }
}

// A command line that parses, but asks for something that can't be done.
type Misuse { reason: LogLine }

fn typed_bytes(argument: cli.AnyText) -> List<u8> { system.raw_name_bytes(argument.text()) }

fn read_corpus(inputs: [Input], sought: Specials) -> Corpus {
  var corpus = Corpus.new()
  for input in inputs { passes.count_words(edit corpus, input.open(), sought) }

  corpus
}

fn train(options: Train) {
  inputs = inputs_of(options.files)
  output = choose_output(options.out, inputs)

  var sought = Specials.new()
  for text in options.specials { sought.add(typed_bytes(text)) }
  special_count = sought.texts.size
  size_before_specials = TokenCount.of(options.vocab_size - special_count) else fail Misuse {
    reason: "--vocab-size must be at least {byte_tokens + special_count} to fit each --special",
  }

  // The work is done inside the save, so that a bad --out is found before it and not after.
  var size = 0, ending = Ending.full
  io.save_or_print(output.path, add => {
    corpus = read_corpus(inputs, sought)
    (learned, why) = training.learn(corpus, size_before_specials, options.max_token_bytes)
    var vocabulary = learned
    for text in sought.texts { vocabulary.add_special(text) }
    size = vocabulary.size()
    ending = why
    add(merges_file.write(vocabulary))
  })

  var sources = (size - byte_tokens - special_count).with_noun("merge", "merges")
  if special_count > 0 {
    sources.add(" and {special_count.with_noun("special token", "special tokens")}")
  }

  io.print_error("vocabulary: {size.with_commas()} tokens, from {sources}")
  match ending {
    :full => {}
    :no_pairs => io.print_error("stopped early: the corpus has no more pairs to merge")
    :only_long_pairs => io.print_error(
      "stopped early: every pair that's left would make a token of more than "
        + "{options.max_token_bytes} bytes"
    )
  }
}

fn read_vocabulary(merges: Input, format: Format) -> Vocabulary {
  claim if succeeds { result.size() - 1 <= format.max_id }

  vocabulary = merges_file.read(merges.open())
  if vocabulary.size() - 1 > format.max_id {
    fail Misuse { reason: "{vocabulary.size()} tokens are too many for --format {format.name}" }
  }

  vocabulary
}

fn ending_id(vocabulary: Vocabulary, end_with: cli.AnyText?) -> Id? {
  text = typed_bytes(try end_with)
  vocabulary.special_id(text)
    else fail Misuse { reason: "--end-with isn't a special token of the merges" }
}

fn encode(options: Encode) {
  merges = Input.file(options.merges)
  inputs = inputs_of(options.files)
  output = choose_output(options.out, [merges] + inputs)
  vocabulary = read_vocabulary(merges, options.format)
  ending = ending_id(vocabulary, options.end_with)
  budget = Budget { entries: options.cache_entries, bytes: options.cache_memory.bytes }

  var encoder = Encoder.new(vocabulary, budget, is_plain: options.plain)
  io.save_or_print(output.path, add => {
    for input in inputs {
      if input.open_unless_printed_to(output) is some(reader) {
        _ = passes.encode(edit encoder, reader, options.format, add)
      }

      if ending is some(id) { _ = passes.end_file(edit encoder, id, options.format, add) }
    }
  })

  io.print_error(encoder.report())
}

fn decode(options: Decode) {
  merges = Input.file(options.merges)
  ids = if options.file is some(file) { Input.file(file) } else { Input.stdin }
  output = choose_output(options.out, [merges, ids])
  vocabulary = read_vocabulary(merges, options.format)
  io.save_or_print(output.path, add => {
    _ = passes.decode(vocabulary, ids.open(), options.format, options.skip_special, add)
  })
}

fn run(command: Command) {
  match command {
    :train(options) => train(options)
    :encode(options) => encode(options)
    :decode(options) => decode(options)
  }
}

fn main() -> u8 {
  command = cli.read<Command>("bpe") catch e { return cli.report(e) }
  run(command) catch e {
    return match e {
      io.Error(cause) => io.report(1, "bpe: {cause}")
      merges_file.InvalidLine(line) =>
        io.report(1, "bpe: line {line.number} of the merges: {line.reason}")
      id_format.Damage(damage) => io.report(1, "bpe: {damage.message}")
      UnknownId(unknown) => io.report(1, "bpe: the vocabulary has no token {unknown.id}")
      Misuse(misuse) => cli.report(cli.invalid("bpe", misuse.reason))
      SpecialError(error) => cli.report(cli.invalid("bpe", "--special: {error.message}"))
      Clash(clash) => if clash.message is some(message) {
        cli.report(cli.invalid("bpe", message))
      } else {
        2
      }
    }
  }

  0
}
