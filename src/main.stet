// The bpe command: its options, its files and its messages.
import cli
import io
import settings
import system
import ./blocks { is_unread }
import ./encoder { Encoder }
import ./id_format { Format }
import ./merges_file
import ./passes
import ./specials { SpecialError, Specials }
import ./training { Ending, MaxTokenBytes }
import ./unfinished
import ./vocabulary { Id, TokenCount, UnknownId, Vocabulary, byte_tokens }
import ./word_cache { Budget, MaxEntries }
import ./word_counts { Corpus }

// A file is only ever written by a save that's all or nothing.
claim never uses files except [files.read, io.save_or_print]

// Every input that's opened was given to `check_files`, which finds it and compares it with the
// output.
claim before open_input(file) {
  any check_files(_, inputs) returned _ { inputs.has(file) }
}

// Learns byte-pair merges from a corpus, and tokenizes text with them.
type Command =
  | train(Train)    // learn merges from the files, or from standard input
  | encode(Encode)  // turn the files, or standard input, into token ids
  | decode(Decode)  // turn token ids back into the original bytes

data Train {
  files: List<cli.File>,
  vocab_size: TokenCount,                // how many tokens in all, including the 256 bytes
  max_token_bytes: MaxTokenBytes = 256,  // the most bytes that a learned token may have
  specials: List<cli.AnyText>,           // a text that's always one token
  out: cli.File?,                        // where to save the merges, in place of standard output
}

data Encode {
  files: List<cli.File>,
  merges: cli.File,                     // the file that train saved
  format: Format = :text,               // an id on each line, or little-endian integers
  out: cli.File?,                       // where to save the ids, in place of standard output
  end_with: cli.AnyText?,               // the special token to add after each file
  plain: Bool,                          // look for no special text, if the input isn't trusted
  cache_entries: MaxEntries = 250_000,  // the most words to cache
  // the cache's budget, or 0 for no cache
  cache_memory: MemorySize = MemorySize { bytes: 64 << 20 },
}

data Decode {
  file: cli.File?,
  merges: cli.File,        // the file that the ids were encoded with
  format: Format = :text,  // the format that they were encoded in
  skip_special: Bool,      // leave out the text of special tokens
  out: cli.File?,          // where to save the bytes, in place of standard output
}

Command is cli.Cli

Train is cli.Cli {
  files as "FILE",
  vocab_size as "--vocab-size N",
  max_token_bytes as "--max-token-bytes N",
  specials as "--special TEXT",
  out as "-o --out"
}

Encode is cli.Cli {
  files as "FILE",
  merges as "-m --merges",
  format as "-f --format",
  out as "-o --out",
  end_with as "--end-with TEXT",
  cache_memory as "--cache-memory SIZE"
}

Decode is cli.Cli {
  file as "FILE", merges as "-m --merges", format as "-f --format", out as "-o --out"
}

type MemorySize { bytes: Size }

MemorySize is Shown {
  fn text(self) -> Text { "{@bytes}" }
}

MemorySize is FromText {
  misfit = "must be a size such as 64M"

  fn read(text: Str) -> MemorySize? {
    MemorySize { bytes: try Size.of(try settings.SizeBase.binary.parse_size(text)) }
  }
}

// A command line that parses, but asks for something that can't be done.
type Misuse { reason: LogLine }

// Standard output is one of the inputs. After `2>&1`, a message would spoil that input too.
type PrintsToInput { is_stderr_too: Bool }

// Describes a file, or what standard input comes from if there's none.
fn stat_input(input: Path?) -> io.Stat? {
  if input is some(path) { return io.stat(path) }
  if Stdin.stat_file() is :ok(redirected) { return redirected }

  // That leaves out a file that's partly read, or is open for writing too.
  io.stat("/dev/stdin")
}

fn is_input(output: io.Stat, input: Path?) -> Bool {
  stat_input(input) is some(source) and source.is_same_file(output)
}

// Whether saving to `out` would replace an input. A terminal or a socket can be both.
fn would_replace(out: Path, input: Path?) -> Bool {
  io.stat(out) is some(output)
    and output.kind is not (:char_device | :socket)
    and is_input(output, input)
}

// Whether standard output is a regular file or a pipe, and is this input.
fn is_printed_to(input: Path?) -> Bool {
  io.stat("/dev/stdout") is some(output)
    and output.kind is :file | :pipe
    and is_input(output, input)
}

// Returns the file to save to, or none for standard output, unless that would spoil an input.
fn choose_output(out: cli.File?, inputs: [cli.File?]) -> Path? {
  if out is some(file) and file.text() is not ("/dev/stdout" | "/dev/fd/1") {
    // Some outputs are written as they're ready, so this can't wait until each input is opened.
    if inputs.any(input => would_replace(file.path(), input?.path())) {
      fail Misuse { reason: "--out is one of the inputs" }
    }

    if inputs.any(input => unfinished.is_save_to(file.path(), input?.path() else "/dev/stdin")) {
      fail Misuse { reason: "one of the inputs is an unfinished save to --out" }
    }

    return file.path()
  }

  // An empty file has nothing to lose, and is what a second `train *.txt > merges.txt` finds.
  if io.stat("/dev/stdout") is some(output)
      and (output.size > 0 or output.kind is :pipe)
      and inputs.any(input => is_printed_to(input?.path())) {
    fail PrintsToInput { is_stderr_too: io.is_same_file("/dev/stdout", "/dev/stderr") }
  }

  none
}

// Returns the output, once it's known that every input is there and is safe from it.
fn check_files(out: cli.File?, inputs: [cli.File?]) -> Path? {
  // This comes first, since the message for a missing input mustn't be written into another.
  output = choose_output(out, inputs)

  // By the time that a missing input is opened, its name or its descriptor could be the output's.
  for input in inputs {
    if input is some(file) and io.stat(file.path()) is none { fail io.error(file.path(), :missing) }
  }

  output
}

// The files, or none for standard input if there aren't any.
fn inputs_of(files: [cli.File]) -> List<cli.File?> {
  if files.is_empty() { [none] } else { files.map(file => some(file)) }
}

// Opens a file, or standard input if there's none.
fn open_input(file: cli.File?) -> io.Reader {
  claim if succeeds { is_unread(result) }

  io.reader_or_stdin(file?.path())
}

fn typed_bytes(argument: cli.AnyText) -> List<u8> { system.raw_name_bytes(argument.text()) }

fn read_corpus(inputs: [cli.File?], sought: Specials) -> Corpus {
  var corpus = Corpus.new()
  for file in inputs { passes.count_words(edit corpus, open_input(file), sought) }

  corpus
}

fn train(options: Train) {
  inputs = inputs_of(options.files)
  out = check_files(options.out, inputs)

  var sought = Specials.new()
  for text in options.specials { sought.add(typed_bytes(text)) }
  special_count = sought.texts.size
  size_before_specials = TokenCount.of(options.vocab_size - special_count) else fail Misuse {
    reason: "--vocab-size must be at least {byte_tokens + special_count} to fit each --special",
  }

  // The work is done inside the save, so that a bad --out is found before it and not after.
  var size = 0, ending = Ending.full
  io.save_or_print(out, add => {
    corpus = read_corpus(inputs, sought)
    (learned, why) = training.learn(corpus, size_before_specials, options.max_token_bytes)
    var vocabulary = learned
    for text in sought.texts { vocabulary.add_special(text) }
    size = vocabulary.size()
    ending = why
    add(merges_file.write(vocabulary))
  })

  var sources = (size - byte_tokens - special_count).with_noun("merge", "merges")
  if special_count > 0 {
    sources.add(" and {special_count.with_noun("special token", "special tokens")}")
  }

  io.print_error("vocabulary: {size.with_commas()} tokens, from {sources}")
  match ending {
    :full => {}
    :no_pairs => io.print_error("stopped early: the corpus has no more pairs to merge")
    :only_long_pairs => io.print_error(
      "stopped early: every pair that's left would make a token of more than "
        + "{options.max_token_bytes} bytes"
    )
  }
}

fn read_vocabulary(merges: cli.File, format: Format) -> Vocabulary {
  claim if succeeds { result.size() - 1 <= format.max_id }

  vocabulary = merges_file.read(open_input(merges))
  if vocabulary.size() - 1 > format.max_id {
    fail Misuse { reason: "{vocabulary.size()} tokens are too many for --format {format.name}" }
  }

  vocabulary
}

fn ending_id(vocabulary: Vocabulary, end_with: cli.AnyText?) -> Id? {
  text = typed_bytes(try end_with)
  vocabulary.special_id(text)
    else fail Misuse { reason: "--end-with isn't a special token of the merges" }
}

fn encode(options: Encode) {
  inputs = inputs_of(options.files)
  out = check_files(options.out, [some(options.merges)] + inputs)
  vocabulary = read_vocabulary(options.merges, options.format)
  ending = ending_id(vocabulary, options.end_with)
  budget = Budget { entries: options.cache_entries, bytes: options.cache_memory.bytes }

  var encoder = Encoder.new(vocabulary, budget, is_plain: options.plain)
  io.save_or_print(out, add => {
    for file in inputs {
      // An input that's printed to began empty, so all that it has now is this run's ids.
      if out is not none or not is_printed_to(file?.path()) {
        _ = passes.encode(edit encoder, open_input(file), options.format, add)
      }

      if ending is some(id) { _ = passes.end_file(edit encoder, id, options.format, add) }
    }
  })

  io.print_error(encoder.report())
}

fn decode(options: Decode) {
  out = check_files(options.out, [options.merges, options.file])
  format = options.format
  vocabulary = read_vocabulary(options.merges, format)
  io.save_or_print(out, add => {
    _ = passes.decode(vocabulary, open_input(options.file), format, options.skip_special, add)
  })
}

fn run(command: Command) {
  match command {
    :train(options) => train(options)
    :encode(options) => encode(options)
    :decode(options) => decode(options)
  }
}

fn main() -> u8 {
  command = cli.read<Command>("bpe") catch e { return cli.report(e) }
  run(command) catch e {
    return match e {
      io.Error(cause) => io.report(1, "bpe: {cause}")
      merges_file.InvalidLine(line) =>
        io.report(1, "bpe: line {line.number} of the merges: {line.reason}")
      id_format.Damage(damage) => io.report(1, "bpe: {damage.message}")
      UnknownId(unknown) => io.report(1, "bpe: the vocabulary has no token {unknown.id}")
      Misuse(misuse) => cli.report(cli.invalid("bpe", misuse.reason))
      SpecialError(error) => cli.report(cli.invalid("bpe", "--special: {error.message}"))
      PrintsToInput { is_stderr_too: true } => 2
      PrintsToInput(_) => cli.report(cli.invalid("bpe", "standard output is one of the inputs"))
    }
  }

  0
}
