// The bpe command: its options, its files and its messages.
import cli
import file_details
import io
import ./blocks { each_block }
import ./merges_file
import ./training { Corpus }
import ./vocabulary { TokenCount, byte_tokens }
import ./words

// Learns byte-pair merges from a corpus, and tokenizes text with them.
type Command =
  | train(Train)  // learn merges from the files, or from standard input

data Train {
  files: List<cli.File>,
  vocab_size: TokenCount,  // how many tokens to end with, including the 256 bytes
  out: cli.File?,          // where to save the merges, in place of standard output
}

Command is cli.Cli

Train is cli.Cli {
  files as "FILE", vocab_size as "--vocab-size N", out as "-o --out"
}

type OutputIsInput {}

// Opens a file, or standard input if there's none, unless it's the file that `out` will replace.
fn open_input(input: cli.File?, out: Path?) -> io.Reader {
  if input is some(named) {
    if out is some(path) and io.is_same_file(named.path(), path) { fail OutputIsInput {} }
    return io.reader(named.path())
  }

  redirected = io.open_stdin() else return io.stdin()
  if out is some(path)
      and file_details.metadata(path, follow: true) is some(output)
      and output.is_same_file(file_details.metadata_of(redirected)) {
    fail OutputIsInput {}
  }

  (take redirected).into_reader()
}

fn read_corpus(files: [cli.File], out: Path?) -> Corpus {
  var corpus = Corpus.new()
  if files.is_empty() {
    each_block(open_input(none, out), words.whole_size, text => corpus.add(text))
  }

  for file in files {
    each_block(open_input(file, out), words.whole_size, text => corpus.add(text))
  }

  corpus
}

fn train(options: Train) {
  out = options.out?.path()

  // The work is done inside the save, so that a bad --out is found before it and not after.
  var size = 0
  io.save_or_print(out, add => {
    vocabulary = training.learn(read_corpus(options.files, out), options.vocab_size)
    size = vocabulary.size()
    add(merges_file.write(vocabulary))
  })

  merges = (size - byte_tokens).with_noun("merge", "merges")
  io.print_error("vocabulary: {size.with_commas()} tokens, from {merges}")
  if size < options.vocab_size {
    io.print_error("stopped early: the corpus has no more pairs to merge")
  }
}

fn run(command: Command) {
  match command {
    :train(options) => train(options)
  }
}

fn main() -> u8 {
  command = cli.read<Command>("bpe") catch e { return cli.report(e) }
  run(command) catch e {
    return match e {
      io.Error(cause) => io.report(1, "bpe: {cause}")
      OutputIsInput(_) => cli.report(cli.invalid("bpe", "--out is one of the inputs"))
    }
  }

  0
}
