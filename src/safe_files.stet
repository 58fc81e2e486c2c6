// Keeps a run's inputs safe from its output. No run may change or remove one of its inputs, or read
// what it has written.
//
// So a command gives all its inputs to `choose_output` before it reads or writes anything.
import cli
import file_details
import file_trees
import io
import system
import ./blocks { is_unread }

pub type Input = file(cli.File) | stdin

// The files that the command line names, or standard input if it names none.
pub fn inputs_of(files: [cli.File]) -> List<Input> {
  if files.is_empty() { [:stdin] } else { files.map(file => Input.file(file)) }
}

fn Input.path(self) -> Path {
  match self {
    :file(file) => file.path()
    :stdin => "/dev/stdin"
  }
}

fn Input.stat(self) -> io.Stat? {
  // Stdin can't describe a file that's partly read, or is open for writing too, but its path can.
  if self is :stdin and Stdin.stat_file() is :ok(redirected) { return redirected }
  io.stat(@path())
}

fn Input.is_same_file(self, other: io.Stat) -> Bool {
  @stat() is some(source) and source.is_same_file(other)
}

pub fn Input.open(self) -> io.Reader {
  claim if succeeds { is_unread(result) }

  match self {
    :file(file) => io.reader(file.path())
    :stdin => io.stdin()
  }
}

// A run that has begun to print uses this in place of `open`. It returns none for an input that's
// also standard output. That one began empty, so all that it has now is what this run printed.
pub fn Input.open_unless_printed_to(self, output: Output) -> io.Reader? {
  claim if succeeds and result is some(reader) { is_unread(reader) }

  if output.printed_to is some(printed) and @is_same_file(printed) { none } else { @open() }
}

pub type Output {
  // The file to save to, or none for standard output.
  pub readonly path: Path? = none,
  // The regular file or the pipe that's printed to, if there is one, as it was at the start.
  printed_to: io.Stat? = none,
}

// The ways that the output could spoil an input. The last has no message, since after `2>&1` that
// would spoil the input too.
pub table Clash     | message: LogLine? {
  out               | "--out is one of the inputs"
  unfinished_save   | "one of the inputs is an unfinished save to --out"
  stdout            | "standard output is one of the inputs"
  stdout_and_stderr | none
}

// Returns where to write, once it's known that every input is there and is safe from that.
pub fn choose_output(out: cli.File?, inputs: [Input]) -> Output {
  // This comes first, since the message for a missing input mustn't be written into another.
  output = if out is some(file) and file.text() is not ("/dev/stdout" | "/dev/fd/1") {
    saved_output(file.path(), inputs)
  } else {
    printed_output(inputs)
  }

  // By the time that a missing input is opened, its name or its descriptor could be the output's.
  for input in inputs {
    if input is :file(_) and input.stat() is none { fail io.error(input.path(), :missing) }
  }

  output
}

// Some outputs are written as they're ready, so this can't wait until each input is opened.
fn saved_output(path: Path, inputs: [Input]) -> Output {
  // Writing to a terminal or a socket replaces nothing, so it can be an input too.
  if io.stat(path) is some(replaced)
      and replaced.kind is not (:char_device | :socket)
      and inputs.any(input => input.is_same_file(replaced)) {
    fail Clash.out
  }

  if inputs.any(input => input.is_unfinished_save_to(path)) { fail Clash.unfinished_save }

  Output { path }
}

fn printed_output(inputs: [Input]) -> Output {
  stdout = io.stat("/dev/stdout") else return Output {}
  if stdout.kind is not (:file | :pipe) { return Output {} }

  // An empty file has nothing to lose, and is what a second `train *.txt > merges.txt` finds.
  is_empty_file = stdout.kind is :file and stdout.size == 0
  if not is_empty_file and inputs.any(input => input.is_same_file(stdout)) {
    if io.is_same_file("/dev/stdout", "/dev/stderr") { fail Clash.stdout_and_stderr }
    fail Clash.stdout
  }

  Output { printed_to: stdout }
}

// ---- Unfinished saves
//
// A save writes a hidden file and then renames it. A run that's killed leaves that file behind, and
// the next save to the same place takes its name.
//
// std doesn't say which output a hidden file is for, so what follows copies how std names one:
// ".NAME.TAG.saving~", such as .out.19f79b1921bbcfff.saving~ for `out`, with a long NAME cut short.
// test/leftovers.sh kills real saves, with short and long names, and so fails if std changes that.

const hidden_suffix = ".saving~"

// std keeps at most this much of the output's name, and up to three bytes less if that would cut a
// character.
const max_kept = 222

// Splits a path into its folder, with the slash, and its last name.
fn split_path(path: Str) -> (Text, List<u8>) {
  start = if path.find_last('/') is some(slash) { slash + 1 } else { 0 }
  (path[..start], system.raw_name_bytes(path[start..]))
}

// Splits a hidden name into what it has of the output's, and the tag that follows that.
fn split_hidden_name(hidden: [u8]) -> ([u8], [u8])? {
  (kept, tag) = (try (try hidden.strip_prefix(".")).strip_suffix(hidden_suffix)).cut_last('.')
  (kept, try tag)
}

fn Input.is_unfinished_save_to(self, out: Path) -> Bool {
  // A pipe has no real path, and nor has a file that's been removed or is very deep.
  real_path = io.real_path(@path()) catch _ { @path().display() }
  (_, hidden) = split_path(real_path)
  (kept, tag) = split_hidden_name(hidden) else return false

  // A save follows a link, even to a file that isn't there yet. Where that's denied, as it is for a
  // link to standard output, it makes no hidden file.
  target = file_details.resolve_link(out) catch io.Error { reason: :denied, .. } { return false }
  (folder, name) = split_path(target.display())
  is_cut = name.size > max_kept
  if is_cut and not (kept.size >= max_kept - 3 and name.starts_with(kept)) { return false }

  // The limits in package.stet allow the output's hidden files, but nothing else in its folder.
  beside = concat([".", if is_cut { kept } else { name[..] }, ".", tag, hidden_suffix])
  file_trees.is_unfinished(beside)
    and io.is_same_file(@path(), system.any_path("{folder}{system.decode_file_name(beside)}"))
}
