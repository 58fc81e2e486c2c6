// These tests run the real main on a simulated machine.
import server/scenarios {
  CommandResult, check_all_or_nothing, check_concurrent, read_file, read_file_bytes, run_command,
  write_file,
}
import ./samples { Letter, text_of }

const corpus = "low low lower"

const merges = """
  bpe vocabulary of 259 tokens
  256 108 111 "lo"
  257 256 119 "low"
  258 32 257 " low"

  """

const merges_with_end = merges.replace("259 tokens", "260 tokens") + "259 special \"<|end|>\"\n"

const french_merges = """
  bpe vocabulary of 261 tokens
  256 97 102 "af"
  257 256 195 "af\\xc3"
  258 257 169 "afé"
  259 99 258 "café"
  260 32 259 " café"

  """

// The merges that make a token of 2 a's, then one of 4, and so on.
fn doubling_merges(count: Int) -> Text {
  var text = "bpe vocabulary of {256 + count} tokens\n", half = 97, spelling = "a"
  for id in 256..256 + count {
    spelling = spelling.repeat(2)
    text.add("{id} {half} {half} \"{spelling}\"\n")
    half = id
  }

  text
}

// Runs a test's commands on a machine that starts with these files.
fn with_tool(scene: fn()) {
  files: [(Str, [u8])] = [
    ("corpus", corpus),
    ("merges", merges),
    ("merges_with_end", merges_with_end),
    ("ids", "257 258"),
    ("old", "old\n"),
  ]
  scenarios.run(main, autostart: false, files: files, scene)
}

// ---- train

const no_pairs = "stopped early: the corpus has no more pairs to merge"
const too_long = "stopped early: every pair that's left would make a token of more than"

test "train prints or saves the merges" with scenarios {
  with_tool(() => {
    stderr = "vocabulary: 259 tokens, from 3 merges\n"
    expect run_command("train corpus --vocab-size 259") == CommandResult { stdout: merges, stderr }
    expect run_command("train --vocab-size 259 -o new", input: corpus) == CommandResult { stderr }
    expect read_file("new") == merges
  })
}

test "train counts every file, joins no word across two, and says if it stops early"
    with scenarios {
  with_tool(() => {
    write_file("one", "ab")
    write_file("two", "cd")
    expect run_command("train one two two --vocab-size 300") == CommandResult {
      stdout: "bpe vocabulary of 258 tokens\n256 99 100 \"cd\"\n257 97 98 \"ab\"\n",
      stderr: "vocabulary: 258 tokens, from 2 merges\n{no_pairs}\n",
    }
  })
}

test "train breaks a tie by the left tokens' bytes, and then the right tokens'" with scenarios {
  with_tool(() => {
    expect run_command("train --vocab-size 259", input: "ab\nab\nabc\naz") == CommandResult {
      stdout: "bpe vocabulary of 259 tokens\n"
        + "256 97 98 \"ab\"\n257 97 122 \"az\"\n258 256 99 \"abc\"\n",
      stderr: "vocabulary: 259 tokens, from 3 merges\n",
    }
  })
}

test "train learns no token of more than 256 bytes by default" with scenarios {
  with_tool(() => {
    expect run_command("train --vocab-size 300", input: "a".repeat(512)) == CommandResult {
      stdout: doubling_merges(8),
      stderr: "vocabulary: 264 tokens, from 8 merges\n{too_long} 256 bytes\n",
    }
  })
}

test "--max-token-bytes allows a token of just that size, and passes over a longer one"
    with scenarios {
  (limit, last) = each((3, `258 101 114 "er"`), (4, `258 32 257 " low"`))
  with_tool(() => {
    expect run_command(
      "train --vocab-size 259 --max-token-bytes {limit}",
      input: "low low low lower",
    )
      == CommandResult {
        stdout: merges.replace(`258 32 257 " low"`, last),
        stderr: "vocabulary: 259 tokens, from 3 merges\n",
      }
  })
}

test "train blames the limit for stopping early only if a pair is left" with scenarios {
  start = "256 97 98 \"ab\"\n257 256 99 \"abc\"\n"
  short = "260 tokens\n{start}258 100 101 \"de\"\n259 258 102 \"def\"\n"
  whole = "261 tokens\n{start}258 257 100 \"abcd\"\n259 258 101 \"abcde\"\n260 259 102 \"abcdef\"\n"
  (input, size, limit, saved, reason) = each(
    ("abcdef", 300, 3, short, "{too_long} 3 bytes"),
    ("abcdef", 260, 3, short, ""),
    ("abcdef", 300, 6, whole, no_pairs),
    ("abcdef", 300, 1, "256 tokens\n", "{too_long} 1 bytes"),
    ("a,b", 300, 1, "256 tokens\n", no_pairs),
    (
      "a".repeat(1024),
      300,
      1000,
      doubling_merges(9).trim_prefix("bpe vocabulary of "),
      "{too_long} 1000 bytes",
    ),
  )

  with_tool(() => {
    run = run_command("train --vocab-size {size} --max-token-bytes {limit}", input: input)
    expect run.exit_code == 0 and run.stdout == "bpe vocabulary of {saved}"
    expect run.stderr.lines()[1..].join("\n") == reason
  })
}

test "train learns nothing from a special text, and gives it the id after the merges"
    with scenarios {
  with_tool(() => {
    expect run_command(
      "train --vocab-size 260 --special '<|end|>'",
      input: "low low<|end|> low lower<|end|>",
    )
      == CommandResult {
        stdout: merges_with_end,
        stderr: "vocabulary: 260 tokens, from 3 merges and 1 special token\n",
      }
  })
}

test "special tokens follow the last merge if training stops early, and may be of any length"
    with scenarios {
  with_tool(() => {
    expect run_command(
      "train --vocab-size 300 --max-token-bytes 2 --special '<s>' --special '<s>\n'",
      input: "ab<s>\n\ncd<s>ef",
    )
      == CommandResult {
        stdout: "bpe vocabulary of 261 tokens\n256 97 98 \"ab\"\n257 99 100 \"cd\"\n"
          + "258 101 102 \"ef\"\n259 special \"<s>\"\n260 special \"<s>\\n\"\n",
        stderr: "vocabulary: 261 tokens, from 3 merges and 2 special tokens\n{no_pairs}\n",
      }
  })
}

test "special tokens can take all the room, and can look like options" with scenarios {
  with_tool(() => {
    expect run_command("train corpus --vocab-size 258 --special -o --special --") == CommandResult {
      stdout: "bpe vocabulary of 258 tokens\n256 special \"-o\"\n257 special \"--\"\n",
      stderr: "vocabulary: 258 tokens, from 0 merges and 2 special tokens\n",
    }
  })
}

// ---- encode

test "encode prints the ids, and reports the hit rate and the compression" with scenarios {
  with_tool(() => {
    expect run_command("encode -m merges", input: "low low low lower") == CommandResult {
      stdout: "257\n258\n258\n258\n101\n114\n",
      stderr: "cache hit rate: 25.0% (1 of 4 words)\n"
        + "compression: 2.83 bytes per token (17 bytes in 6 tokens)\n",
    }

    expect run_command("encode -m merges") == CommandResult { stderr: "the input is empty\n" }
    expect run_command("encode corpus -m merges -f u16 -o ids").exit_code == 0
    expect read_file_bytes("ids") == [1, 1, 2, 1, 2, 1, 'e', 0, 'r', 0]
  })
}

test "encode prints u16 ids with nothing around them" with scenarios {
  with_tool(() => {
    run = run_command("encode -m merges --format u16", input: "low lower")
    expect run.exit_code == 0 and run.stdout.bytes == [1, 1, 2, 1, 'e', 0, 'r', 0]
  })
}

test "encode applies the lowest rank first, and the leftmost pair among equals" with scenarios {
  with_tool(() => {
    write_file(
      "merges",
      "bpe vocabulary of 259 tokens\n256 98 99 \"bc\"\n257 97 98 \"ab\"\n258 97 97 \"aa\"\n",
    )
    run = run_command("encode -m merges", input: "abc,aaa,aab")
    expect run.exit_code == 0 and run.stdout == "97\n256\n44\n258\n97\n44\n97\n257\n"
    expect run.stderr.contains("11 bytes in 8 tokens")
  })
}

test "the cache's options change the hit rate and not the ids" with scenarios {
  (option, hit_rate) = each(
    ("--cache-entries 2", "50.0%"),
    ("--cache-entries 1", "0.0%"),
    ("--cache-memory 1K", "50.0%"),
    ("--cache-memory 250", "0.0%"),
    ("--cache-memory 0", "0.0%"),
  )

  with_tool(() => {
    run = run_command("encode -m merges {option}", input: "low,low,")
    expect run.stdout == "257\n44\n257\n44\n"
    expect run.stderr.starts_with("cache hit rate: {hit_rate}")
  })
}

test "a full cache drops the word that was used longest ago" with scenarios {
  with_tool(() => {
    run = run_command("encode -m merges --cache-entries 2", input: " low a low b a")
    expect run.exit_code == 0 and run.stdout == "258\n32\n97\n258\n32\n98\n32\n97\n"
    expect run.stderr.contains("20.0% (1 of 5 words)")
  })
}

test "the special text that starts first wins, then the longest, even inside a word"
    with scenarios {
  with_tool(() => {
    write_file(
      "merges",
      merges.replace("259", "262")
        + "259 special \"ab\"\n260 special \"abc\"\n261 special \"bcde\"\n",
    )
    expect run_command("encode -m merges", input: "low abcdelowablowbcdebcd") == CommandResult {
      stdout: "257\n32\n260\n100\n101\n257\n259\n257\n261\n98\n99\n100\n",
      stderr: "cache hit rate: 20.0% (1 of 5 words)\n"
        + "compression: 2.00 bytes per token (24 bytes in 12 tokens)\n"
        + "special tokens: 3 found, 0 added\n",
    }
  })
}

test "special texts that start with each other are told apart" with scenarios {
  var saved = merges.replace("259", "264")
  for index, text in ["<|s_1|>", "<|s_12|>", "<|s_1", "s_2|>", "<|s_123|>"] {
    saved.add("{259 + index} special \"{text}\"\n")
  }

  with_tool(() => {
    write_file("merges", saved)
    run = run_command("encode -m merges", input: "<|s_12|><|s_124|>low<|s_2|><|s_1|><|s_123|")
    expect run.exit_code == 0 and run.stderr.contains("5 found, 0 added")
    expect run.stdout == "260 261 50 52 124 62 257 60 124 262 259 261 50 51 124 ".replace(" ", "\n")
  })
}

test "special ids count as tokens but not as words, and the last line always counts them"
    with scenarios {
  with_tool(() => {
    expect run_command("encode -m merges_with_end", input: "<|end|><|end|>") == CommandResult {
      stdout: "259\n259\n",
      stderr: "cache hit rate: 0.0% (0 of 0 words)\n"
        + "compression: 7.00 bytes per token (14 bytes in 2 tokens)\n"
        + "special tokens: 2 found, 0 added\n",
    }

    expect run_command("encode -m merges_with_end")
      == CommandResult { stderr: "the input is empty\nspecial tokens: 0 found, 0 added\n" }
  })
}

test "--plain gives the ids of the merges alone" with scenarios {
  with_tool(() => {
    input = "low <|end|>. low"
    alone = run_command("encode -m merges", input: input)
    expect run_command("encode -m merges --plain", input: input) == alone
    expect run_command("encode -m merges_with_end --plain", input: input)
      == CommandResult { ..alone, stderr: alone.stderr + "special tokens: 0 found, 0 added\n" }
  })
}

test "encode's files share one cache and one report, and no word or special text spans two"
    with scenarios {
  with_tool(() => {
    write_file("a", "low l")
    write_file("b", "ow<|")
    write_file("c", "end|>low")
    expect run_command("encode a b c -m merges_with_end", input: "unread") == CommandResult {
      stdout: "257\n32\n108\n111\n119\n60\n124\n101\n110\n100\n124\n62\n257\n",
      stderr: "cache hit rate: 14.3% (1 of 7 words)\n"
        + "compression: 1.31 bytes per token (17 bytes in 13 tokens)\n"
        + "special tokens: 0 found, 0 added\n",
    }
  })
}

test "--end-with adds an id after each file, even if it's empty or already ends that way"
    with scenarios {
  with_tool(() => {
    write_file("a", "low l")
    write_file("b", "ow<|end|>")
    write_file("c", "")
    expect run_command("encode a b c -m merges_with_end --end-with '<|end|>'") == CommandResult {
      stdout: "257\n32\n108\n259\n111\n119\n259\n259\n259\n",
      stderr: "cache hit rate: 0.0% (0 of 3 words)\n"
        + "compression: 1.56 bytes per token (14 bytes in 9 tokens)\n"
        + "special tokens: 1 found, 3 added\n",
    }

    expect run_command("encode -m merges_with_end --end-with '<|end|>'") == CommandResult {
      stdout: "259\n",
      stderr: "the input is empty\nspecial tokens: 0 found, 1 added\n",
    }
  })
}

test "--end-with adds its id with --plain too" with scenarios {
  with_tool(() => {
    run = run_command("encode -m merges_with_end --plain --end-with '<|end|>'", input: "low<|end|>")
    expect run.exit_code == 0 and run.stdout == "257\n60\n124\n101\n110\n100\n124\n62\n259\n"
    expect run.stderr.ends_with("\nspecial tokens: 0 found, 1 added\n")
  })
}

// ---- decode

test "a vertical tab separates ids, like other whitespace" with scenarios {
  with_tool(() => {
    expect run_command("decode -m merges", input: "97\u{b}98") == CommandResult { stdout: "ab" }
    mixed = "\u{b}00000000000000000097\u{b}98\u{c}99\r\n100\t \u{b}258\u{b}"
    expect run_command("decode -m merges", input: mixed) == CommandResult { stdout: "abcd low" }
  })
}

test "decode gives a special token's text" with scenarios {
  with_tool(() => {
    expect run_command("decode -m merges_with_end", input: "257 259 258 259")
      == CommandResult { stdout: "low<|end|> low<|end|>" }
  })
}

test "--skip-special leaves out special ids, and nothing else" with scenarios {
  with_tool(() => {
    command = "decode -m merges_with_end --skip-special"
    expect run_command(command, input: "257 259 60 124 101 110 100 124 62 258 259")
      == CommandResult { stdout: "low<|end|> low" }
    expect run_command(command, input: "259 260")
      == CommandResult { exit_code: 1, stderr: "bpe: the vocabulary has no token 260\n" }
  })
}

// ---- Round trips

test "any bytes come back from their ids, in each format" (
  pieces: List<(List<Letter>, List<u8>)>,
  format: Format,
) with scenarios {
  input = pieces.flat_map(((letters, bytes)) => text_of(letters) + bytes)
  with_tool(() => {
    write_file("in", input)
    expect run_command("train in --vocab-size 270 -o learned").exit_code == 0
    expect run_command("encode in -m learned -f {format.name} -o ids").exit_code == 0
    expect run_command("decode ids -m learned -f {format.name} -o out") == CommandResult {}
    expect read_file_bytes("out") == input
  })
}

test "any files come back from their ids, with just the end after each" (
  first: List<Letter>,
  second: List<Letter>,
  bytes: List<u8>,
  is_plain: Bool,
  format: Format,
) with scenarios {
  files = [text_of(first), bytes, text_of(second)]
  with_tool(() => {
    for index, file in files { write_file("f{index}", file) }
    specials = "--special ab --special 'ab ' --special ' b'"
    expect run_command("train f0 f1 f2 --vocab-size 270 {specials} -o learned").exit_code == 0

    options = "-m learned -f {format.name}"
    plain = if is_plain { "--plain" } else { "" }
    expect run_command("encode f0 f1 f2 {options} {plain} --end-with ' b' -o ids").exit_code == 0
    expect run_command("decode ids {options} -o out") == CommandResult {}
    expect read_file_bytes("out") == files.flat_map(file => concat([file, " b"]))
  })
}

// ---- Saved merges

test "train writes whole characters as themselves, unless they can't be seen" with scenarios {
  with_tool(() => {
    expect run_command("train --vocab-size 261", input: "café café")
      == CommandResult { stdout: french_merges, stderr: "vocabulary: 261 tokens, from 5 merges\n" }

    japanese = run_command("train --vocab-size 264", input: "京京京 東京")
    expect japanese.exit_code == 0 and japanese.stdout == """
      bpe vocabulary of 264 tokens
      256 186 172 "\\xba\\xac"
      257 228 256 "京"
      258 257 257 "京京"
      259 32 230 " \\xe6"
      260 259 157 " \\xe6\\x9d"
      261 260 177 " 東"
      262 261 257 " 東京"
      263 258 257 "京京京"

      """

    marks = run_command("train --vocab-size 261", input: "\u{a0}\n¡\n😀")
    expect marks.exit_code == 0 and marks.stdout == """
      bpe vocabulary of 261 tokens
      256 152 128 "\\x98\\x80"
      257 159 256 "\\x9f\\x98\\x80"
      258 194 160 "\\xc2\\xa0"
      259 194 161 "¡"
      260 240 257 "😀"

      """
  })
}

test "special tokens show their characters too, and decode reads them" with scenarios {
  texts = ["<｜終｜>", "é\"\u{2028}\t‰", "\u{feff}\u{200b}\u{2010}\u{fffd}"]
  saved = """
    bpe vocabulary of 259 tokens
    256 special "<｜終｜>"
    257 special "é\\"\\xe2\\x80\\xa8\\t‰"
    258 special "\\xef\\xbb\\xbf\\xe2\\x80\\x8b\u{2010}\u{fffd}"

    """

  with_tool(() => {
    options = texts.map(text => "--special '{text}'").join(" ")
    expect run_command("train --vocab-size 259 {options}") == CommandResult {
      stdout: saved,
      stderr: "vocabulary: 259 tokens, from 0 merges and 3 special tokens\n",
    }

    write_file("merges", saved)
    expect run_command("decode -m merges", input: "97 256 257 258")
      == CommandResult { stdout: "a" + texts.join("") }
  })
}

test "merges give the same ids whether their characters are shown or, as before, escaped"
    with scenarios {
  saved = each(french_merges, french_merges.replace("é", `\xc3\xa9`))
  with_tool(() => {
    write_file("merges", saved)
    run = run_command("encode -m merges", input: "café é cafés")
    expect run.exit_code == 0 and run.stdout == "259\n32\n195\n169\n260\n115\n"
  })
}

test "merges that were saved with a longer token still give the same ids" with scenarios {
  with_tool(() => {
    write_file("merges", doubling_merges(9))
    run = run_command("encode -m merges", input: "a".repeat(513))
    expect run.exit_code == 0 and run.stdout == "264\n97\n"
    expect run_command("decode -m merges", input: "264\n97")
      == CommandResult { stdout: "a".repeat(513) }
  })
}

test "merges that an editor has saved with a byte-order mark and CR LF are accepted"
    with scenarios {
  with_tool(() => {
    write_file("merges", "\u{feff}" + merges.replace("\n", "\r\n"))
    expect run_command("decode ids -m merges") == CommandResult { stdout: "low low" }
  })
}

test "edited merges may also have both styles of line, and no last newline" with scenarios {
  with_tool(() => {
    write_file(
      "merges",
      "\u{feff}bpe vocabulary of 258 tokens\r\n256 195 169 \"\\xc3\\xa9\"\r\n257 256 256 \"éé\"",
    )
    ids = "\u{1}\u{1}\0\0" + "!\0\0\0" + "\0\u{1}\0\0"
    expect run_command("decode -m merges --format u32", input: ids)
      == CommandResult { stdout: "éé!é" }
  })
}

// ---- Damaged merges and ids, which exit with 1

test "a line that shows another character than its token has is refused" with scenarios {
  with_tool(() => {
    write_file("merges", "bpe vocabulary of 257 tokens\n256 195 169 \"è\"\n")
    expect run_command("encode -m merges", input: "é") == CommandResult {
      exit_code: 1,
      stderr: "bpe: line 2 of the merges: the id or the bytes don't match the merge\n",
    }
  })
}

test "merges whose heading counts a token too many are refused" with scenarios {
  with_tool(() => {
    write_file("merges", merges.replace("259", "260"))
    expect run_command("encode corpus -m merges") == CommandResult {
      exit_code: 1,
      stderr: "bpe: line 5 of the merges: the file is cut short\n",
    }
  })
}

test "merges that have lost their last line are refused" with scenarios {
  with_tool(() => {
    write_file("merges", merges.trim_suffix("258 32 257 \" low\"\n"))
    expect run_command("encode -m merges", input: "low") == CommandResult {
      exit_code: 1,
      stderr: "bpe: line 4 of the merges: the file is cut short\n",
    }
  })
}

test "merges that are followed by text are refused at its first line" with scenarios {
  with_tool(() => {
    write_file("merges", merges + "low low lower\nlow low lower\n")
    expect run_command("encode -m merges", input: "low") == CommandResult {
      exit_code: 1,
      stderr: "bpe: line 5 of the merges: there are more tokens than the heading says\n",
    }
  })
}

test "decode refuses damaged ids, and leaves the old output alone" with scenarios {
  (format, input, message) = each(
    ("text", "257 259", "the vocabulary has no token 259"),
    ("text", "257 low", "expected ids as decimal numbers; is --format right?"),
    ("text", "000000000000000000097\n", "expected ids as decimal numbers; is --format right?"),
    ("u16", "a\0b", "the input ends partway through an id; is --format right?"),
  )

  with_tool(() => {
    expect run_command("decode -m merges -f {format} -o old", input: input)
      == CommandResult { exit_code: 1, stderr: "bpe: {message}\n" }
    expect read_file("old") == "old\n"
  })
}

// ---- Wrong command lines, which exit with 2

test "a wrong command line exits with 2 and changes nothing" with scenarios {
  with_tool(() => {
    for arguments in [
      "",
      "train corpus",
      "train corpus --vocab-size 255",
      "train corpus --vocab-size 4294967296",
      "train old corpus --vocab-size 259 -o ./corpus",
      "encode corpus",
      "encode corpus -m merges -f u8",
      "encode corpus -m merges --cache-entries 0",
      "encode corpus -m merges --cache-memory lots",
      "encode corpus -m merges -o corpus",
      "encode old corpus ids -m merges -o corpus",
      "encode corpus -m merges -o merges",
      "decode corpus -m merges -o corpus",
    ] {
      expect run_command(arguments).exit_code == 2
    }

    expect read_file("corpus") == corpus
    expect read_file("merges") == merges
  })
}

test "--max-token-bytes has to be a whole number of 1 or more" with scenarios {
  value = each("0", "-1", "1.5", "1K", "many", "''")
  with_tool(() => {
    run = run_command("train --vocab-size 300 --max-token-bytes {value}", input: "low")
    expect run.exit_code == 2 and run.stdout == "" and run.stderr.contains("--max-token-bytes")
  })
}

test "a special token that's empty, is repeated or has no room is a wrong command line"
    with scenarios {
  (options, message) = each(
    ("300 --special ''", "--special: a special token can't be empty"),
    ("300 --special a --special b --special a", "--special: a special token is repeated"),
    ("256 --special a", "--vocab-size must be at least 257"),
    ("257 --special a --special b", "--vocab-size must be at least 258"),
  )

  with_tool(() => {
    run = run_command("train corpus -o old --vocab-size {options}")
    expect run.exit_code == 2 and run.stderr.contains(message)
    expect read_file("old") == "old\n"
  })
}

test "--end-with has to be a special token of the merges, or nothing is written" with scenarios {
  options = each(
    "-m merges_with_end --end-with low",
    "-m merges_with_end --end-with '<|end'",
    "-m merges_with_end --end-with ''",
    "-m merges --end-with '<|end|>'",
  )

  with_tool(() => {
    run = run_command("encode {options} {each("", "-o old")}", input: "low")
    expect run.exit_code == 2 and run.stdout == "" and run.stderr.contains("--end-with")
    expect read_file("old") == "old\n"
  })
}

// ---- Inputs that are missing, or that the output would spoil

// The hidden file that a save to `out` writes, and leaves behind if it's killed.
const leftover = ".out.19f79b1921bbcfff.saving~"

test "a missing input is named, and nothing is printed or saved" with scenarios {
  command = each("train --vocab-size 259", "encode -m merges")

  // A save to `out` would make a file with the second name, which mustn't be read in its place.
  missing = each("none", leftover)
  out = each("", "-o old", "-o out")
  with_tool(() => {
    expect run_command("{command} corpus {missing} {out}")
      == CommandResult { exit_code: 1, stderr: "bpe: \"{missing}\": no such file or folder\n" }
    expect read_file("old") == "old\n" and read_file("out") is none
  })
}

test "an output that's one of the inputs is refused, however it's spelled" with scenarios {
  with_tool(() => {
    write_file("a", "low")
    write_file("b", "lower")
    run = run_command("encode a b -m merges -o ./b")
    expect run.exit_code == 2 and run.stdout == ""
    expect run.stderr.contains("--out is one of the inputs") and read_file("b") == "lower"
  })
}

test "an unfinished save can be read, unless the output goes where it was going" with scenarios {
  with_tool(() => {
    write_file(leftover, "257\n258\n")
    run = run_command("decode {leftover} -m merges -o out")
    expect run.exit_code == 2 and run.stdout == "" and run.stderr.contains("unfinished save")
    expect read_file("out") is none
    expect run_command("decode {leftover} -m merges") == CommandResult { stdout: "low low" }
  })
}

// ---- Failing saves, and runs at the same time

// Commands that write a file, or read one that another writes.
table Run | arguments: Str {
  train   | "train corpus --vocab-size 259 -o old"
  retrain | "train corpus --vocab-size 257 -o merges"
  encode  | "encode corpus -m merges -o old"
  several | "encode corpus ids -m merges_with_end --end-with '<|end|>' -o old"
  decode  | "decode ids -m merges -o old"
}

test "whatever fails, the output is the old one or the new one" with scenarios {
  set_time_limit(120s)
  run = each(Run.all)
  with_tool(() => check_all_or_nothing(run.arguments))
}

test "two commands at once act as if one ran after the other" (first: Run, second: Run)
    with scenarios {
  with_tool(() => check_concurrent(first.arguments, second.arguments))
}
