// These tests run the real main on a simulated machine.
import server/scenarios {
  CommandResult, check_all_or_nothing, check_concurrent, read_file, run_command, write_file,
}

const corpus = "low low lower"

const merges = """
  bpe vocabulary of 259 tokens
  256 108 111 "lo"
  257 256 119 "low"
  258 32 257 " low"

  """

// Runs a test's commands on a machine that starts with these files.
fn with_tool(scene: fn()) {
  files: [(Str, [u8])] = [("corpus", corpus), ("merges", merges), ("old", "old\n")]
  scenarios.run(main, autostart: false, files: files, scene)
}

test "train prints or saves the merges" with scenarios {
  with_tool(() => {
    stderr = "vocabulary: 259 tokens, from 3 merges\n"
    expect run_command("train corpus --vocab-size 259") == CommandResult { stdout: merges, stderr }
    expect run_command("train --vocab-size 259 -o new", input: corpus) == CommandResult { stderr }
    expect read_file("new") == merges
  })
}

test "train counts every file, joins no word across two, and says if it stops early"
    with scenarios {
  with_tool(() => {
    write_file("one", "ab")
    write_file("two", "cd")
    expect run_command("train one two two --vocab-size 300") == CommandResult {
      stdout: "bpe vocabulary of 258 tokens\n256 99 100 \"cd\"\n257 97 98 \"ab\"\n",
      stderr: "vocabulary: 258 tokens, from 2 merges\n"
        + "stopped early: the corpus has no more pairs to merge\n",
    }
  })
}

test "a missing input leaves the old output alone" with scenarios {
  with_tool(() => {
    expect run_command("train corpus none --vocab-size 259 -o old")
      == CommandResult { exit_code: 1, stderr: "bpe: \"none\": no such file or folder\n" }
    expect read_file("old") == "old\n"
  })
}

test "a wrong command line exits with 2 and changes nothing" with scenarios {
  with_tool(() => {
    for arguments in [
      "",
      "train corpus",
      "train corpus --vocab-size 255",
      "train corpus --vocab-size 4294967296",
      "train old corpus --vocab-size 259 -o ./corpus",
    ] {
      expect run_command(arguments).exit_code == 2
    }

    expect read_file("corpus") == corpus
  })
}

// Commands that write a file, or read one that another writes.
table Run | arguments: Str {
  train   | "train corpus --vocab-size 259 -o old"
  retrain | "train corpus --vocab-size 257 -o merges"
}

test "whatever fails, the output is the old one or the new one" with scenarios {
  run = each(Run.all)
  with_tool(() => check_all_or_nothing(run.arguments))
}

test "two commands at once act as if one ran after the other" (first: Run, second: Run)
    with scenarios {
  with_tool(() => check_concurrent(first.arguments, second.arguments))
}
