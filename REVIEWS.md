# Reviews

## 2027-01-07, at 5d1c927
Four bugs, of which the last two are small. Outside bug 1, I saw no wrong merge, id or decoded byte.

### What I tried
- 1,600 random cases against a separate Python model: merges, ids, hit counts and round trips, with several files, overlapping special texts, bad UTF-8, tiny caches, and old and new lines in the merges. All matched. So did the 23 given cases, and every character from U+0001 to U+10FFFF in a special token.
- Links, odd names, pipes, terminals, closed streams, a full disk, the same file twice, the program piped into itself, four saves at once, kills, and inputs that are cut short, replaced or rewritten during a run.
- 80,000 files, words of 10 MB, 20 MB of made-up Chinese, 65,536 special tokens, and cache budgets from 256K to 200M.

### Bugs
Below, `m` is from `printf 'low low lower' | bpe train --vocab-size 259 -o m`.

**1. If an interrupted run's leftover file is named as an input, the run loses that file, reads its own output in its place, and exits with 0.** `$(find docs -type f)` names it, if the output is in that folder.

    mkdir docs; yes 'low low lower' | head -c 50000000 > docs/a.txt
    timeout -s INT 0.3 bpe encode docs/a.txt -m m -o docs/ids    # Ctrl-C, partway
    bpe encode docs/a.txt docs/.ids.*~ -m m -o docs/ids

- Right: a refusal, or ids for just those two files, with both left as they were. That's rules 1 and 7 in NOTES.md. It does say that the next save removes a leftover, but rule 7 makes no exception for that.
- Seen: the inputs had 50 MB and 32 MB, but the ids decode to 132 MB. The last 82 MB are this run's own ids for a.txt. The leftover is gone.
- Also seen, when rescuing an interrupted `-o out`: `bpe decode .out.*~ -m m` prints 25 MB, but with `-o out` it saves an empty file, removes its 42 MB input, says nothing and exits with 0.

**2. With thousands of special tokens, 11 MB of text that uses them takes six minutes.** Models of speech or pictures have a special token for each code.

    python3 -c 'for i in range(10**6): print(f"<|s_{i*7919 % 65536}|>", end="")' > speech
    bpe train speech --vocab-size 70000 $(seq -f '--special=<|s_%g|>' 0 65535) -o codes
    bpe encode speech -m codes -f u32 -o ids

- Right: seconds, since SPEC.md is about large files. With `--plain`, this file takes 0.4 s. README.md warns that hundreds of special tokens "cost time" in such text, but at this rate a gigabyte takes nine hours.
- Seen: `train` took 369 s and `encode` 342 s, and the ids decode exactly. A million special texts took 1.2 s to encode with 256 special tokens, 4.7 s with 1,024, 14 s with 4,096 and 77 s with 16,384. Those are single runs, three at a time on four cores.

**3. Two kinds of wrong file are read to their end before they're refused.**
- Input: `yes 1 | tr -d '\n' | head -c 300000000 | bpe decode -m m`. Or, as `-m`, good merges with 100 MB of text after them, as a mistaken `>>` leaves.
- Right: refused after a few blocks. NOTES.md says so of a file that plainly isn't ids or merges.
- Seen: both exit with 1, but only after taking about 590 MB and 490 MB of memory.

**4. A vertical tab between ids is refused.**
- Input: `printf '97\v98' | bpe decode -m m`.
- Right: `ab`. NOTES.md says that any whitespace can separate ids, and the rule for words counts this byte as whitespace. A form feed is accepted.
- Seen: "expected ids as decimal numbers", and exit code 1.

### For the owner to decide
README.md or NOTES.md names each of these gaps. I tried them, and they could hurt.
- **Should training need less memory for text without spaces?** Each line of Chinese is one word, so 20 MB took 1.3 GB and 15 s. At that rate, 250 MB fills a 16 GB laptop. Encoding one 10 MB line of DNA took 350 MB and 16 s.
- **Should `decode` notice the wrong format or merges?** u32 ids read as u16 give a NUL after each token. Ids read with other merges turned "low low low lower" into "lowerererer". Both exit with 0.
- **Should a run notice that an input was rewritten in place?** `encode` saved ids for the start of the old text and the rest of the new, and exited with 0. An input that's cut short during a run is noticed.
- **Should the merges have a checksum?** With `<|end|>` changed to `<|enb|>` they still load, and `<|end|>` in a document becomes seven ordinary ids.
- **Should an empty input that's also standard output get a warning?** After `bpe encode corpus -m m > corpus`, the shell has emptied the corpus, and the run says "the input is empty" and exits with 0. You've chosen to let that through. Likewise, `2>> corpus` adds the report to the corpus.

## 2027-01-07, again, at d7a4333
Two more bugs. Both need a file to be named as `/dev/fd/N`, so few users will meet them. With ordinary names and pipes I found nothing wrong. The code hasn't changed since the review above, so its four bugs still stand.

### What I tried
- Merges saved by three earlier builds (65277bb, a6d8802 and 1f16712). Today's program gives the same ids with them in each format, and learns the same merges.
- 4.5 GB through `encode` and `decode`, vocabularies of 65,536, 65,537 and 3,000,000 tokens, and a merges file of 630 MB.
- Twelve corpora of 10 to 23 MB that are hard on the hash tables and the queues, such as base64, numbers, NULs, UTF-16 and words with a long common start. Each decoded exactly, and no run took over 15 s.
- A merges file cut at every byte, and about 4,600 small edits of it. Only changed line endings and edited special tokens were accepted.
- Pipes that stall for two minutes at either end, non-blocking pipes, seven signals, `nohup`, limits on file size and open files, partly read standard input, and files in /proc and /sys.
- Many ways to spell `-o` so that it might reach an input, names of 255 bytes, editors' backups beside the output, and extreme or odd values of the options.

### Bugs
Below, `m` is as above, and `a` is from `yes 'low low lower' | head -c 1000000 > a`.

**5. If an input names a descriptor that isn't open, a run with `-o` can read its own output in its place, and exit with 0.** A script does this when it names an open file but doesn't pass it on, as Python's `subprocess.run` doesn't without `pass_fds`. It happened with /dev/fd/4 when the output was new, and with /dev/fd/5 when it existed.

    bpe encode a /dev/fd/4 -m m -o ids    # ids doesn't exist yet
    cp m saved; bpe train /dev/fd/5 --vocab-size 259 -o saved

- Right: exit code 1 and nothing saved, by rule 7 in NOTES.md, since the input can't be read. That's what happens with /dev/fd/6.
- Seen: the ids decode to 2,642,855 bytes, which are `a` and then this run's own ids for it. `train` replaced the saved merges with a vocabulary of no merges, and said that the corpus had no more pairs. Both exited with 0.

**6. Small: a run that fails leaves part of its output in `-o /dev/fd/3`.**
- Input: `bpe encode a missing -m m -o /dev/fd/3 3> ids`.
- Right: `ids` stays empty. Rule 7 says that `-o` saves nothing if one of the files can't be read, and NOTES.md excepts only /dev/stdout and /dev/fd/1. If other descriptors are meant to be written as they're ready, it should say so.
- Seen: exit code 1, but `ids` has all the ids of `a`, and decodes without complaint.

### For the owner to decide
- **Should there be a way to give a list of files?** With 120,000 documents, `docs/*.txt` is too long for a command line. The usual cure, `xargs bpe encode -m m -o ids`, runs it several times, and each run replaces the last one's output. That kept 4,698 documents, and exited with 0. For `encode`, `> ids` in place of `-o` avoids it, but `train` can't be run in parts.
- **Should a run say that an input grew?** It reads only as much as the file had when it was opened. A 1 MB file that doubled during `encode`, as one that's still being downloaded might, gave ids for the first 1 MB, with no warning and exit code 0.
- **Should `decode` refuse text ids that lack the last newline?** `encode` always writes one, so that would catch most files that are cut short. Today the ids of "low low", less their last two bytes, decode to "low" and the byte 25, with exit code 0.
- **Is it acceptable that a pipe hides an input?** `cat corpus | bpe encode -m m -o corpus` replaces the corpus with its ids, and exits with 0. NOTES.md names this gap.
- **Should `-o` accept a link to /dev/null?** It's refused with exit code 1 and "the path or the operation is invalid", though /dev/null itself and a link to a named pipe both work.
