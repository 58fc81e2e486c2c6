# bpe

A byte-pair tokenizer. It learns merges from your corpus, turns files of any size into token ids, and turns the ids back into the exact bytes.

Build it with `stet build -o bpe`, and then:

    $ printf 'low low low lower' > corpus.txt
    $ ./bpe train corpus.txt --vocab-size 259 -o merges.txt
    vocabulary: 259 tokens, from 3 merges
    $ cat merges.txt
    bpe vocabulary of 259 tokens
    256 108 111 "lo"
    257 256 119 "low"
    258 32 257 " low"
    $ ./bpe encode corpus.txt -m merges.txt -o ids.txt
    cache hit rate: 25.0% (1 of 4 words)
    compression: 2.83 bytes per token (17 bytes in 6 tokens)
    $ ./bpe decode ids.txt -m merges.txt
    low low low lower

Ids 0 to 255 are the bytes, and count toward `--vocab-size`. The merges are listed in order of rank, each with its id, the ids of its two parts and its bytes. `train` takes any number of files. With no file, a command reads standard input, and with no `-o`, it writes to standard output. Reports go to standard error.

| Option | For | Meaning |
|-|-|-|
| `--format text\|u16\|u32` | encode, decode | An id on each line, which is the default, or little-endian integers, as `numpy.memmap(path, dtype="<u2")` reads for u16 |
| `--cache-entries N` | encode | The most words to cache: 250,000 by default |
| `--cache-memory SIZE` | encode | The cache's memory budget: 64M by default, and 0 turns the cache off |

It exits with 1 if a file is damaged or can't be read or written, and with 2 for a wrong command line.

## Time and memory
On 207 MB of source code, learning 50,000 tokens took 6 s and 350 MB, encoding took 6 s and 56 MB, and decoding took under 3 s. Training holds each different word once, at 50 bytes or more for each of its bytes. Encoding holds the vocabulary, the cache and about 40 bytes for each byte of the longest word. Words are never cut, so break up data such as DNA into lines: when training has nothing left but one huge word, it learns ever longer pieces of it, and a 100 KB word made 300 MB of merges.

## What's proved, and what's tested
**Proved,** for any vocabulary and any block of bytes, whenever the call returns:
- Decoding the ids gives back the exact bytes.
- In each word, the merge with the lowest rank is applied first, and the leftmost pair among equals, until no merge applies.
- A cached word gets exactly the ids that fresh tokenizing gives, and the cache never has more entries than allowed.
- No vocabulary, whether learned or loaded, merges a pair twice, and each merged token's id is greater than the ids of both its parts. That the trainer never proposes such a merge is checked at run time, on every merge.

**Only tested:**
- Training picks the most frequent pair, with ties going to the bytes that sort first, whatever the order of the files. It's compared with a plain version.
- Where words end, reading a file in blocks, and writing and reading the files of merges and ids.
- The cache's memory budget, by measuring real runs, and the figures in the report.
- `-o` leaves the old file or the whole new one after any failure or crash, and never replaces an input.
