# bpe

`bpe` is a byte-pair tokenizer, for someone who trains a small language model and needs a vocabulary made from their own text. You run `train` once to learn the vocabulary from your corpus. Then `encode` turns files of any size into token ids for the model, and `decode` turns ids back into the exact bytes.

## Getting started
Build the program with `stet build -o bpe`. This example learns three tokens, encodes a text with them, and decodes it again:

    $ printf 'low low low lower' > corpus.txt
    $ ./bpe train corpus.txt --vocab-size 259 -o merges.txt
    vocabulary: 259 tokens, from 3 merges
    $ cat merges.txt
    bpe vocabulary of 259 tokens
    256 108 111 "lo"
    257 256 119 "low"
    258 32 257 " low"
    $ ./bpe encode corpus.txt -m merges.txt -o ids.txt
    cache hit rate: 25.0% (1 of 4 words)
    compression: 2.83 bytes per token (17 bytes in 6 tokens)
    $ ./bpe decode ids.txt -m merges.txt
    low low low lower

A vocabulary starts with the 256 bytes, which have the ids 0 to 255 and count toward `--vocab-size`. Training then joins the most frequent pair of neighboring tokens into a new token, again and again. Each join is called a *merge*, and an earlier one has a lower *rank*. The merges are saved in order of rank, each with its id, the ids of its two parts and its bytes.

No token reaches across two words. A *word* is a run of letters, of digits, of other marks or of whitespace, and every byte above 127 counts as a letter. One space in front of letters, digits or marks goes with them, so `if  x1` has the four words "if", " ", " x" and "1". Words repeat, so `encode` keeps the ids of recent ones in a cache, and reports how often that helped.

## Files and options
`train` and `encode` take any number of files. With no file, a command reads standard input, and with no `-o`, it writes to standard output. Reports go to standard error.

| Option | For | Meaning |
|-|-|-|
| `--max-token-bytes N` | train | Limits a learned token to N bytes, or 256 by default. A pair that would make a longer one is passed over. |
| `--special TEXT` | train | Makes TEXT a special token, as "A folder of documents" shows below. Give it once for each. |
| `--end-with TEXT` | encode | Adds that special token's id after each file, or after standard input. |
| `--plain` | encode | Looks for no special text, so that input you don't trust can't make a special id. |
| `--skip-special` | decode | Leaves out the text of special tokens. |
| `--format text\|u16\|u32` | encode, decode | Chooses between an id on each line, which is the default, and little-endian integers. `numpy.memmap(path, dtype="<u2")` reads u16. |
| `--cache-entries N` | encode | Limits the cache to N words, or 250,000 by default. |
| `--cache-memory SIZE` | encode | Sets the cache's memory budget, which is 64M by default. 0 turns the cache off. |

An id in text may have at most 20 digits, counting leading zeros, and a longer one is refused as not a number. `--format u16` is refused for a vocabulary of more than 65,536 tokens, counting the special ones. A file of ids has no header or checksum, so `decode` may not notice that one is cut short, or that it's given the wrong format or merges.

`bpe` exits with 1 if it finds a file damaged or can't read or write one. It exits with 2 for a wrong command line, or if `-o` or standard output would change or remove one of its inputs. If an input is missing, nothing is written.

An interrupted run with `-o out` leaves what it had written in a hidden file, `.out.*~`, which the next save to `out` removes. To rescue it, give it as an input and send the output somewhere else.

## Tokens that aren't English
The merges are UTF-8, so you can read them and search them for words:

    $ printf '京京京 東京' | ./bpe train --vocab-size 264 | tail -n 4
    vocabulary: 264 tokens, from 8 merges
    260 259 157 " \xe6\x9d"
    261 260 177 " 東"
    262 261 257 " 東京"
    263 258 257 "京京京"

A whole character of two to four bytes is written as itself, unless it's in U+0080 to U+00A0, U+2000 to U+200F, U+2028 to U+202F or U+FEFF, which can't be seen or upset an editor. Those are written as `\x..`, and so are bytes that aren't a whole character within their token. Older merges, with every byte above 127 as `\x..`, still give the same ids.

## A folder of documents
A special token is one id wherever its text occurs, even inside a word, and training learns nothing from it. Special tokens come right after the merges, and count toward `--vocab-size`. This turns a folder into one u16 file, with an end after each document:

    $ mkdir docs
    $ printf 'low low' > docs/a.txt
    $ printf 'low low lower' > docs/b.txt
    $ ./bpe train docs/*.txt --vocab-size 260 --special '<|end|>' -o merges.txt
    vocabulary: 260 tokens, from 3 merges and 1 special token
    $ tail -n 1 merges.txt
    259 special "<|end|>"
    $ ./bpe encode docs/*.txt -m merges.txt --end-with '<|end|>' --format u16 -o ids.u16
    cache hit rate: 40.0% (2 of 5 words)
    compression: 2.22 bytes per token (20 bytes in 9 tokens)
    special tokens: 0 found, 2 added
    $ ./bpe decode ids.u16 -m merges.txt --format u16
    low low<|end|>low low lower<|end|>

Add `--plain` to `encode` if a document might quote `<|end|>`, and shouldn't end there.

**Don't use `-o` under `xargs`.** With too many files for one command line, `xargs` runs `bpe` several times, and each run replaces the last one's `-o`, with no warning. Redirect the output instead:

    $ find docs -name '*.txt' -print0 | sort -z |
        xargs -0 ./bpe encode -m merges.txt --end-with '<|end|>' --format u16 > ids
    cache hit rate: 40.0% (2 of 5 words)
    compression: 2.22 bytes per token (20 bytes in 9 tokens)
    special tokens: 0 found, 2 added

That works for `encode`, but `train` can't be run in parts.

## Time and memory
On 100 MB of source code, learning 50,000 tokens took about 2.5 s and 200 MB, encoding took about 2.5 s and 35 MB, and decoding took 0.4 s. Training holds each different word once, at 50 bytes or more for each of its bytes. Encoding holds the vocabulary, the cache and about 40 bytes for each byte of the longest word.

Encoding 60 MB took 1.4 s as one file, with or without three special tokens, and 1.6 s as 5,000 files. With 65,536 special tokens, a million of them in a row took about 1.5 s to train on and 1 s to encode. Looking for one takes longer the more bytes the text shares with it, but hardly depends on how many there are.

Words are never cut, but `--max-token-bytes` keeps a long one from making huge tokens. On 1 MB of random A, C, G and T on one line, learning 32,000 tokens took 0.6 s and 75 MB, and wrote 2.6 MB of merges. Encoding 24 bytes with those took 13 MB. With the limit raised to the line's length, the same training takes 1.8 GB and writes 590 MB.

## What's proved, and what's tested
These things are **proved** for any input, within the limits that follow the list:
- **The round trip.** Decoding what was encoded gives back the exact bytes, file after file, with nothing added but the text of `--end-with` after each. That holds for any vocabulary, in any format that has room for its ids, unless a read or a write fails. `--skip-special` leaves out the special tokens and nothing else.
- **Special tokens.** However many there are, the special text that starts first is found, or the longest if several start there, and the search goes on after it. Each one that's found becomes its id, and nothing else in the input gives a special id. Training learns nothing from a special text. With `--plain`, the ids are those of the merges alone, and none is special.
- **Saved merges.** Whatever bytes the tokens have, the file is valid UTF-8, with a heading and one line for each merge or special token. It shows each whole character of two to four bytes as itself, apart from the four ranges above, and every other byte above 127 as `\x..`. It reads back as the same vocabulary, and so does the older form, with every byte above 127 as `\x..`.
- **Damaged merges.** A file is refused unless it has as many tokens as its heading says, and each line is just as `train` writes it, or used to, apart from its line ending. An edit that leaves a valid file isn't noticed, such as changing a special token's text.
- **Words.** Each word is a whole run of letters, digits, marks or whitespace, except that the last space before one of the first three goes with it, and a special text ends the word before it. No word ends inside a UTF-8 character, unless a special text starts or ends there. Reading a large file in blocks changes none of its words or special texts.
- **Tokenizing.** In each word, the merge with the lowest rank is applied first, and the leftmost pair among equals, until no merge applies.
- **The cache.** A cached word gets exactly the ids that fresh tokenizing gives, and the cache never has more entries than allowed.
- **Training.** No learned token is longer than `--max-token-bytes`. Of the pairs that fit that limit, the most frequent is merged next, and a tie goes to the pair whose bytes sort first. Training stops early only when no pair that fits is left, and gives the true reason. No two learned tokens have the same bytes. With the same options, the same words give the same merges, whatever order the words come in.
- **Vocabularies.** No vocabulary, learned or loaded, merges a pair twice, and each merged token's id is greater than the ids of both its parts. The special tokens have the ids right after the last merge, and none is empty or repeated.

**The proofs have limits:**
- They say that an answer is right, but not that one comes. A run could still crash, run out of memory or be very slow.
- They assume that no input changes while it's read. If one is rewritten during a run, the run may use a mix of the old and new text without warning.
- They cover the work on each input, and not the commands around it. So it's only tested that:
  - each command reads the files that you name, in order, and uses the merges and the options that you give
  - the output has the bytes that were worked out, and no others
  - `encode` adds the id for `--end-with` after each file
  - `train` saves the special tokens that you give, within `--vocab-size`.
- Which bytes count as letters, digits, marks and whitespace is only tested too.

The compiler checks that files are only written through the save that `-o` uses. That the vocabulary fits the format is checked at run time, before each encoding.

These things are **only tested:**
- The cache keeps to its memory budget. Measured with budgets from 2M to 64M, it took at most three quarters of that. Encoding and decoding don't hold the whole input, even if it's all special texts. These tests need GNU time, and are skipped without it.
- A full cache drops the word that was used longest ago, the report has the right figures, and the messages are worded as they should be.
- Special texts are found quickly, with up to 300,000 special tokens.
- Ids that aren't numbers, have over 20 digits or aren't in the vocabulary are refused, and so is part of a u16 or u32. A wrong file of merges or ids is refused within a few megabytes of where it goes wrong, unless that's in a special token's line.
- Merges with CR LF line endings are accepted, and so are ids with any whitespace between them.
- `-o` leaves the old file or the whole new one after any failure or crash. It doesn't replace an input that's named or redirected, or remove an unfinished save that's an input.
- Nothing is printed into such an input, unless it's empty, and then `encode` doesn't read its own ids back. A missing input stops a run before it writes.

To check all this yourself, run `stet prove --thorough` and then `stet test --thorough --scripts`.
