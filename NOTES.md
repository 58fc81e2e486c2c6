# Notes

## Open questions about the spec
None.

## Rules that must always hold
1. Decoding my ids without `--skip-special` gives back my exact bytes, whatever they were, file after file, with nothing added but the text of `--end-with` after each.
2. In each word, the merge with the lowest rank is applied first, and the leftmost pair goes first among equals.
3. A word from the cache gets exactly the ids that it would get without the cache.
4. The cache stays within the entries and the memory that I allowed it.
5. Training never learns a token longer than my limit. The same corpus, special tokens and limit always give the same merges: the most frequent pair that fits is next, and a tie goes to the pair whose bytes sort first.
6. No pair is merged twice, and a merged token's id is greater than the ids of both its parts.
7. A run that fails never leaves me half an output file, and if one of my files can't be read, `-o` saves nothing. No run changes or removes a file that I named or redirected as its input, however many there are, whether it writes by `-o` or to standard output, and no run reads its own output as an input.
8. Merges that I've already saved give the same ids as before, including those that have every byte above 127 as `\x..`.
9. A special id appears exactly where its text was found or `--end-with` put it, however large the file and however many special tokens there are. With `--plain`, no input can produce one.
10. Training learns nothing from a special text in the corpus.
11. Whatever bytes the corpus and the special tokens have, the merges that `train` writes are valid UTF-8, with one line for each token.
12. Those merges read back as exactly the vocabulary that was learned.
13. A file that plainly isn't ids or merges is refused without being read to its end, and merges and ids that `bpe` saved always read.

Rule 7's first sentence is about an `-o` that names a file. Standard output is written as it's ready, and so is an `-o` that's a pipe, a device or /dev/fd/N, so a run that fails may leave part of its output there. Its second can't see the file behind a pipe, or undo a `>` that has emptied an input before the run starts. It lets standard output be an input that's empty, so that `bpe train *.txt --vocab-size 259 > merges.txt` can be run twice. It doesn't cover standard error, so `2>> corpus` adds the report to the corpus.

## Other rules that a user would notice
- A word is a run of letters, of digits, of other marks or of whitespace, and one space in front of any but the last goes with it. Every byte above 127 counts as a letter. Words are never cut, however long they are.
- Special texts are found before words, anywhere in a file, even inside a word. The one that starts first wins, then the longest, and the search goes on after it. The text on each side is treated like a file of its own, so a space just before one stays in the text before it.
- The TEXT of `--special` and `--end-with` is the next argument's exact bytes, even if it starts with a dash or isn't UTF-8. `--max-token-bytes` doesn't limit it.
- Special tokens get the ids right after the last merge, in the order given, even if training stops early. An empty or repeated one, or a `--vocab-size` with no room for them, is a wrong command line.
- `--end-with` adds its id even with `--plain`, and even if the file is empty or already ends that way. A TEXT that isn't a special token of the merges is a wrong command line, and nothing is written.
- In a tie, the left tokens' bytes are compared, and then the right tokens'. So ("a", "z") goes before ("ab", "c"), although "az" sorts after "abc".
- Overlapping pairs all count, so "aaa" counts ("a", "a") twice, although only the left one is merged.
- A pair that occurs just once is merged like any other.
- The end of each file ends a word, so no pair, token or special text spans two files.
- If the corpus runs out of pairs, or only pairs that are too long are left, `train` saves the smaller vocabulary, says which it was and exits with 0.
- `--max-token-bytes` is a whole number of 1 or more, and like other numbers it has to fit in a signed 64-bit integer. The merges file doesn't record it, and `encode` and `decode` accept tokens of any length.
- Between the quotes of a merge or a special token, each whole UTF-8 character of two to four bytes is written as itself. Bytes above 127 that aren't part of a whole character within that token are written as `\x..`. Overlong forms, surrogates and anything above U+10FFFF aren't characters.
- The bytes of U+0080 to U+00A0, U+2000 to U+200F, U+2028 to U+202F and U+FEFF are written as `\x..` too. Those four ranges are final, so other characters that can't be seen, such as U+00AD and U+3000, are written as themselves.
- Each line of the merges has to be just as `train` writes it, or as it used to, with every byte above 127 as `\x..`. A file may have lines of both kinds. A line is damaged if it isn't UTF-8, shows another character than its token has, shows one that should be `\x..`, or shows only some of those that it could.
- A merges file is refused if it's cut short or any line disagrees with itself, or if it has an empty or repeated special token, or a merge after one. CR LF line endings, a byte-order mark and a missing last newline are accepted.
- A wrong file of merges or ids is refused within about a megabyte of where it goes wrong, and for merges the message has the line's number. Only a line that begins as a special token's, with the next id and a quote, may be read to its end first.
- A terminal, /dev/null or a socket can be both an input and `-o`.
- If an input or the merges doesn't exist when the run starts, the run names it and exits with 1 before anything is written, even to standard output. That includes a /dev/fd/N that wasn't passed. If the output would also spoil another input, that's what is reported.
- If the result would go to standard output, and that's a pipe, or a regular file that isn't empty, and is also an input or the merges, the run says so and exits with 2 before it reads anything. If standard error is that file too, as after `2>&1`, it exits with 2 and says nothing.
- An empty input that's also standard output is let through, and counts as the empty file that it was when the run began. So `encode` never reads its own ids, and `--end-with` still adds an end for that file.
- `-o /dev/stdout` and `-o /dev/fd/1` are the same as no `-o`.
- `--format u16` is refused for a vocabulary of more than 65,536 tokens, counting the special ones.
- A file of ids is just the ids, with no header, so that a training script can map it.
- `decode` has to be given the format and the merges that `encode` had. It refuses an id that the vocabulary lacks, text that isn't a number, and a u16 or u32 that's cut short.
- When ids are read as text, any of the six bytes that are whitespace in words can separate them: space, tab, LF, vertical tab, form feed and CR. The last id needs no newline. So a file that's cut inside "258" ends with the id 25.
- The cache drops the word that was used longest ago. `--cache-memory` makes room for one word per 256 bytes and one id per 64, and a word with more ids than that is tokenized but not cached.
- The hit rate is the share of all words that were found in the cache. With no words it's 0.0%.
- `encode` has one cache and one report for all its files. Special ids count as tokens but not as words, and the bytes are those that were read. The report says that the input is empty only if no byte was read. If the merges have special tokens, its last line always counts those found and added.
- K, M and G in `--cache-memory` are powers of 1,024.
- A run that's killed may leave a hidden temporary file beside its output, which the next save to that name removes. If that file is an input or the merges, whether it's named, reached by a symbolic link or redirected, the run calls it an unfinished save and exits with 2, and writes and removes nothing. It can be read when the output goes elsewhere, or through a hard link, which outlives it. Two outputs in one folder count as the same here if their names share about their first 220 bytes.
