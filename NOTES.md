# Notes

## Open questions about the spec
None.

## Rules that must always hold
1. Decoding my ids without `--skip-special` gives back my exact bytes, whatever they were, file after file, with nothing added but the text of `--end-with` after each.
2. In each word, the merge with the lowest rank is applied first, and the leftmost pair goes first among equals.
3. A word from the cache gets exactly the ids that it would get without the cache.
4. The cache stays within the entries and the memory that I allowed it.
5. Training never learns a token longer than my limit, or anything from a special text. The same corpus, special tokens and limit always give the same merges: the most frequent pair that fits is next, and a tie goes to the pair whose bytes sort first.
6. No pair is merged twice, and a merged token's id is greater than the ids of both its parts.
7. A run that fails never leaves me half of a file that `-o` saves, and if one of my files can't be read, it saves nothing. Standard output isn't saved but written as it's ready, and so is an `-o` that's a pipe, a device or /dev/fd/N.
8. No run changes or removes a file that I named or redirected as its input, however many there are, whether it writes by `-o` or to standard output, and no run reads its own output as an input. This can't cover the file behind a pipe, one that `>` has emptied before the run starts, or standard error, as in `2>> corpus`.
9. A special id appears exactly where its text was found or `--end-with` put it, however large the file and however many special tokens there are. With `--plain`, no input can produce one.
10. Whatever bytes the tokens have, saved merges are valid UTF-8 with one line for each token, and always read back as exactly the vocabulary that was learned. So they give the same ids as before, even the older ones that have every byte above 127 as `\x..`.
11. Ids that `bpe` saved always read, and a file that plainly isn't ids or merges is refused without being read to its end.

## Other rules that a user would notice
### Training
- In a tie, the left tokens' bytes are compared, and then the right tokens'. So ("a", "z") goes before ("ab", "c"), although "az" sorts after "abc".
- Overlapping pairs all count, so "aaa" counts ("a", "a") twice, although only the left one is merged. A pair that occurs just once is merged like any other.
- The end of each file ends a word, so no pair, token or special text spans two files.
- If training stops early, `train` saves the smaller vocabulary and exits with 0.
- `--max-token-bytes` is a whole number of 1 or more, and like other numbers it has to fit in a signed 64-bit integer. It doesn't limit special tokens. The merges file doesn't record it, and `encode` and `decode` accept tokens of any length.

### Special tokens
- The text on each side of a special text is treated like a file of its own, so a space just before one stays in the text before it.
- The TEXT of `--special` and `--end-with` is the next argument's exact bytes, even if it starts with a dash or isn't UTF-8.
- Special tokens get their ids in the order given, with no gap if training stops early. An empty or repeated one, or a `--vocab-size` with no room for them, is a wrong command line.
- `--end-with` adds its id even with `--plain`, and even if the file is empty or already ends that way. A TEXT that isn't a special token of the merges is a wrong command line, and nothing is written.

### Files of merges and ids
- In the merges, overlong forms, surrogates and anything above U+10FFFF aren't characters. The four ranges that stay as `\x..` are final, so other characters that can't be seen, such as U+00AD and U+3000, are written as themselves.
- A merges file may mix lines of the older form with newer ones, but a line that shows only some of the characters that it could is damaged. So is a file with an empty or repeated special token, or a merge after one. A byte-order mark and a missing last newline are accepted.
- A wrong file is refused within about a megabyte of where it goes wrong, and for merges the message has the line's number. Only a line that begins as a special token's, with the next id and a quote, may be read to its end first.
- Six bytes are whitespace, both in words and between ids: space, tab, LF, vertical tab, form feed and CR. The last id needs no newline, so a file that's cut inside "258" ends with the id 25.

### The cache and the report
- `--cache-memory` makes room for one word per 256 bytes and one id per 64, and a word with more ids than that is tokenized but not cached. Its K, M and G are powers of 1,024.
- The hit rate is the share of all words that were found in the cache. With no words it's 0.0%.
- `encode` has one cache and one report for all its files. Special ids count as tokens but not as words, and the bytes are those that were read. The report says that the input is empty only if no byte was read. If the merges have special tokens, its last line always counts those found and added.

### Inputs and the output
The merges count as an input here.
- An input that doesn't exist when the run starts is named, even a /dev/fd/N that wasn't passed. If the output would also spoil another input, that's what is reported.
- `-o /dev/stdout` and `-o /dev/fd/1` are the same as no `-o`. A terminal, /dev/null or a socket can be both an input and `-o`.
- If the result would go to standard output, and that's both an input and a pipe or a regular file, the run is refused before it reads anything. If standard error is that file too, as after `2>&1`, it says nothing.
- An empty file is let through, so that `bpe train *.txt --vocab-size 259 > merges.txt` can be run twice. It counts as the empty input that it was when the run began, and `--end-with` still adds an end for it.
- An input that's an unfinished save to `-o` is refused as one, whether it's named, reached by a symbolic link or redirected, and nothing is written or removed. A hard link to it can be read, since that outlives it. Two outputs in one folder count as the same here if their names share about their first 220 bytes.
