# Notes

## Open questions about the spec
- **What is a word?** The spec doesn't say. Here it's a run of letters, of digits, of other marks or of whitespace, and one space in front of any but the last goes with it. Every byte above 127 counts as a letter. A change to this changes the ids that saved merges give.
- **Which pair's "bytes sort first"?** Here the left tokens' bytes are compared, and then the right tokens'. So ("a", "z") goes before ("ab", "c"), although "az" sorts after "abc".
- **Do overlapping pairs count?** Here they do, so "aaa" counts ("a", "a") twice, although only the left one is merged.
- **Is a pair that occurs just once worth a merge?** Here it is. Training stops short of the chosen size only when every word has become one token.

## Rules that must always hold
1. Decoding my ids gives back my exact bytes, whatever they were.
2. In each word, the merge with the lowest rank is applied first, and the leftmost pair goes first among equals.
3. A word from the cache gets exactly the ids that it would get without the cache.
4. The cache stays within the entries and the memory that I allowed it.
5. The same corpus always gives the same merges: the most frequent pair is next, and a tie goes to the pair whose bytes sort first.
6. No pair is merged twice, and a merged token's id is greater than the ids of both its parts.
7. A run that fails never leaves me half an output file, and no run overwrites its own input.
