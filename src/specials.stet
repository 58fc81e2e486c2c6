// Special texts, such as "<|end|>", each of which is one token wherever it occurs.
//
// This is the search for them. special_rule.stet says what it has to find.
import ./prefix_tree { PrefixTree }
import ./special_rule { can_cut, longest_at, next_start, occurs_at }
import ./words

part proofs/specials

// Three indexes of `texts` keep the search quick. At each place in the input it uses them in turn,
// and each one is there for a case that the others are slow at:
// 1. `could_start` rules out most places with one lookup. Without it, tokens such as "<|1|>" would
//    be tried at every "<p>" in a page of HTML.
// 2. `starting_with` gives the texts that start with that byte. A few of them are tried one by one,
//    which for three is about twice as quick as the tree.
// 3. `tree` is used if there are more than `max_tried`, since its time hardly depends on how many
//    there are. It also finds a whole text, for `index_of`.
pub type Specials {
  pub readonly texts: List<List<u8>>,
  max_size: Size = 0,
  // For each two bytes, whether a text could start with them.
  could_start: List<Bool>,
  // For each byte, the indexes of the texts that start with it.
  starting_with: List<List<Size>>,
  tree: PrefixTree,
}
  // None is empty or repeated.
  claim every text in @texts { text.size > 0 }
  claim every later in 0..@texts.size {
    every earlier in 0..later { @texts[earlier] != @texts[later] }
  }
  // The other fields follow from `texts`.
  claim every text in @texts { text.size <= @max_size }
  claim @max_size == 0 or any text in @texts { text.size == @max_size }
  claim @tree.texts == @texts
  claim @starting_with.size == 256
  claim every index, text in @texts { @starting_with[text[0]].has(index) }
  claim every indexes in @starting_with {
    every index in indexes { index < @texts.size }
  }
  claim @could_start.size == 256 * 256
  claim every text in @texts {
    every key in 256 * text[0]..256 * text[0] + 256 {
      @could_start[key] or (text.size > 1 and key != 256 * text[0] + text[1])
    }
  }

pub table SpecialError | message: LogLine {
  empty                | "a special token can't be empty"
  repeated             | "a special token is repeated"
}

pub fn Specials.new() -> Specials {
  claim result.texts.is_empty()

  Specials {
    texts: [],
    could_start: List.filled(256 * 256, false),
    starting_with: List.filled(256, List<Size>()),
    tree: PrefixTree.new(),
  }
}

// Returns where this is in `texts`, if it's one of them.
pub fn Specials.index_of(self, text: [u8]) -> Size? {
  claim (result is not none) == @texts.has(text)
  claim if result is some(index) { index < @texts.size and @texts[index] == text }

  index = try @tree.longest_start(text)
  if @texts[index].size == text.size { index } else { none }
}

pub fn Specials.add(edit self, text: [u8]) {
  claim fails == (text.is_empty() or (old @texts).has(text))
  claim @texts == if succeeds { old @texts + [text] } else { old @texts }

  if text.is_empty() { fail SpecialError.empty }
  if @index_of(text) is not none { fail SpecialError.repeated }

  row = 256 * Int(text[0])
  if text.size == 1 {
    @could_start[row..row + 256].fill(true)
  } else {
    @could_start[row + text[1]] = true
  }

  @max_size = max(@max_size, text.size)
  @tree.add(text, @texts.size)
  @starting_with[text[0]].push(@texts.size)
  @texts.push(text)
}

// Trying this many texts in turn is quicker than going down the tree.
const max_tried = 16

// Returns the index of the longest text that starts at `at`.
fn Specials.best_match(self, text: [u8], at: Size) -> Size? {
  require at < text.size
  claim result == longest_at(@texts, text, at)

  candidates = @starting_with[text[at]]
  if candidates.size > max_tried { return @tree.longest_start(text[at..]) }

  var best: Size? = none, best_size = 0
  for done, index in candidates {
    invariant if best is some(chosen) {
      chosen < @texts.size
        and occurs_at(text, @texts[chosen], at)
        and best_size == @texts[chosen].size
    } else {
      best_size == 0
    }

    invariant every other in candidates[..done] {
      not occurs_at(text, @texts[other], at) or @texts[other].size <= best_size
    }

    special = @texts[index]
    if special.size > best_size and text[at..].starts_with(special) {
      (best, best_size) = (index, special.size)
    }
  }

  best
}

// The special text `texts[index]` was found at `start..end`.
pub data Found { index: Size, start: Size, end: Size }

// Returns the special text that starts first, and the longest of those that start there.
pub fn Specials.find(self, text: [u8]) -> Found? {
  spec start = next_start(@texts, text, 0)
  claim if result is some(found) {
    found.start == start
      and longest_at(@texts, text, start) == found.index
      and found.end == start + @texts[found.index].size
  } else {
    start == text.size
  }

  if @texts.is_empty() { return none }

  for at in 0..text.size {
    if at + 1 < text.size and not @could_start[256 * Int(text[at]) + text[at + 1]] { continue }
    if @best_match(text, at) is some(index) {
      return Found { index, start: at, end: at + @texts[index].size }
    }
  }

  none
}

// Returns how much of `text` is whole words and special texts, whatever bytes may follow it.
pub fn Specials.whole_size(self, text: [u8]) -> Size {
  claim result <= text.size
  claim every rest: List<u8> { can_cut(@texts, text + rest, result) }

  // From here on, the bytes that follow could complete a special text, or a longer one.
  unsure = text.size - @max_size
  var at: Size = 0
  while @find(text[at..]) is some(found) and at + found.start < unsure {
    // Whatever follows, a special text ends at `at`, or the text starts there.
    invariant at <= text.size and every rest: List<u8> { is_fresh_start(@texts, text + rest, at) }

    prove every rest: List<u8> { is_fresh_start(@texts, text + rest, at + found.end) } by {
      sure_special_stays(@texts, text, rest, at, unsure)
    }

    at += found.end
  }

  size = words.whole_size(text[at..max(at, unsure)])
  prove every rest: List<u8> { can_cut(@texts, text + rest, at + size) } by {
    sure_words_stay(@texts, text, rest, at, unsure, size)
  }

  at + size
}
