// How often each pair of tokens occurs, and where.
import ./vocabulary { Pair }

// `word` is an index in the list of different words, and `at` is a position in its chain.
pub data Place { word: Size, at: Int }

// `count` is exact, but `places` still lists those that the pair has since left.
type Occurrences { count: Int = 0, places: List<Place> = [] }

// `pairs` has just the pairs that occur now, and `fresh` has those that aren't queued yet.
pub type Tally { pairs: Map<Pair, Occurrences>, pub readonly fresh: Set<Pair> }
  claim every _, occurrences in @pairs { occurrences.count > 0 }

pub fn Tally.new() -> Tally {
  claim every pair: Pair { result.count(pair) == 0 }

  Tally { pairs: Map(), fresh: Set() }
}

pub fn Tally.count(self, pair: Pair) -> Int {
  claim result >= 0

  if @pairs.get(pair) is some(occurrences) { occurrences.count } else { 0 }
}

pub fn Tally.is_empty(self) -> Bool {
  claim result == every pair: Pair { @count(pair) == 0 }

  @pairs.is_empty()
}

pub spec fn Tally.lists(self, pair: Pair, place: Place) -> Bool {
  @pairs.get(pair) is some(occurrences) and occurrences.places.has(place)
}

// Counts a pair, if there is one, at a place in a word that occurs `times` times.
pub fn Tally.add(edit self, found: Pair?, place: Place, times: Int) {
  proved require times > 0
  claim every pair: Pair {
    @count(pair) == (old self).count(pair) + if found == pair { times } else { 0 }
  }

  claim if found is some(pair) { @lists(pair, place) }
  claim every pair: Pair {
    every other: Place {
      if (old self).lists(pair, other) { @lists(pair, other) }
    }
  }

  claim every pair: Pair {
    @fresh.has(pair) == ((old @fresh).has(pair) or (found == pair and (old self).count(pair) == 0))
  }

  pair = found else return
  edit occurrences = @pairs.get_or_insert(pair, Occurrences {})
  if occurrences.count == 0 { @fresh.add(pair) }
  occurrences.count += times
  occurrences.places.push(place)
}

pub fn Tally.subtract(edit self, lost: Pair?, times: Int) {
  proved require if lost is some(pair) { 0 < times <= @count(pair) }
  claim every pair: Pair {
    @count(pair) == (old self).count(pair) - if lost == pair { times } else { 0 }
  }

  claim every pair: Pair {
    every other: Place {
      if (old self).lists(pair, other) and @count(pair) > 0 { @lists(pair, other) }
    }
  }

  claim identical(@fresh, old @fresh)

  pair = lost else return
  edit occurrences = @pairs[pair]
  occurrences.count -= times
  if occurrences.count == 0 { @pairs.swap_remove(pair) }
}

// Removes and returns a pair's places, and leaves its count.
pub fn Tally.take_places(edit self, taken: Pair) -> List<Place> {
  claim every pair: Pair { @count(pair) == (old self).count(pair) }
  claim every pair: Pair {
    every place: Place {
      if (old self).lists(pair, place) {
        if pair == taken { result.has(place) } else { @lists(pair, place) }
      }
    }
  }

  replace(edit @pairs[taken].places, [])
}

pub fn Tally.take_fresh(edit self) -> Set<Pair> {
  claim identical(result, old @fresh) and @fresh.is_empty()
  claim every pair: Pair { @count(pair) == (old self).count(pair) }
  claim every pair: Pair {
    every place: Place { @lists(pair, place) == (old self).lists(pair, place) }
  }

  replace(edit @fresh, Set())
}
