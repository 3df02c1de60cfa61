// Sets of flaws. A flaw is known by its place in the list that's being swept, and not by its
// advisory's number. Most builds have the same flaws as many others, so each set is kept once, and
// is known by its own place in a FlawSets.
import bitset { BitSet }

pub const empty: Size = 0

pub type FlawSets { pub readonly members: List<BitSet>, places: Map<List<u64>, Size> }
  claim @members.size > 0 and every flaw: Int { not @members[empty].has(flaw) }
  claim every _, place in @places { place < @members.size }

pub fn FlawSets.new() -> FlawSets {
  FlawSets { members: [BitSet()], places: Map.of_pairs([(copy BitSet().key(), empty)]) }
}

// Every set that there was is still there, and unchanged.
pub spec fn FlawSets.adds_to(self, before: FlawSets) -> Bool {
  before.members.size <= @members.size
    and every at in 0..before.members.size { identical(@members[at], before.members[at]) }
}

// Returns the set's place, which is an old one if it's already here.
pub fn FlawSets.add(edit self, take flaws: BitSet) -> Size {
  claim @adds_to(old self) and result < @members.size
  claim every flaw: Int { @members[result].has(flaw) == (old flaws).has(flaw) }

  // A proof doesn't know that equal keys mean equal sets, so the sets are compared too.
  if @places.get(flaws.key()) is some(known)
      and @members[known].has_all(flaws)
      and flaws.has_all(@members[known]) {
    return known
  }

  @places[flaws.key()] = @members.size
  @members.push(flaws)
  @members.size - 1
}

pub fn FlawSets.union(edit self, one: Size, other: Size) -> Size {
  proved require one < @members.size and other < @members.size
  claim @adds_to(old self) and result < @members.size
  claim every flaw: Int {
    @members[result].has(flaw) == (@members[one].has(flaw) or @members[other].has(flaw))
  }

  if one == other or other == empty { return one }
  if one == empty { return other }
  var both = copy @members[one]
  both.add_all(@members[other])
  @add(both)
}

pub fn FlawSets.without(edit self, set: Size, removed: BitSet) -> Size {
  proved require set < @members.size
  claim @adds_to(old self) and result < @members.size
  claim every flaw: Int {
    @members[result].has(flaw) == (@members[set].has(flaw) and not removed.has(flaw))
  }

  var rest = copy @members[set]
  rest.remove_all(removed)
  @add(rest)
}
