// Choosing which update to suggest. A build is known here by its set of published flaws, and a flaw
// is serious if the user asked about flaws of its severity.
import bitset { BitSet }

// Returns the place of the safe candidate with the fewest serious flaws. Of those that tie, it's
// the first.
pub fn choose(serious: BitSet, installed: BitSet, candidates: [read BitSet]) -> Size? {
  // The user never gets any flaw that they don't have now, and always loses a serious one.
  claim if result is some(chosen) {
    chosen < candidates.size and helps(serious, installed, candidates[chosen])
  }

  // No helpful update is passed over, unless it's for one that leaves no more serious flaws.
  claim every candidate in candidates {
    if helps(serious, installed, candidate) {
      result is some(chosen)
        and candidates[chosen].count_shared(serious) <= candidate.count_shared(serious)
    }
  }

  var unwanted = copy installed
  unwanted.retain_all(serious)
  List
    .filled_by(candidates.size, at => Size(at))
    .filter(at => installed.has_all(candidates[at]) and not candidates[at].has_all(unwanted))
    .min_by(at => candidates[at].count_shared(serious))
}

pub spec fn helps(serious: BitSet, installed: BitSet, update: BitSet) -> Bool {
  (any flaw: Int {
    serious.has(flaw) and installed.has(flaw) and not update.has(flaw)
  }) and every flaw: Int { installed.has(flaw) or not update.has(flaw) }
}
