// Choosing which update to suggest. `statuses` has a list for each published flaw, which gives
// each build's status by its position.
import ./lineage { Status }

// Returns the safe candidate with the fewest flaws. Of those that tie, it's the first.
pub fn choose(statuses: [List<Status>], installed: Size, candidates: [Size]) -> Size? {
  require statuses.all(flaw => installed < flaw.size and candidates.all(each => each < flaw.size))

  // The user never gets a flaw that they don't have now, and always loses one.
  claim if result is some(chosen) {
    candidates.has(chosen) and helps(statuses, installed, chosen)
  }

  // No helpful update is passed over, unless it's for one that leaves no more flaws.
  claim every candidate in candidates {
    if helps(statuses, installed, candidate) {
      result is some(chosen) and flaws_in(statuses, chosen) <= flaws_in(statuses, candidate)
    }
  }

  candidates
    .filter(candidate => is_improvement(statuses, installed, candidate))
    .min_by(candidate => statuses.count(flaw => flaw[candidate] is :affected))
}

fn is_improvement(statuses: [List<Status>], installed: Size, candidate: Size) -> Bool {
  statuses.all(flaw => flaw[installed] is :affected or flaw[candidate] is not :affected)
    and statuses.any(flaw => flaw[installed] is :affected and flaw[candidate] is not :affected)
}

spec fn helps(statuses: [List<Status>], installed: Int, update: Int) -> Bool {
  adds_flaw = any flaw in statuses {
    flaw[update] is :affected and flaw[installed] is not :affected
  }

  removes_flaw = any flaw in statuses {
    flaw[installed] is :affected and flaw[update] is not :affected
  }

  removes_flaw and not adds_flaw
}

spec fn flaws_in(statuses: [List<Status>], build: Int) -> Int {
  statuses.count(flaw => flaw[build] is :affected)
}
