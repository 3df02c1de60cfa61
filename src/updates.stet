// Choosing which update to suggest.
import ./lineage { Status }

// `statuses` has a list for each published flaw, which gives each build's status by its position.
pub type Assessment { pub readonly statuses: List<List<Status>>, flaw_counts: List<Int> }
  claim every flaw in @statuses { flaw.size == @flaw_counts.size }
  claim every build, count in @flaw_counts { count == flaws_in(@statuses, build) }

pub fn Assessment.new(build_count: Size, take statuses: List<List<Status>>) -> Assessment {
  require statuses.all(flaw => flaw.size == build_count)
  claim result.statuses == old statuses

  flaw_counts =
    List.filled_by(build_count, build => statuses.count(flaw => flaw[build] is :affected))
  Assessment { statuses, flaw_counts }
}

// Returns the safe candidate with the fewest flaws. Of those that tie, it's the first.
pub fn Assessment.choose(self, installed: Size, candidates: [Size]) -> Size? {
  require installed < @flaw_counts.size and candidates.all(each => each < @flaw_counts.size)

  // The user never gets a flaw that they don't have now, and always loses one.
  claim if result is some(chosen) {
    candidates.has(chosen) and helps(@statuses, installed, chosen)
  }

  // No helpful update is passed over, unless it's for one that leaves no more flaws.
  claim every candidate in candidates {
    if helps(@statuses, installed, candidate) {
      result is some(chosen) and flaws_in(@statuses, chosen) <= flaws_in(@statuses, candidate)
    }
  }

  // A kernel has thousands of candidates and of flaws, so only those that could win are compared.
  var best: Size? = none
  for candidate in candidates {
    if best is some(leader) and @flaw_counts[leader] <= @flaw_counts[candidate] { continue }
    if is_improvement(@statuses, installed, candidate) { best = candidate }
  }

  best
}

fn is_improvement(statuses: [List<Status>], installed: Size, candidate: Size) -> Bool {
  statuses.any(flaw => flaw[installed] is :affected and flaw[candidate] is not :affected)
    and statuses.all(flaw => flaw[installed] is :affected or flaw[candidate] is not :affected)
}

pub spec fn helps(statuses: [List<Status>], installed: Int, update: Int) -> Bool {
  adds_flaw = any flaw in statuses {
    flaw[update] is :affected and flaw[installed] is not :affected
  }

  removes_flaw = any flaw in statuses {
    flaw[installed] is :affected and flaw[update] is not :affected
  }

  removes_flaw and not adds_flaw
}

spec fn flaws_in(statuses: [List<Status>], build: Int) -> Int {
  statuses.count(flaw => flaw[build] is :affected)
}
