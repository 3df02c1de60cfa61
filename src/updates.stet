// Choosing which update to suggest.
import ./lineage { Status }

// `statuses` has a list for each published flaw, which gives each build's status by its position.
pub type Assessment { pub readonly statuses: List<List<Status>>, flaw_counts: List<Int> }
  claim every flaw in @statuses { flaw.size == @flaw_counts.size }
  claim every build, count in @flaw_counts { count == flaws_in(@statuses, build) }

pub fn Assessment.new(build_count: Size, take statuses: List<List<Status>>) -> Assessment {
  require statuses.all(flaw => flaw.size == build_count)
  claim result.statuses == old statuses

  flaw_counts =
    List.filled_by(build_count, build => statuses.count(flaw => flaw[build] is :affected))
  Assessment { statuses, flaw_counts }
}

// Returns the safe candidate with the fewest flaws. Of those that tie, it's the first.
pub fn Assessment.choose(self, installed: Size, candidates: [Size]) -> Size? {
  require installed < @flaw_counts.size and candidates.all(each => each < @flaw_counts.size)

  // The user never gets a flaw that they don't have now, and always loses one.
  claim if result is some(chosen) {
    candidates.has(chosen) and helps(@statuses, installed, chosen)
  }

  // No helpful update is passed over, unless it's for one that leaves no more flaws.
  claim every candidate in candidates {
    if helps(@statuses, installed, candidate) {
      result is some(chosen) and flaws_in(@statuses, chosen) <= flaws_in(@statuses, candidate)
    }
  }

  // A kernel has thousands of candidates and of flaws, so each flaw's list is read once at most.
  // One that adds no flaw removes one just if it has fewer.
  var safe = candidates.filter(each => @flaw_counts[each] < @flaw_counts[installed])
  for done, flaw in @statuses {
    invariant every each: Size {
      safe.has(each)
        == (candidates.has(each)
          and @flaw_counts[each] < @flaw_counts[installed]
          and not adds_flaw(@statuses[..done], installed, each))
    }

    if flaw[installed] is not :affected { safe.retain(each => flaw[each] is not :affected) }
  }

  safe.min_by(each => @flaw_counts[each])
}

pub spec fn helps(statuses: [List<Status>], installed: Int, update: Int) -> Bool {
  removes_flaw = any flaw in statuses {
    flaw[installed] is :affected and flaw[update] is not :affected
  }

  removes_flaw and not adds_flaw(statuses, installed, update)
}

spec fn adds_flaw(statuses: [List<Status>], installed: Int, update: Int) -> Bool {
  any flaw in statuses {
    flaw[update] is :affected and flaw[installed] is not :affected
  }
}

spec fn flaws_in(statuses: [List<Status>], build: Int) -> Int {
  statuses.count(flaw => flaw[build] is :affected)
}
