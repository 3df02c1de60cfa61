// Choosing which update to suggest.
import ./lineage { Status }

// A published flaw, with each build's status by its position. It's serious if the user asked about
// flaws of its severity.
pub data TracedFlaw { is_serious: Bool, statuses: List<Status> }

pub type Assessment { pub readonly flaws: List<TracedFlaw>, serious_counts: List<Int> }
  claim every flaw in @flaws { flaw.statuses.size == @serious_counts.size }
  claim every build, count in @serious_counts { count == serious_flaws_in(@flaws, build) }

pub fn Assessment.new(build_count: Size, take flaws: List<TracedFlaw>) -> Assessment {
  require flaws.all(flaw => flaw.statuses.size == build_count)
  claim result.flaws == old flaws

  serious_counts = List.filled_by(build_count, build => {
    flaws.count(flaw => flaw.is_serious and flaw.statuses[build] is :affected)
  })

  Assessment { flaws, serious_counts }
}

// Returns the safe candidate with the fewest serious flaws. Of those that tie, it's the first.
pub fn Assessment.choose(self, installed: Size, candidates: [Size]) -> Size? {
  require installed < @serious_counts.size and candidates.all(each => each < @serious_counts.size)

  // The user never gets any flaw that they don't have now, and always loses a serious one.
  claim if result is some(chosen) { candidates.has(chosen) and helps(@flaws, installed, chosen) }

  // No helpful update is passed over, unless it's for one that leaves no more serious flaws.
  claim every candidate in candidates {
    if helps(@flaws, installed, candidate) {
      result is some(chosen)
        and serious_flaws_in(@flaws, chosen) <= serious_flaws_in(@flaws, candidate)
    }
  }

  // A kernel has thousands of candidates and of flaws, so each flaw's list is read once at most.
  // One that adds no flaw removes a serious one just if it has fewer of those.
  var safe = candidates.filter(each => @serious_counts[each] < @serious_counts[installed])
  for done, flaw in @flaws {
    invariant every each: Size {
      safe.has(each)
        == (candidates.has(each)
          and @serious_counts[each] < @serious_counts[installed]
          and not adds_flaw(@flaws[..done], installed, each))
    }

    statuses = flaw.statuses
    if statuses[installed] is not :affected { safe.retain(each => statuses[each] is not :affected) }
  }

  safe.min_by(each => @serious_counts[each])
}

pub spec fn helps(flaws: [TracedFlaw], installed: Int, update: Int) -> Bool {
  removes_serious_flaw = any flaw in flaws {
    flaw.is_serious
      and flaw.statuses[installed] is :affected
      and flaw.statuses[update] is not :affected
  }

  removes_serious_flaw and not adds_flaw(flaws, installed, update)
}

spec fn adds_flaw(flaws: [TracedFlaw], installed: Int, update: Int) -> Bool {
  any flaw in flaws {
    flaw.statuses[update] is :affected and flaw.statuses[installed] is not :affected
  }
}

spec fn serious_flaws_in(flaws: [TracedFlaw], build: Int) -> Int {
  flaws.count(flaw => flaw.is_serious and flaw.statuses[build] is :affected)
}
