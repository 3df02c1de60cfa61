// Releasing a draft's staged builds, in the change that publishes it.
import error
import ./catalog { BuildId, Catalog }
import ./meaning { is_on_offer }
import ./readiness
import ./releases
import ./staging { Plan, Staged }

// Releases the ready builds, or refuses and releases none if any entry blocks.
pub fn release(edit catalog: Catalog, plan: Plan) {
  claim if are_unblocked(old catalog, plan) { succeeds }
  claim if fails { identical(catalog, old catalog) }
  claim if succeeds { are_released_safely(old catalog, catalog, plan) }

  states = readiness.judge(catalog, plan)
  if states.find_where(state => state.blocks()) is some(at) {
    staging.refuse_entry(
      at,
      error.conflict("that build isn't ready, and the draft's status says why", code: "not_ready"),
    )
  }

  release_all(edit catalog, readiness.ready_entries(plan, states))
}

fn release_all(edit catalog: Catalog, entries: [Staged]) {
  claim are_added(old catalog, catalog, entries)

  for entry in entries {
    releases.release(edit catalog, entry.branch, [entry.id()]) catch _ {
      panic("a staged entry names no branch or no build")
    }
  }
}

// These entries are on offer, and no other release has changed.
spec fn are_added(before: Catalog, after: Catalog, entries: [Staged]) -> Bool {
  (every entry in entries {
    is_on_offer(after, entry.branch, entry.id())
      and before.branches.row(entry.branch) is not none
      and before.builds.row(entry.id()) is not none
  })
    and every key: (BuildId, Text) {
      after.releases.row(key) == before.releases.row(key)
        or any entry in entries { entry.is_for(key.1, key.0) }
    }
}

pub spec fn are_unblocked(catalog: Catalog, plan: Plan) -> Bool {
  every entry in plan.staged {
    meaning.is_unblocked(catalog, plan.advisory, plan.own, entry.branch, entry.id())
  }
}

// Every entry has been released. The only releases to change are new ones, of staged builds that
// were safe to release, and those are on offer.
pub spec fn are_released_safely(before: Catalog, after: Catalog, plan: Plan) -> Bool {
  (every entry in plan.staged { after.releases.row((entry.id(), entry.branch)) is not none })
    and every key: (BuildId, Text) {
      (id, branch) = key
      after.releases.row(key) == before.releases.row(key)
        or (before.releases.row(key) is none
          and before.branches.row(branch) is not none
          and before.builds.row(id) is not none
          and is_on_offer(after, branch, id)
          and (any entry in plan.staged { entry.is_for(branch, id) })
          and meaning.is_safe_to_release(before, plan.advisory, plan.own, branch, id))
    }
}
