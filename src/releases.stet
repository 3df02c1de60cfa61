// Which builds each branch ships. A build is public once it has been released to any branch.
import error
import ./catalog { BuildId, Catalog, Release }

// Releasing a withdrawn build puts it back in its old turn, so it isn't offered as a downgrade.
pub fn release(edit catalog: Catalog, branch: Str, ids: [BuildId]) {
  claim keeps_turns(old catalog, catalog)

  _ = error.found(catalog.branches.get(branch))
  catalog.check_recorded(ids, "builds")
  for id in ids {
    invariant keeps_turns(old catalog, catalog)

    turn = catalog.releases.get((id, branch))?.turn
      else catalog.releases.all_by(it => it.in_turn).under((branch, id.package)).count()
    catalog.releases.put((id, branch), Release { turn })
  }
}

// A withdrawn build stays public, since people may have installed it.
pub fn withdraw(edit catalog: Catalog, branch: Str, ids: [BuildId]) {
  claim keeps_turns(old catalog, catalog)

  _ = error.found(catalog.branches.get(branch))
  for at, id in ids {
    invariant keeps_turns(old catalog, catalog)

    if not catalog.releases.update((id, branch), release => { release.is_withdrawn = true }) {
      missing = error.conflict("that build wasn't released to this branch", code: "not_released")
      fail error.with_field(missing, "builds[{at}]")
    }
  }
}

// Each release has the turn that it had, or is a new one of a recorded build to a recorded branch.
spec fn keeps_turns(before: Catalog, after: Catalog) -> Bool {
  every key: (BuildId, Text) {
    match before.releases.row(key) {
      some(was) => after.releases.row(key)?.turn == was.turn
      none => after.releases.row(key) is none
        or (before.builds.row(key.0) is not none and before.branches.row(key.1) is not none)
    }
  }
}

// Returns the package's latest release to the branch that hasn't been withdrawn.
pub fn current(catalog: Catalog, branch: Str, package: Str) -> BuildId? {
  for row in catalog.releases.all_by(it => it.in_turn).under((branch, package)).reversed() {
    if not row.value().is_withdrawn { return row.key().0 }
  }

  none
}

pub fn newest_first(catalog: Catalog, branch: Str, package: Str) -> List<(BuildId, Release)> {
  rows = catalog.releases.all_by(it => it.in_turn).under((branch, package)).reversed()
  rows.to_list().map((((id, _), release)) => (id, release))
}

pub fn is_public(catalog: Catalog, id: BuildId) -> Bool { catalog.releases.count_under(id) > 0 }
