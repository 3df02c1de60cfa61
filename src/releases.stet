// Which builds each branch ships. A build is public once it has been released to any branch.
import error
import ./catalog { BuildId, Catalog, Release }
import ./meaning { is_current, is_on_offer, is_released }

// Releasing a withdrawn build puts it back in its old turn, so it isn't offered as a downgrade.
pub fn release(edit catalog: Catalog, branch: Str, ids: [BuildId]) {
  claim keeps_turns(old catalog, catalog)
  claim succeeds
    == ((old catalog).branches.row(branch) is not none
      and every id in ids { (old catalog).builds.row(id) is not none })
  claim if succeeds {
    every id in ids { is_on_offer(catalog, branch, id) }
  }

  claim every key: (BuildId, Text) {
    (key.1 == branch and ids.has(key.0))
      or catalog.releases.row(key) == (old catalog).releases.row(key)
  }

  _ = error.found(catalog.branches.get(branch))
  catalog.check_recorded(ids, "builds")
  for id in ids {
    turn = catalog.releases.get((id, branch))?.turn
      else catalog.releases.all_by(it => it.in_turn).under((branch, id.package)).count()
    catalog.releases.put((id, branch), Release { turn })
  }
}

// A withdrawn build stays public, since people may have installed it.
pub fn withdraw(edit catalog: Catalog, branch: Str, ids: [BuildId]) {
  claim keeps_turns(old catalog, catalog)
  claim succeeds
    == ((old catalog).branches.row(branch) is not none
      and every id in ids { (old catalog).releases.row((id, branch)) is not none })
  claim if succeeds {
    every id in ids { not is_on_offer(catalog, branch, id) }
  }

  _ = error.found(catalog.branches.get(branch))
  for at, id in ids {
    if not catalog.releases.update((id, branch), release => { release.is_withdrawn = true }) {
      missing = error.conflict("that build wasn't released to this branch", code: "not_released")
      fail error.with_field(missing, "builds[{at}]")
    }
  }
}

// Each release has the turn that it had, or is a new one of a recorded build to a recorded branch.
spec fn keeps_turns(before: Catalog, after: Catalog) -> Bool {
  every key: (BuildId, Text) {
    match before.releases.row(key) {
      some(was) => after.releases.row(key)?.turn == was.turn
      none => after.releases.row(key) is none
        or (before.builds.row(key.0) is not none and before.branches.row(key.1) is not none)
    }
  }
}

// What a package is judged by on a branch. With nothing on offer, its users may have any of its
// releases there, which are listed newest first.
pub type Standing = current(BuildId) | pulled(List<BuildId>)

pub fn Standing.builds(self) -> List<BuildId> {
  match self {
    :current(id) => [id]
    :pulled(ids) => ids
  }
}

pub spec fn Standing.is_of(self, catalog: Catalog, branch: Str, package: Str) -> Bool {
  match self {
    :current(id) => id.package == package and is_current(catalog, branch, id)
    :pulled(ids) => (every id: BuildId {
      ids.has(id) == (id.package == package and catalog.releases.row((id, branch)) is not none)
    })
      and (every id in ids { not is_on_offer(catalog, branch, id) })
      and every j in 0..ids.size {
        every i in 0..j {
          meaning.turn(catalog, branch, ids[i]) >= meaning.turn(catalog, branch, ids[j])
        }
      }
  }
}

// Returns none if the package was never released to the branch.
pub fn standing(catalog: Catalog, branch: Str, package: Str) -> Standing? {
  claim if result is some(found) {
    found.is_of(catalog, branch, package)
  } else {
    every id: BuildId {
      id.package != package or catalog.releases.row((id, branch)) is none
    }
  }

  if current(catalog, branch, package) is some(id) { return :current(id) }
  released = newest_first(catalog, branch, package).map(((id, _)) => id)
  if released.is_empty() { none } else { :pulled(released) }
}

// Returns the package's latest release to the branch that hasn't been withdrawn.
pub fn current(catalog: Catalog, branch: Str, package: Str) -> BuildId? {
  claim if result is some(id) {
    id.package == package and is_current(catalog, branch, id)
  } else {
    every id: BuildId {
      id.package != package or not is_on_offer(catalog, branch, id)
    }
  }

  // A proof knows the order of a list of rows, but not of a loop over them. Few releases are
  // withdrawn, so the latest is read alone first.
  rows = catalog.releases.all_by(it => it.in_turn).under((branch, package)).reversed()
  ((latest, _), release) = try rows.limit(1).to_list().first()
  if not release.is_withdrawn { return latest }
  newest_first(catalog, branch, package).first_where(((_, each)) => not each.is_withdrawn)?.0
}

pub fn newest_first(catalog: Catalog, branch: Str, package: Str) -> List<(BuildId, Release)> {
  claim are_releases_of(catalog, branch, package, result)
  claim every j in 0..result.size {
    every i in 0..j { result[i].1.turn >= result[j].1.turn }
  }

  rows = catalog.releases.all_by(it => it.in_turn).under((branch, package)).reversed()
  rows.to_list().map((((id, _), release)) => (id, release))
}

pub spec fn are_releases_of(
  catalog: Catalog,
  branch: Str,
  package: Str,
  listed: [(BuildId, Release)],
) -> Bool {
  (every (id, release) in listed {
    id.package == package and catalog.releases.row((id, branch)) == release
  })
    and every id: BuildId {
      if id.package == package and catalog.releases.row((id, branch)) is not none {
        any row in listed { row.0 == id }
      }
    }
}

pub fn is_public(catalog: Catalog, id: BuildId) -> Bool {
  claim result == is_released(catalog, id)

  catalog.releases.count_under(id) > 0
}
