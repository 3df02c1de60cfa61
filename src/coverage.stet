// How far one advisory's flaw reaches, and which supported branches still lack a fix.
part proofs/coverage

import json { Json }
import ./advisory { Advisory }
import ./catalog { BuildId, Catalog }
import ./family { Family }
import ./lineage { Status }
import ./meaning { is_affected, is_current, is_sole_current, is_status_of, takes_from }
import ./releases

pub data BuildStatus is Json {
  package: Text,
  version: Text,
  status: Status,
  in_own_code: Bool,
  in_copies: List<BuildId>,
}

// Returns the builds that are affected or fixed, released or not. All others are unaffected.
pub fn of_builds(catalog: Catalog, advisory: Advisory) -> Map<BuildId, BuildStatus> {
  claim are_statuses_under(catalog, advisory, result)

  reached = with_heirs(catalog, advisory.named_builds())
  builds = Family.of(catalog, reached)
  flaw = builds.flaw(advisory)
  exposures = builds.lineage.trace_flaw(flaw)
  prove every at, id in builds.ids {
    is_status_of(catalog, advisory, id, exposures[at].status)
  } by {
    family.status_carries_over(builds, catalog, advisory, flaw, at, exposures[at].status)
  }

  prove every id: BuildId {
    reached.has(id) or is_status_of(catalog, advisory, id, :unaffected)
  } by {
    only_heirs_are_reached(catalog, advisory, reached, id)
  }

  var found = Map<BuildId, BuildStatus>()
  for at, exposure in exposures {
    invariant every id, build in found {
      build.package == id.package
        and build.version == id.version
        and build.status is not :unaffected
        and is_status_of(catalog, advisory, id, build.status)
    }

    invariant every done in 0..at {
      exposures[done].status is :unaffected or found.has(builds.ids[done])
    }

    if exposure.status is :unaffected { continue }
    id = builds.ids[at]
    found[id] = BuildStatus {
      package: id.package,
      version: id.version,
      status: exposure.status,
      in_own_code: exposure.in_own_code,
      in_copies: exposure.in_copies.map(held => builds.ids[held]),
    }
  }

  found
}

// Every build has its true status, and is left out just if that's `unaffected`.
pub spec fn are_statuses_under(
  catalog: Catalog,
  advisory: Advisory,
  statuses: Map<BuildId, BuildStatus>,
) -> Bool {
  every id: BuildId {
    match statuses.get(id) {
      some(build) => build.package == id.package
        and build.version == id.version
        and build.status is not :unaffected
        and is_status_of(catalog, advisory, id, build.status)
      none => is_status_of(catalog, advisory, id, :unaffected)
    }
  }
}

// Returns these builds and all that took code from them, however indirectly.
fn with_heirs(catalog: Catalog, ids: [BuildId]) -> List<BuildId> {
  claim every id in ids { result.has(id) }
  claim has_all_heirs(catalog, result)

  var found = Set.of(ids), waiting = copy ids
  while waiting.pop() is some(id) {
    invariant every each in ids { found.has(each) }
    invariant every each in found { waiting.has(each) or has_heirs_of(catalog, found, each) }

    heirs = catalog.builds.all_with_key(it => it.source, id).keys()
    prove every heir: BuildId {
      if takes_from(catalog, heir, id) { heirs.has(heir) }
    }

    for done, heir in heirs {
      invariant every each in ids { found.has(each) }
      invariant every each in heirs[..done] { found.has(each) }
      invariant every each in found {
        each == id or waiting.has(each) or has_heirs_of(catalog, found, each)
      }

      if found.has(heir) { continue }
      found.add(heir)
      waiting.push(heir)
    }
  }

  found.keys()
}

pub data CurrentBuild is Json { package: Text, version: Text, status: Status }

// `builds` is those of the branch's current builds that are affected or fixed.
pub data BranchStatus is Json { branch: Text, lacks_fix: Bool, builds: List<CurrentBuild> }

// Returns every supported branch, given the result of `of_builds`. The public sees this too, so
// it's sorted, and has no trace of a build that isn't released.
pub fn of_branches(catalog: Catalog, statuses: Map<BuildId, BuildStatus>) -> List<BranchStatus> {
  claim every advisory: Advisory {
    if are_statuses_under(catalog, advisory, statuses) {
      are_branches_under(catalog, advisory, result)
    }
  }

  packages = Set.of(statuses.map((_, build) => build.package)).keys().sorted()
  var branches = List<BranchStatus>()
  rows = catalog.branches.all().to_list()
  for done, (branch, support) in rows {
    invariant every (name, each) in rows[..done] {
      not each.is_supported or any listed in branches { listed.branch == name }
    }

    invariant every listed in branches { catalog.branches.row(listed.branch)?.is_supported == true }
    invariant every advisory: Advisory {
      if are_statuses_under(catalog, advisory, statuses) {
        every listed in branches { listed.is_under(catalog, advisory) }
      }
    }

    if support.is_supported {
      branches.push(of_branch(catalog, branch, packages, statuses))
    }
  }

  branches
}

fn of_branch(
  catalog: Catalog,
  branch: Str,
  packages: [Text],
  statuses: Map<BuildId, BuildStatus>,
) -> BranchStatus {
  proved require every _, build in statuses { packages.has(build.package) }
  claim result.branch == branch
  claim every advisory: Advisory {
    if are_statuses_under(catalog, advisory, statuses) { result.is_under(catalog, advisory) }
  }

  builds = packages.filter_map(package => {
    current = try statuses.get(try releases.current(catalog, branch, package))
    CurrentBuild { package, version: current.version, status: current.status }
  })

  BranchStatus { branch, lacks_fix: builds.any(build => build.status is :affected), builds }
}

// Just the supported branches are listed, and what's said of each is true.
pub spec fn are_branches_under(
  catalog: Catalog,
  advisory: Advisory,
  branches: [BranchStatus],
) -> Bool {
  (every name: Text {
    (catalog.branches.row(name)?.is_supported == true)
      == any listed in branches { listed.branch == name }
  }) and every listed in branches { listed.is_under(catalog, advisory) }
}

// The branch lacks a fix just while a current build is affected, and lists only current builds.
spec fn BranchStatus.is_under(self, catalog: Catalog, advisory: Advisory) -> Bool {
  (every id: BuildId {
    if is_sole_current(catalog, @branch, id) and is_affected(catalog, advisory, id) { @lacks_fix }
  })
    and (not @lacks_fix or any id: BuildId {
      is_current(catalog, @branch, id) and is_affected(catalog, advisory, id)
    })
    and every build in @builds {
      any id: BuildId {
        id.package == build.package
          and id.version == build.version
          and is_current(catalog, @branch, id)
          and is_status_of(catalog, advisory, id, build.status)
      }
    }
}
