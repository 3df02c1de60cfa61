// How far one advisory's flaw reaches, and which supported branches still lack a fix.
import json { Json }
import ./advisory { Advisory }
import ./catalog { BuildId, Catalog }
import ./family { Family }
import ./lineage { Status }
import ./releases

pub data BuildStatus is Json {
  package: Text,
  version: Text,
  status: Status,
  in_own_code: Bool,
  in_copies: List<BuildId>,
}

// Returns the builds that are affected or fixed, released or not. All others are unaffected.
pub fn of_builds(catalog: Catalog, advisory: Advisory) -> Map<BuildId, BuildStatus> {
  family = Family.of(catalog, with_heirs(catalog, advisory.named_builds()))
  var found = Map<BuildId, BuildStatus>()
  for at, exposure in family.lineage.trace_flaw(family.flaw(advisory)) {
    if exposure.status is :unaffected { continue }
    id = family.ids[at]
    found[id] = BuildStatus {
      package: id.package,
      version: id.version,
      status: exposure.status,
      in_own_code: exposure.in_own_code,
      in_copies: exposure.in_copies.map(held => family.ids[held]),
    }
  }

  found
}

// Returns these builds and all that took code from them, however indirectly.
fn with_heirs(catalog: Catalog, ids: [BuildId]) -> List<BuildId> {
  var found = Set.of(ids), waiting = copy ids
  while waiting.pop() is some(id) {
    for heir in catalog.builds.all_with_key(it => it.source, id).keys() {
      if found.has(heir) { continue }
      found.add(heir)
      waiting.push(heir)
    }
  }

  found.keys()
}

pub data CurrentBuild is Json { package: Text, version: Text, status: Status }

// `builds` is those of the branch's current builds that are affected or fixed.
pub data BranchStatus is Json { branch: Text, lacks_fix: Bool, builds: List<CurrentBuild> }

// Returns every supported branch, given the result of `of_builds`. The public sees this too, so
// it's sorted, and has no trace of a build that isn't released.
pub fn of_branches(catalog: Catalog, statuses: Map<BuildId, BuildStatus>) -> List<BranchStatus> {
  packages = Set.of(statuses.map((_, build) => build.package)).keys().sorted()
  var branches = List<BranchStatus>()
  for row in catalog.branches.all() {
    if not row.value().is_supported { continue }
    branch = row.key()
    builds = packages.filter_map(package => {
      current = try statuses.get(try releases.current(catalog, branch, package))
      CurrentBuild { package, version: current.version, status: current.status }
    })

    lacks_fix = builds.any(build => build.status is :affected)
    branches.push(BranchStatus { branch, lacks_fix, builds })
  }

  branches
}
