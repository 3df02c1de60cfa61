// What each supported branch ships under one advisory, and whether it still lacks a fix.
import json { Json }
import ./advisory { Advisory }
import ./catalog { BuildId, Catalog }
import ./lineage { Status }
import ./meaning { is_affected, is_current, is_pulled, is_sole_current, is_status_of, turn }
import ./reach
import ./releases { Standing }
import ./staging { Staged }
import ./tracing { Trace }

pub data BranchBuild { package: Text, version: Text, status: Status, withdrawn: Bool = false }
pub BranchBuild is Json { omits_defaults = true }

// `builds` has each current build that's affected or fixed. For a package with nothing on offer, it
// has the latest release that's affected.
pub data BranchStatus is Json { branch: Text, lacks_fix: Bool, builds: List<BranchBuild> }

// Returns every supported branch. The public sees this too, so it's sorted, and has no trace of a
// build that isn't released. The flaw is only followed as far as the builds that count.
pub fn of_branches(catalog: Catalog, advisory: Advisory) -> List<BranchStatus> {
  claim are_branches_under(catalog, advisory, result)

  packages = reach.released_packages(catalog, [advisory])
  supported = supported_branches(catalog)
  standings = supported.map(branch => standings_on(catalog, branch, packages))
  counted = standings.flat_map(on_branch => on_branch.flat_map(standing => standing.builds()))
  traced = Trace.of(catalog, advisory, counted)
  var branches = List<BranchStatus>()
  for at, branch in supported {
    branches.push(
      of_branch(branch, standings[at], traced, proof_only(catalog), proof_only(advisory))
    )
  }

  branches
}

// Returns the branches as they'd be with a draft's ready entries released.
pub fn with_releases(
  catalog: Catalog,
  advisory: Advisory,
  present: [BranchStatus],
  ready: [Staged],
) -> List<BranchStatus> {
  traced = Trace.of(catalog, advisory, ready.map(entry => entry.id()))
  present.map(listed => {
    ids = ready.filter(entry => entry.branch == listed.branch).map(entry => entry.id())
    replaced = Set.of(ids.map(id => Text(id.package)))
    var builds = listed.builds.filter(build => not replaced.has(build.package))
    for id in ids {
      status = traced.exposure(id).status
      if status is :unaffected { continue }
      builds.push(BranchBuild { package: id.package, version: id.version, status })
    }

    builds.sort_by(build => build.package[..])
    lacks_fix = builds.any(build => build.status is :affected)
    BranchStatus { branch: listed.branch, lacks_fix, builds }
  })
}

pub fn supported_branches(catalog: Catalog) -> List<Text> {
  claim every name: Text {
    result.has(name) == (catalog.branches.row(name)?.is_supported == true)
  }

  catalog.branches.all().to_list().filter(((_, it)) => it.is_supported).map(((name, _)) => name)
}

fn standings_on(catalog: Catalog, branch: Str, packages: [Text]) -> List<Standing> {
  claim every standing in result { is_standing_on(catalog, branch, standing) }
  claim every id: BuildId {
    if packages.has(id.package) { has_standing_for(catalog, branch, result, id) }
  }

  packages.filter_map(package => releases.standing(catalog, branch, package))
}

spec fn is_standing_on(catalog: Catalog, branch: Str, standing: Standing) -> Bool {
  any package: Text { standing.is_of(catalog, branch, package) }
}

spec fn has_standing_for(
  catalog: Catalog,
  branch: Str,
  standings: [Standing],
  id: BuildId,
) -> Bool {
  catalog.releases.row((id, branch)) is none
    or any standing in standings { standing.is_of(catalog, branch, id.package) }
}

fn of_branch(
  branch: Str,
  standings: [Standing],
  traced: Trace,
  catalog: ProofOnly<Catalog>,
  advisory: ProofOnly<Advisory>,
) -> BranchStatus {
  proved require traced.is_under(catalog, advisory)
  proved require every standing in standings { is_standing_on(catalog, branch, standing) }
  proved require every id: BuildId {
    if is_affected(catalog, advisory, id) { has_standing_for(catalog, branch, standings, id) }
  }

  claim result.branch == branch and result.is_under(catalog, advisory)

  var builds = List<BranchBuild>()
  for done, standing in standings {
    invariant every id: BuildId {
      if needs_fix(catalog, advisory, branch, id)
          and any each in standings[..done] { each.is_of(catalog, branch, id.package) } {
        any build in builds { build.package == id.package and build.status is :affected }
      }
    }

    if entry_for(branch, standing, traced, catalog, advisory) is some(build) { builds.push(build) }
  }

  BranchStatus { branch, lacks_fix: builds.any(build => build.status is :affected), builds }
}

// Returns the build that a branch lists for one package, if it lists any.
fn entry_for(
  branch: Str,
  standing: Standing,
  traced: Trace,
  catalog: ProofOnly<Catalog>,
  advisory: ProofOnly<Advisory>,
) -> BranchBuild? {
  proved require traced.is_under(catalog, advisory) and is_standing_on(catalog, branch, standing)
  claim if result is some(build) {
    any id: BuildId { build.shows(catalog, advisory, branch, id) }
  }

  claim every id: BuildId {
    if standing.is_of(catalog, branch, id.package) and needs_fix(catalog, advisory, branch, id) {
      result is some(build) and build.package == id.package and build.status is :affected
    }
  }

  id = match standing {
    :current(current) => current
    :pulled(ids) => try ids.first_where(each => traced.exposure(each).status is :affected)
  }

  status = traced.exposure(id).status
  if status is :unaffected { return none }
  BranchBuild {
    package: id.package,
    version: id.version,
    status,
    withdrawn: standing is :pulled(_),
  }
}

// Whether this build makes the branch lack a fix, by the rule or for its users' sake.
spec fn needs_fix(catalog: Catalog, advisory: Advisory, branch: Str, id: BuildId) -> Bool {
  meaning.is_stranded(catalog, advisory, branch, id)
    or ((is_sole_current(catalog, branch, id) or is_pulled(catalog, branch, id))
      and is_affected(catalog, advisory, id))
}

// Just the supported branches are listed, and what's said of each is true.
pub spec fn are_branches_under(
  catalog: Catalog,
  advisory: Advisory,
  branches: [BranchStatus],
) -> Bool {
  (every name: Text {
    (catalog.branches.row(name)?.is_supported == true)
      == any listed in branches { listed.branch == name }
  }) and every listed in branches { listed.is_under(catalog, advisory) }
}

// The branch lacks a fix just while a current or a pulled build is affected, and then lists one.
spec fn BranchStatus.is_under(self, catalog: Catalog, advisory: Advisory) -> Bool {
  (every id: BuildId {
    if (is_sole_current(catalog, @branch, id) or is_pulled(catalog, @branch, id))
        and is_affected(catalog, advisory, id) {
      any build in @builds { build.package == id.package and build.status is :affected }
    }
  })
    and @lacks_fix == (any build in @builds { build.status is :affected })
    and (every build in @builds {
      any id: BuildId { build.shows(catalog, advisory, @branch, id) }
    })
    and @hides_no_user(catalog, advisory)
}

// The harm to rule out, whichever builds count: a branch looks safe while its users have no way
// out.
spec fn BranchStatus.hides_no_user(self, catalog: Catalog, advisory: Advisory) -> Bool {
  @lacks_fix or every id: BuildId { not meaning.is_stranded(catalog, advisory, @branch, id) }
}

// An entry is a current build, or else the latest affected release of a package that was pulled.
spec fn BranchBuild.shows(
  self,
  catalog: Catalog,
  advisory: Advisory,
  branch: Str,
  id: BuildId,
) -> Bool {
  id.package == @package
    and id.version == @version
    and is_status_of(catalog, advisory, id, @status)
    and if @withdrawn {
      is_pulled(catalog, branch, id) and is_latest_affected(catalog, advisory, branch, id)
    } else {
      is_current(catalog, branch, id)
    }
}

spec fn is_latest_affected(catalog: Catalog, advisory: Advisory, branch: Str, id: BuildId) -> Bool {
  is_affected(catalog, advisory, id) and every other: BuildId {
    if other.package == id.package
        and catalog.releases.row((other, branch)) is not none
        and is_affected(catalog, advisory, other) {
      turn(catalog, branch, other) <= turn(catalog, branch, id)
    }
  }
}
