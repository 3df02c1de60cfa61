// What's shown of each supported branch under one advisory. shortfall.stet says which builds count,
// and whether the branch lacks a fix.
import bitset { BitSet }
import format
import json { Json }
import ./advisory { Advisory }
import ./catalog { BuildId, Catalog }
import ./lineage { Status }
import ./meaning { is_affected, is_current, is_pulled, is_sole_current, is_status_of, turn }
import ./reach
import ./releases { Standing }
import ./shortfall { Lacking, Lineup }
import ./staging { Staged }
import ./tracing { Trace }

pub data BranchBuild { package: Text, version: Text, status: Status, withdrawn: Bool = false }
pub BranchBuild is Json { omits_defaults = true }

// `builds` has each current build that's affected or fixed. For a package with nothing on offer, it
// has the latest release that's affected.
pub data BranchStatus is Json { branch: Text, lacks_fix: Bool, builds: List<BranchBuild> }

// A branch as it is, and as it would be with a draft's ready entries released.
pub data Preview is Json { present: format.Flat<BranchStatus>, after_publishing: Outlook }
pub data Outlook { lacks_fix: Bool, builds: List<BranchBuild> }

// A Lacking is for a page of drafts, and here there's just one.
const only_draft: Size = 0

// Returns every supported branch. The public sees this too, so it's sorted, and has no trace of a
// build that isn't released.
pub fn of_branches(catalog: Catalog, advisory: Advisory) -> List<BranchStatus> {
  claim are_branches_under(catalog, advisory, result)

  judge_branches(catalog, advisory, []).0
}

// The same for the staff, who also see what releasing a draft's ready entries would change.
pub fn preview(catalog: Catalog, advisory: Advisory, ready: List<Staged>) -> List<Preview> {
  (branches, lacking) = judge_branches(catalog, advisory, ready)
  traced = Trace.of(catalog, advisory, ready.map(entry => entry.id()))
  branches.map(present => {
    branch = present.branch
    kept = present.builds.filter(it => not lacking.is_replaced(branch, it.package, only_draft))
    added = ready
      .filter(entry => entry.branch == branch)
      .filter_map(entry => shown(entry.id(), traced, withdrawn: false))

    after_publishing = Outlook {
      lacks_fix: lacking.will_lack(branch, only_draft),
      builds: (kept + added).sorted_by(build => build.package[..]),
    }

    Preview { present: format.Flat(present), after_publishing }
  })
}

// The flaw is only followed as far as the builds that count.
fn judge_branches(
  catalog: Catalog,
  advisory: Advisory,
  ready: List<Staged>,
) -> (List<BranchStatus>, Lacking) {
  claim are_branches_under(catalog, advisory, result.0)

  packages = reach.released_packages(catalog, [advisory])
  lineups = shortfall.supported_branches(catalog).map(it => Lineup.of(catalog, it, packages))
  traced = Trace.of(catalog, advisory, lineups.flat_map(lineup => lineup.builds()))
  var branches = List<BranchStatus>(), lacking = Lacking([ready])
  for done, lineup in lineups {
    invariant branches.size == done and every at, listed in branches {
      listed.branch == lineups[at].branch and listed.is_under(catalog, advisory)
    }

    invariant every later in lineups[done..] { not lacking.lacks(later.branch, only_draft) }

    builds = listed_builds(lineup, traced, proof_only(catalog), proof_only(advisory))
    count_affected(edit lacking, lineup.branch, builds)
    lacks_fix = lacking.lacks(lineup.branch, only_draft)
    branches.push(BranchStatus { branch: lineup.branch, lacks_fix, builds })
  }

  (branches, lacking)
}

fn count_affected(edit lacking: Lacking, branch: Str, builds: [BranchBuild]) {
  claim every each: Text {
    lacking.lacks(each, only_draft)
      == ((old lacking).lacks(each, only_draft)
        or (each == branch and any build in builds { build.status is :affected }))
  }

  var drafts = BitSet()
  drafts.add(only_draft)
  for build in builds {
    if build.status is :affected { lacking.add(branch, build.package, drafts) }
  }
}

fn listed_builds(
  lineup: Lineup,
  traced: Trace,
  catalog: ProofOnly<Catalog>,
  advisory: ProofOnly<Advisory>,
) -> List<BranchBuild> {
  proved require traced.is_under(catalog, advisory) and lineup.is_from(catalog)
  proved require every id: BuildId {
    if is_affected(catalog, advisory, id) { lineup.covers(catalog, id) }
  }

  claim are_listed(catalog, advisory, lineup.branch, result)

  (branch, standings) = (lineup.branch, lineup.standings)
  var builds = List<BranchBuild>()
  for done, standing in standings {
    invariant every id: BuildId {
      if needs_fix(catalog, advisory, branch, id)
          and any each in standings[..done] { each.is_of(catalog, branch, id.package) } {
        any build in builds { build.package == id.package and build.status is :affected }
      }
    }

    if entry_for(branch, standing, traced, catalog, advisory) is some(build) { builds.push(build) }
  }

  builds
}

// Returns the build that a branch lists for one package, if it lists any.
fn entry_for(
  branch: Str,
  standing: Standing,
  traced: Trace,
  catalog: ProofOnly<Catalog>,
  advisory: ProofOnly<Advisory>,
) -> BranchBuild? {
  proved require traced.is_under(catalog, advisory)
    and shortfall.is_standing_on(catalog, branch, standing)
  claim if result is some(build) {
    any id: BuildId { build.shows(catalog, advisory, branch, id) }
  }

  claim every id: BuildId {
    if standing.is_of(catalog, branch, id.package) and needs_fix(catalog, advisory, branch, id) {
      result is some(build) and build.package == id.package and build.status is :affected
    }
  }

  id = match standing {
    :current(current) => current
    :pulled(ids) => try ids.first_where(each => traced.exposure(each).status is :affected)
  }

  shown(id, traced, withdrawn: standing is :pulled(_))
}

fn shown(id: BuildId, traced: Trace, withdrawn: Bool) -> BranchBuild? {
  status = traced.exposure(id).status
  if status is :unaffected { return none }
  BranchBuild { package: id.package, version: id.version, status, withdrawn }
}

// Each build that needs a fix has its package listed as affected, and what's listed is true.
spec fn are_listed(
  catalog: Catalog,
  advisory: Advisory,
  branch: Str,
  builds: [BranchBuild],
) -> Bool {
  (every id: BuildId {
    if needs_fix(catalog, advisory, branch, id) {
      any build in builds { build.package == id.package and build.status is :affected }
    }
  })
    and every build in builds {
      any id: BuildId { build.shows(catalog, advisory, branch, id) }
    }
}

// Whether this build makes the branch lack a fix, by the rule or for its users' sake.
spec fn needs_fix(catalog: Catalog, advisory: Advisory, branch: Str, id: BuildId) -> Bool {
  meaning.is_stranded(catalog, advisory, branch, id)
    or ((is_sole_current(catalog, branch, id) or is_pulled(catalog, branch, id))
      and is_affected(catalog, advisory, id))
}

// Just the supported branches are listed, and what's said of each is true.
pub spec fn are_branches_under(
  catalog: Catalog,
  advisory: Advisory,
  branches: [BranchStatus],
) -> Bool {
  (every name: Text {
    (catalog.branches.row(name)?.is_supported == true)
      == any listed in branches { listed.branch == name }
  }) and every listed in branches { listed.is_under(catalog, advisory) }
}

// The branch lacks a fix just while a current or a pulled build is affected, and then lists one.
spec fn BranchStatus.is_under(self, catalog: Catalog, advisory: Advisory) -> Bool {
  (every id: BuildId {
    if (is_sole_current(catalog, @branch, id) or is_pulled(catalog, @branch, id))
        and is_affected(catalog, advisory, id) {
      any build in @builds { build.package == id.package and build.status is :affected }
    }
  })
    and @lacks_fix == (any build in @builds { build.status is :affected })
    and (every build in @builds {
      any id: BuildId { build.shows(catalog, advisory, @branch, id) }
    })
    and @hides_no_user(catalog, advisory)
}

// The harm to rule out, whichever builds count: a branch looks safe while its users have no way
// out.
spec fn BranchStatus.hides_no_user(self, catalog: Catalog, advisory: Advisory) -> Bool {
  @lacks_fix or every id: BuildId { not meaning.is_stranded(catalog, advisory, @branch, id) }
}

// An entry is a current build, or else the latest affected release of a package that was pulled.
spec fn BranchBuild.shows(
  self,
  catalog: Catalog,
  advisory: Advisory,
  branch: Str,
  id: BuildId,
) -> Bool {
  id.package == @package
    and id.version == @version
    and is_status_of(catalog, advisory, id, @status)
    and if @withdrawn {
      is_pulled(catalog, branch, id) and is_latest_affected(catalog, advisory, branch, id)
    } else {
      is_current(catalog, branch, id)
    }
}

spec fn is_latest_affected(catalog: Catalog, advisory: Advisory, branch: Str, id: BuildId) -> Bool {
  is_affected(catalog, advisory, id) and every other: BuildId {
    if other.package == id.package
        and catalog.releases.row((other, branch)) is not none
        and is_affected(catalog, advisory, other) {
      turn(catalog, branch, other) <= turn(catalog, branch, id)
    }
  }
}
