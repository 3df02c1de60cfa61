// Which supported branches lack a fix, now and once a draft is published. A branch lacks one while
// any build in its lineup has the flaw.
import bitset { BitSet }
import ./advisory { Advisory }
import ./catalog { BuildId, Catalog }
import ./meaning { is_affected, is_pulled, is_sole_current }
import ./reach
import ./releases { Standing }
import ./staging { Staged }
import ./survey

pub fn supported_branches(catalog: Catalog) -> List<Text> {
  claim every name: Text {
    result.has(name) == (catalog.branches.row(name)?.is_supported == true)
  }

  claim every j in 0..result.size {
    every i in 0..j { result[i] != result[j] }
  }

  catalog.branches.all().to_list().filter(((_, it)) => it.is_supported).map(((name, _)) => name)
}

// What some packages are judged by on one branch.
pub data Lineup { branch: Text, standings: List<Standing> }

pub fn Lineup.of(catalog: Catalog, branch: Str, packages: [Text]) -> Lineup {
  claim result.branch == branch and result.is_from(catalog)
  claim every id: BuildId {
    if packages.has(id.package) { result.covers(catalog, id) }
  }

  standings = packages.filter_map(package => releases.standing(catalog, branch, package))
  Lineup { branch, standings }
}

pub fn Lineup.builds(self) -> List<BuildId> { @standings.flat_map(standing => standing.builds()) }

pub spec fn Lineup.is_from(self, catalog: Catalog) -> Bool {
  every standing in @standings { is_standing_on(catalog, @branch, standing) }
}

pub spec fn is_standing_on(catalog: Catalog, branch: Str, standing: Standing) -> Bool {
  any package: Text { standing.is_of(catalog, branch, package) }
}

// The build's package has a standing here, if the build was released to the branch.
pub spec fn Lineup.covers(self, catalog: Catalog, id: BuildId) -> Bool {
  catalog.releases.row((id, @branch)) is none
    or any standing in @standings { standing.is_of(catalog, @branch, id.package) }
}

// The drafts whose fixes each branch lacks, going by the builds that have been added so far. A
// draft is known by its place in a list.
pub type Lacking { branches: Map<Text, OnBranch> }

data OnBranch {
  now: BitSet = BitSet(),
  after_publishing: BitSet = BitSet(),
  replacing: Map<Text, BitSet> = Map(),  // The drafts that would release a build of each package.
}

// `ready` has the builds that publishing each draft would release, none of which has its flaw.
pub fn Lacking.new(ready: [List<Staged>]) -> Lacking {
  claim every branch: Text {
    every draft: Int { not result.lacks(branch, draft) }
  }

  var branches = Map<Text, OnBranch>()
  for draft, entries in ready {
    for entry in entries {
      edit on_branch = branches.get_or_insert(entry.branch, OnBranch {})
      on_branch.replacing.get_or_insert(entry.package, BitSet()).add(draft)
    }
  }

  Lacking { branches }
}

// Counts a build in a branch's lineup, which has the flaws of these drafts.
pub fn Lacking.add(edit self, branch: Str, package: Str, drafts: BitSet) {
  claim every each: Text {
    every draft: Int {
      @lacks(each, draft)
        == ((old self).lacks(each, draft) or (each == branch and drafts.has(draft)))
    }
  }

  edit on_branch = @branches.get_or_insert(branch, OnBranch {})
  on_branch.now.add_all(drafts)
  if on_branch.replacing.get(package) is some(replacing) {
    var left = copy drafts
    left.remove_all(replacing)
    on_branch.after_publishing.add_all(left)
  } else {
    on_branch.after_publishing.add_all(drafts)
  }
}

pub fn Lacking.lacks(self, branch: Str, draft: Int) -> Bool {
  @branches.get(branch) is some(it) and it.now.has(draft)
}

pub fn Lacking.will_lack(self, branch: Str, draft: Int) -> Bool {
  @branches.get(branch) is some(it) and it.after_publishing.has(draft)
}

// Whether publishing the draft would take this package's builds out of the branch's lineup.
pub fn Lacking.is_replaced(self, branch: Str, package: Str, draft: Int) -> Bool {
  @branches.get(branch)?.replacing.get(package) is some(drafts) and drafts.has(draft)
}

// The branches that lack one draft's fix, in order.
pub data Shortfall { now: List<Text>, after_publishing: List<Text> }

// For a whole page of drafts, whose flaws may all reach one large history, which is then read once.
// About `max_standings` are in memory at once, one for each branch and package.
pub fn of_drafts(
  catalog: Catalog,
  advisories: [Advisory],
  ready: [List<Staged>],
  max_standings: Size = 100_000,
) -> List<Shortfall> {
  require ready.size == advisories.size
  claim result.size == advisories.size
  claim every k, advisory in advisories { names_all_lacking(catalog, advisory, result[k].now) }

  supported = supported_branches(catalog)
  packages = reach.released_packages(catalog, advisories)
  var lacking = Lacking(ready), done: Size = 0
  while done < packages.size {
    invariant done <= packages.size
      and lacking.covers(catalog, advisories, supported, packages[..done])

    end = min(done + 1 + max_standings / max(supported.size, 1), packages.size)
    counted = counted_builds(catalog, supported, packages[done..end])
    found = survey.in_batches(catalog, advisories, counted.map(((_, id)) => id))
    for at, (branch, id) in counted { lacking.add(branch, id.package, found[at]) }
    done = end
  }

  List.filled_by(advisories.size, k => Shortfall {
    now: supported.filter(branch => lacking.lacks(branch, k)),
    after_publishing: supported.filter(branch => lacking.will_lack(branch, k)),
  })
}

// No supported branch that ships the flaw, or has only pulled it, is left out.
pub spec fn names_all_lacking(catalog: Catalog, advisory: Advisory, branches: [Text]) -> Bool {
  every branch: Text {
    every id: BuildId {
      if catalog.branches.row(branch)?.is_supported == true
          and counts_on(catalog, branch, id)
          and is_affected(catalog, advisory, id) {
        branches.has(branch)
      }
    }
  }
}

spec fn counts_on(catalog: Catalog, branch: Str, id: BuildId) -> Bool {
  is_sole_current(catalog, branch, id) or is_pulled(catalog, branch, id)
}

spec fn Lacking.covers(
  self,
  catalog: Catalog,
  advisories: [Advisory],
  branches: [Text],
  packages: [Text],
) -> Bool {
  every k, advisory in advisories {
    every branch in branches {
      every id: BuildId {
        if packages.has(id.package)
            and counts_on(catalog, branch, id)
            and is_affected(catalog, advisory, id) {
          @lacks(branch, k)
        }
      }
    }
  }
}

// Returns the builds in each branch's lineup of these packages.
fn counted_builds(catalog: Catalog, branches: [Text], packages: [Text]) -> List<(Text, BuildId)> {
  claim every branch in branches {
    every id: BuildId {
      if packages.has(id.package) and counts_on(catalog, branch, id) { result.has((branch, id)) }
    }
  }

  var counted = List<(Text, BuildId)>()
  for branch in branches {
    ids = Lineup.of(catalog, branch, packages).builds()
    prove every id: BuildId {
      if packages.has(id.package) and counts_on(catalog, branch, id) { ids.has(id) }
    }

    counted.append(ids.map(id => (branch, id)))
  }

  counted
}
