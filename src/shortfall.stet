// Which supported branches lack the fixes of a whole page of drafts. Their flaws may all reach one
// large history, which is read once for the page.
import bitset { BitSet }
import ./advisory { Advisory }
import ./batching { Batches }
import ./catalog { BuildId, Catalog }
import ./coverage
import ./meaning { is_affected, is_pulled, is_sole_current }
import ./reach
import ./releases
import ./staging { Staged }
import ./survey

// The branches that lack one draft's fix, in order.
pub data Shortfall { now: List<Text>, after_publishing: List<Text> }

// `ready` has the builds that publishing each advisory would release, none of which has its flaw.
// About `room` pairs of a branch and a package are in memory at once.
pub fn of_drafts(
  catalog: Catalog,
  advisories: [Advisory],
  ready: [List<Staged>],
  room: Size = 100_000,
) -> List<Shortfall> {
  require ready.size == advisories.size
  claim result.size == advisories.size
  claim every k, advisory in advisories { names_all_lacking(catalog, advisory, result[k].now) }

  supported = coverage.supported_branches(catalog)
  packages = reach.released_packages(catalog, advisories)
  replacing = drafts_by_place(ready)
  var lacking = Lacking {}, done: Size = 0
  while done < packages.size {
    invariant done <= packages.size
      and lacking.covers(catalog, advisories, supported, packages[..done])

    end = min(done + 1 + room / max(supported.size, 1), packages.size)
    counted = counted_builds(catalog, supported, packages[done..end])
    found = flaws_in(catalog, advisories, counted.map(((_, id)) => id))
    lacking.add(counted, found, replacing)
    done = end
  }

  List.filled_by(advisories.size, k => Shortfall {
    now: supported.filter(branch => lacks(lacking.now, branch, k)),
    after_publishing: supported.filter(branch => lacks(lacking.after, branch, k)),
  })
}

// No supported branch that ships the flaw, or has only pulled it, is left out.
pub spec fn names_all_lacking(catalog: Catalog, advisory: Advisory, branches: [Text]) -> Bool {
  every branch: Text {
    every id: BuildId {
      if catalog.branches.row(branch)?.is_supported == true
          and counts_on(catalog, branch, id)
          and is_affected(catalog, advisory, id) {
        branches.has(branch)
      }
    }
  }
}

spec fn counts_on(catalog: Catalog, branch: Str, id: BuildId) -> Bool {
  is_sole_current(catalog, branch, id) or is_pulled(catalog, branch, id)
}

// The drafts whose fixes each branch lacks, now and after publishing, by their places on the page.
type Lacking { now: Map<Text, BitSet> = Map(), after: Map<Text, BitSet> = Map() }

fn lacks(drafts: Map<Text, BitSet>, branch: Str, draft: Int) -> Bool {
  drafts.get(branch) is some(lacked) and lacked.has(draft)
}

spec fn Lacking.covers(
  self,
  catalog: Catalog,
  advisories: [Advisory],
  branches: [Text],
  packages: [Text],
) -> Bool {
  every k, advisory in advisories {
    every branch in branches {
      every id: BuildId {
        if packages.has(id.package)
            and counts_on(catalog, branch, id)
            and is_affected(catalog, advisory, id) {
          lacks(@now, branch, k)
        }
      }
    }
  }
}

// `found` has the drafts that affect each of the builds.
fn Lacking.add(
  edit self,
  counted: [(Text, BuildId)],
  found: [BitSet],
  replacing: Map<(Text, Text), BitSet>,
) {
  proved require found.size == counted.size
  claim every branch: Text {
    every k: Int {
      lacks(@now, branch, k)
        == (lacks(old @now, branch, k)
          or any at in 0..counted.size { counted[at].0 == branch and found[at].has(k) })
    }
  }

  for done, (branch, id) in counted {
    invariant every each: Text {
      every k: Int {
        lacks(@now, each, k)
          == (lacks(old @now, each, k)
            or any at in 0..done { counted[at].0 == each and found[at].has(k) })
      }
    }

    @now.get_or_insert(branch, BitSet()).add_all(found[done])
    var left = copy found[done]
    if replacing.get((branch, id.package)) is some(drafts) { left.remove_all(drafts) }
    @after.get_or_insert(branch, BitSet()).add_all(left)
  }
}

// Returns the drafts that would release a build, by its branch and its package.
fn drafts_by_place(ready: [List<Staged>]) -> Map<(Text, Text), BitSet> {
  var drafts = Map<(Text, Text), BitSet>()
  for k, entries in ready {
    for entry in entries {
      drafts.get_or_insert((entry.branch, entry.package), BitSet()).add(k)
    }
  }

  drafts
}

// Returns the builds that these packages are judged by on each branch.
fn counted_builds(catalog: Catalog, branches: [Text], packages: [Text]) -> List<(Text, BuildId)> {
  claim every branch in branches {
    every id: BuildId {
      if packages.has(id.package) and counts_on(catalog, branch, id) { result.has((branch, id)) }
    }
  }

  var counted = List<(Text, BuildId)>()
  for branch in branches {
    counted.append(counted_on(catalog, branch, packages).map(id => (branch, id)))
  }

  counted
}

fn counted_on(catalog: Catalog, branch: Str, packages: [Text]) -> List<BuildId> {
  claim every id: BuildId {
    if packages.has(id.package) and counts_on(catalog, branch, id) { result.has(id) }
  }

  var ids = List<BuildId>()
  for package in packages {
    if releases.standing(catalog, branch, package) is some(standing) {
      ids.append(standing.builds())
    }
  }

  ids
}

// Returns the places of the advisories that affect each build.
fn flaws_in(catalog: Catalog, advisories: [Advisory], ids: [BuildId]) -> List<BitSet> {
  claim result.size == ids.size
  claim every at, id in ids {
    survey.are_all_that_affect(catalog, advisories, id, result[at])
  }

  var found = List.filled(ids.size, BitSet())
  for batch in Batches(catalog, none, ids.map(id => some(id))) {
    own = batch.items.map(item => item.id)
    surveyed = survey.of_drafts(proof_only(catalog), batch.family, advisories, own)
    for item in batch.items { found[item.at] = surveyed.flaws_in(item.id) }
  }

  found
}
