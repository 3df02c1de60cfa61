// Which supported branches lack the fixes of a whole page of drafts. Their flaws may all reach one
// large history, which is read once for the page.
import bitset { BitSet }
import ./advisory { Advisory }
import ./batching { Batch }
import ./catalog { BuildId, Catalog }
import ./coverage
import ./meaning { is_affected, is_pulled, is_sole_current }
import ./releases
import ./staging { Staged }
import ./survey { Survey }

// The branches that lack one draft's fix, in order.
pub data Shortfall { now: List<Text>, after_publishing: List<Text> }

// `ready` has the builds that publishing each advisory would release, none of which has its flaw.
// About `room` pairs of a branch and a package are in memory at once.
pub fn of_drafts(
  catalog: Catalog,
  advisories: [Advisory],
  ready: [List<Staged>],
  room: Size = 100_000,
) -> List<Shortfall> {
  require ready.size == advisories.size
  claim result.size == advisories.size
  claim every k, advisory in advisories { names_all_lacking(catalog, advisory, result[k].now) }

  supported = coverage.supported_branches(catalog)
  packages = coverage.reached_packages(catalog, advisories)
  replacing = drafts_by_place(ready)
  var now = Lacking {}, after = Lacking {}, done: Size = 0
  while done < packages.size {
    end = min(done + 1 + room / max(supported.size, 1), packages.size)
    counted = counted_builds(catalog, supported, packages[done..end])
    found = flaws_in(catalog, advisories, counted.map(((_, id)) => id))
    for at, (branch, id) in counted {
      now.add(branch, found[at])
      var left = copy found[at]
      if replacing.get((branch, id.package)) is some(drafts) { left.remove_all(drafts) }
      after.add(branch, left)
    }

    done = end
  }

  List.filled_by(advisories.size, k => Shortfall {
    now: supported.filter(branch => now.has(branch, k)),
    after_publishing: supported.filter(branch => after.has(branch, k)),
  })
}

// No supported branch that ships the flaw, or has only pulled it, is left out.
pub spec fn names_all_lacking(catalog: Catalog, advisory: Advisory, branches: [Text]) -> Bool {
  every branch: Text {
    every id: BuildId {
      if catalog.branches.row(branch)?.is_supported == true
          and (is_sole_current(catalog, branch, id) or is_pulled(catalog, branch, id))
          and is_affected(catalog, advisory, id) {
        branches.has(branch)
      }
    }
  }
}

// The drafts whose fixes each branch lacks, by their places on the page.
type Lacking { drafts: Map<Text, BitSet> = Map() }

fn Lacking.add(edit self, branch: Str, drafts: BitSet) {
  @drafts.get_or_insert(branch, BitSet()).add_all(drafts)
}

fn Lacking.has(self, branch: Str, draft: Int) -> Bool {
  @drafts.get(branch) is some(drafts) and drafts.has(draft)
}

// Returns the drafts that would release a build, by its branch and its package.
fn drafts_by_place(ready: [List<Staged>]) -> Map<(Text, Text), BitSet> {
  var drafts = Map<(Text, Text), BitSet>()
  for k, entries in ready {
    for entry in entries {
      drafts.get_or_insert((entry.branch, entry.package), BitSet()).add(k)
    }
  }

  drafts
}

// Returns the builds that these packages are judged by on each branch.
fn counted_builds(catalog: Catalog, branches: [Text], packages: [Text]) -> List<(Text, BuildId)> {
  var counted = List<(Text, BuildId)>()
  for branch in branches {
    for package in packages {
      standing = releases.standing(catalog, branch, package) else continue
      for id in standing.builds() { counted.push((branch, id)) }
    }
  }

  counted
}

// Returns the places of the advisories that affect each build.
fn flaws_in(catalog: Catalog, advisories: [Advisory], ids: [BuildId]) -> List<BitSet> {
  var found = List.filled(ids.size, BitSet()), done: Size = 0
  items = batching.items_of(catalog, ids)
  while done < items.size {
    batch = Batch.read(catalog, none, items[done..])
    own = items[done..done + batch.size]
    survey = Survey.of_drafts(proof_only(catalog), batch.family, advisories, own.map(it => it.id))
    for item in own { found[item.at] = survey.flaws_in(item.id) }
    done += batch.size
  }

  found
}
