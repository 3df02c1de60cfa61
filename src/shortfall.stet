// Which supported branches lack the fixes of a whole page of drafts. Their flaws may all reach one
// large history, which is read once for the page.
import bitset { BitSet }
import ./advisory { Advisory }
import ./batching { Batch }
import ./catalog { BuildId, Catalog }
import ./coverage
import ./meaning { is_affected, is_pulled, is_sole_current }
import ./staging { Staged }
import ./survey { Survey }

// The branches that lack one draft's fix, in order.
pub data Shortfall { now: List<Text>, after_publishing: List<Text> }

// `ready` has the builds that publishing each advisory would release, none of which has its flaw.
pub fn of_drafts(
  catalog: Catalog,
  advisories: [Advisory],
  ready: [List<Staged>],
) -> List<Shortfall> {
  require ready.size == advisories.size
  claim result.size == advisories.size
  claim every k, advisory in advisories { names_all_lacking(catalog, advisory, result[k].now) }

  // Each set has the places of some of the drafts.
  var replaced_by = Map<(Text, Text), BitSet>()
  for k, entries in ready {
    for entry in entries {
      replaced_by.get_or_insert((entry.branch, entry.package), BitSet()).add(k)
    }
  }

  var now = Map<Text, BitSet>(), after = Map<Text, BitSet>()
  counted = coverage.counted_builds(catalog, advisories)
  for at, flaws in take flaws_in(catalog, advisories, counted.map(((_, id)) => id)) {
    (branch, id) = counted[at]
    now.get_or_insert(branch, BitSet()).add_all(flaws)
    var left = flaws
    if replaced_by.get((branch, id.package)) is some(drafts) { left.remove_all(drafts) }
    after.get_or_insert(branch, BitSet()).add_all(left)
  }

  List.filled_by(advisories.size, k => {
    Shortfall { now: branches_with(now, k), after_publishing: branches_with(after, k) }
  })
}

// No supported branch that ships the flaw, or has only pulled it, is left out.
pub spec fn names_all_lacking(catalog: Catalog, advisory: Advisory, branches: [Text]) -> Bool {
  every branch: Text {
    every id: BuildId {
      if catalog.branches.row(branch)?.is_supported == true
          and (is_sole_current(catalog, branch, id) or is_pulled(catalog, branch, id))
          and is_affected(catalog, advisory, id) {
        branches.has(branch)
      }
    }
  }
}

fn branches_with(lacking: Map<Text, BitSet>, draft: Size) -> List<Text> {
  lacking.keys().filter(branch => lacking.get(branch)?.has(draft) == true)
}

// Returns the places of the advisories that affect each build.
fn flaws_in(catalog: Catalog, advisories: [Advisory], ids: [BuildId]) -> List<BitSet> {
  var found = List.filled(ids.size, BitSet()), done: Size = 0
  items = batching.items_of(catalog, ids)
  while done < items.size {
    batch = Batch.read(catalog, none, items[done..])
    own = items[done..done + batch.size]
    survey = Survey.of_drafts(proof_only(catalog), batch.family, advisories, own.map(it => it.id))
    for item in own { found[item.at] = survey.flaws_in(item.id) }
    done += batch.size
  }

  found
}
