// Which of many advisories affect each of some builds. The history that they share is gone through
// once for hundreds of advisories, and not once for each.
part proofs/survey

import bitset { BitSet }
import ./advisory { Advisory }
import ./batching { Batch, Batches, has_item_at }
import ./catalog { BuildId, Catalog }
import ./family { Family }
import ./lineage { Flaw }
import ./meaning { applies, is_affected }
import ./sweep

// A build's set has the places of its advisories in the list that the survey was made from.
pub type Survey { pub readonly flaws: Map<BuildId, BitSet> }

pub fn Survey.flaws_in(self, id: BuildId) -> read BitSet {
  @flaws.get(id) else panic("the build wasn't surveyed")
}

// Every build has to be in the family.
fn Survey.of(builds: Family, flaws: [Flaw], ids: [BuildId]) -> Survey {
  claim every id, found in result.flaws { are_all_carried(builds, flaws, id, found) }

  positions = Set.of(ids.map(id => builds.position(id))).keys()
  found = sweep.find_flaws(builds.lineage, flaws, positions)
  var by_build = Map<BuildId, BitSet>()
  for i, at in positions { by_build[builds.ids[at]] = found[i] }

  Survey { flaws: by_build }
}

pub fn of_drafts(
  catalog: ProofOnly<Catalog>,
  builds: Family,
  advisories: [Advisory],
  ids: [BuildId],
) -> Survey {
  proved require builds.mirrors(catalog)
  claim result.is_under_drafts(catalog, advisories)

  flaws = advisories.map(advisory => builds.flaw(advisory))
  survey = Survey.of(builds, flaws, ids)
  prove every k, advisory in advisories { is_traced_by(catalog, builds, advisory, flaws[k]) } by {
    is_traced(catalog, builds, advisory, flaws[k])
  }

  survey
}

pub spec fn Survey.is_under_drafts(self, catalog: Catalog, advisories: [Advisory]) -> Bool {
  every id, found in @flaws { are_all_that_affect(catalog, advisories, id, found) }
}

pub spec fn are_all_that_affect(
  catalog: Catalog,
  advisories: [Advisory],
  id: BuildId,
  found: BitSet,
) -> Bool {
  every k: Int {
    found.has(k) == (0 <= k < advisories.size and is_affected(catalog, advisories[k], id))
  }
}

// Returns the places of the advisories that affect each build, however many builds there are.
pub fn in_batches(catalog: Catalog, advisories: [Advisory], ids: [BuildId]) -> List<BitSet> {
  claim result.size == ids.size
  claim every at, id in ids { are_all_that_affect(catalog, advisories, id, result[at]) }

  var found = List.filled(ids.size, BitSet())
  for batch in Batches(catalog, none, ids.map(id => some(id))) {
    invariant every item in _rest.waiting { ids.get(item.at) == some(item.id) }
    invariant found.size == ids.size and every at, id in ids {
      are_all_that_affect(catalog, advisories, id, found[at]) or has_item_at(_rest.waiting, at)
    }

    Batch { items, family: builds, .. } = take batch
    surveyed = of_drafts(proof_only(catalog), builds, advisories, items.map(item => item.id))
    spec later = _rest.waiting
    for done, item in items {
      invariant found.size == ids.size and every at, id in ids {
        are_all_that_affect(catalog, advisories, id, found[at])
          or has_item_at(items[done..], at)
          or has_item_at(later, at)
      }

      found[item.at] = surveyed.flaws_in(item.id)
    }
  }

  found
}

// Some builds and their history, under each published advisory whose flaw entered any of it.
pub type PublishedFlaws {
  pub readonly family: Family,
  pub readonly numbers: List<Int>,  // Of the advisories, lowest first. The survey has their places.
  pub readonly survey: Survey,
  pub readonly catalog: ProofOnly<Catalog>,  // What it was read from.
}
  claim @family.mirrors(@catalog)
  claim every id, found in @survey.flaws { are_all_that_apply(@catalog, @numbers, id, found) }

pub fn PublishedFlaws.of(catalog: Catalog, take builds: Family, ids: [BuildId]) -> PublishedFlaws {
  proved require builds.mirrors(catalog)
  claim identical(result.catalog, catalog)

  numbers = advisories_that_entered(catalog, builds)
  survey = Survey.of(builds, numbers.map(number => published_flaw(catalog, builds, number)), ids)
  PublishedFlaws { family: builds, numbers, survey, catalog: proof_only(catalog) }
}

// Returns the advisories that apply to a build, lowest first. It leaves out any that apply to
// `not_in`, and any whose places aren't `among` those given.
pub fn PublishedFlaws.numbers_of(
  self,
  id: BuildId,
  not_in: BuildId? = none,
  among: read BitSet? = none,
) -> List<Int> {
  claim every number: Int {
    result.has(number)
      == (applies(@catalog, number, id)
        and not (not_in is some(other) and applies(@catalog, number, other))
        and (if among is some(wanted) { has_place_in(@numbers, wanted, number) }))
  }

  var places = copy @survey.flaws_in(id)
  if among is some(wanted) { places.retain_all(wanted) }
  if not_in is some(other) { places.remove_all(@survey.flaws_in(other)) }
  numbers_at(@numbers, places)
}

pub spec fn are_all_that_apply(
  catalog: Catalog,
  numbers: [Int],
  id: BuildId,
  found: BitSet,
) -> Bool {
  (every k: Int {
    found.has(k) == (0 <= k < numbers.size and applies(catalog, numbers[k], id))
  }) and every number: Int { numbers.has(number) or not applies(catalog, number, id) }
}

fn published_flaw(catalog: Catalog, builds: Family, number: Int) -> Flaw {
  proved require builds.mirrors(catalog)
  claim every at, id in builds.ids {
    applies(catalog, number, id) == lineage.carries(builds.lineage.nodes, result, at, [])
  }

  flaw = catalog.published.read(number, row => builds.flaw(row.advisory))
    else panic("an index names no advisory")
  prove every at, id in builds.ids {
    applies(catalog, number, id) == lineage.carries(builds.lineage.nodes, flaw, at, [])
  } by {
    if catalog.published.row(number) is some(row) {
      family.flaw_carries_over(builds, catalog, row.advisory, flaw, at)
    }
  }

  flaw
}

// Returns their numbers, lowest first.
fn advisories_that_entered(catalog: Catalog, builds: Family) -> List<Int> {
  proved require builds.mirrors(catalog)
  claim has_all_that_apply(catalog, builds.ids, result)

  var found = Set<Int>()
  for done, id in builds.ids {
    invariant every each in builds.ids[..done] {
      every number: Int {
        if catalog.published.row(number) is some(row) and row.advisory.introduced.has(each) {
          found.has(number)
        }
      }
    }

    found.extend(catalog.published.all_with_key(it => it.introduced, id).keys())
  }

  prove every at, id in builds.ids {
    every number: Int { found.has(number) or not applies(catalog, number, id) }
  } by {
    applies_only_if_it_entered(catalog, builds, at, number)
  }

  found.keys().sorted()
}

spec fn has_all_that_apply(catalog: Catalog, ids: [BuildId], numbers: [Int]) -> Bool {
  every id in ids {
    every number: Int { numbers.has(number) or not applies(catalog, number, id) }
  }
}

// Returns the numbers at these places, in order.
fn numbers_at(numbers: [Int], places: BitSet) -> List<Int> {
  claim every number: Int { result.has(number) == has_place_in(numbers, places, number) }

  places.list().map(k => numbers[k])
}

pub spec fn has_place_in(numbers: [Int], places: BitSet, number: Int) -> Bool {
  any k in 0..numbers.size { places.has(k) and numbers[k] == number }
}
