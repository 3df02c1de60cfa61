// Which of many advisories affect each of some builds. The history that they share is gone through
// once for hundreds of advisories, and not once for each.
part proofs/survey

import bitset { BitSet }
import ./advisory { Advisory }
import ./catalog { BuildId, Catalog }
import ./family { Family }
import ./lineage { Flaw }
import ./meaning { applies, is_affected }
import ./sweep

// A build's set has the places of its advisories in the list that the survey was made from.
pub type Survey { pub readonly flaws: Map<BuildId, BitSet> }

pub fn Survey.flaws_in(self, id: BuildId) -> read BitSet {
  @flaws.get(id) else panic("the build wasn't surveyed")
}

// Every build has to be in the family.
fn Survey.of(builds: Family, flaws: [Flaw], ids: [BuildId]) -> Survey {
  distinct = Set.of(ids).keys()
  found = sweep.flaws_in(builds.lineage, flaws, distinct.map(id => builds.position(id)))
  var survey = Survey { flaws: Map() }
  for at, set in take found { survey.flaws[distinct[at]] = set }
  survey
}

pub fn Survey.of_drafts(
  catalog: ProofOnly<Catalog>,
  builds: Family,
  advisories: [Advisory],
  ids: [BuildId],
) -> Survey {
  proved require builds.mirrors(catalog)
  claim result.is_under_drafts(catalog, advisories)

  Survey.of(builds, advisories.map(advisory => builds.flaw(advisory)), ids)
}

pub spec fn Survey.is_under_drafts(self, catalog: Catalog, advisories: [Advisory]) -> Bool {
  every id, found in @flaws {
    every k: Int {
      found.has(k) == (0 <= k < advisories.size and is_affected(catalog, advisories[k], id))
    }
  }
}

pub fn Survey.of_published(
  catalog: Catalog,
  builds: Family,
  numbers: [Int],
  ids: [BuildId],
) -> Survey {
  proved require builds.mirrors(catalog)
  claim result.is_under_published(catalog, numbers)

  flaws = numbers.map(number => {
    catalog.published.read(number, row => builds.flaw(row.advisory))
      else panic("an index names no advisory")
  })

  Survey.of(builds, flaws, ids)
}

pub spec fn Survey.is_under_published(self, catalog: Catalog, numbers: [Int]) -> Bool {
  every id, found in @flaws {
    every k: Int {
      found.has(k) == (0 <= k < numbers.size and applies(catalog, numbers[k], id))
    }
  }
}

// Returns the numbers of the published advisories whose flaws entered any of the builds, in order.
pub fn advisories_that_entered(catalog: Catalog, builds: Family) -> List<Int> {
  proved require builds.mirrors(catalog)
  claim has_all_that_apply(catalog, builds.ids, result)

  var found = Set<Int>()
  for done, id in builds.ids {
    invariant every each in builds.ids[..done] {
      every number: Int {
        if catalog.published.row(number) is some(row) and row.advisory.introduced.has(each) {
          found.has(number)
        }
      }
    }

    found.extend(catalog.published.all_with_key(it => it.introduced, id).keys())
  }

  prove every at, id in builds.ids {
    every number: Int { found.has(number) or not applies(catalog, number, id) }
  } by {
    applies_only_if_it_entered(catalog, builds, at, number)
  }

  found.keys().sorted()
}

pub spec fn has_all_that_apply(catalog: Catalog, ids: [BuildId], numbers: [Int]) -> Bool {
  every id in ids {
    every number: Int { numbers.has(number) or not applies(catalog, number, id) }
  }
}
