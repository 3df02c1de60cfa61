// How far a flaw may have spread, which is to the builds that its advisory names and their heirs.
part proofs/reach

import ./advisory { Advisory }
import ./catalog { BuildId, Catalog }
import ./meaning { is_affected, is_released, is_status_of, takes_from }
import ./releases

// Returns every build that may be affected or fixed.
pub fn builds(catalog: Catalog, advisory: Advisory) -> List<BuildId> {
  claim has_all_met(catalog, advisory, result)

  builds_up_to(catalog, [advisory], none) else panic("a search with no limit gave up")
}

pub spec fn has_all_met(catalog: Catalog, advisory: Advisory, ids: [BuildId]) -> Bool {
  every id: BuildId {
    ids.has(id) or is_status_of(catalog, advisory, id, :unaffected)
  }
}

// The same under any of several advisories. Returns none if that's more than `max_builds`.
fn builds_up_to(catalog: Catalog, advisories: [Advisory], max_builds: Int?) -> List<BuildId>? {
  claim if result is some(reached) {
    every advisory in advisories { has_all_met(catalog, advisory, reached) }
  } else {
    max_builds is not none
  }

  named = advisories.flat_map(advisory => advisory.named_builds())
  reached = try with_heirs(catalog, named, max_builds)
  prove every advisory in advisories {
    every id: BuildId {
      reached.has(id) or is_status_of(catalog, advisory, id, :unaffected)
    }
  } by {
    only_heirs_are_reached(catalog, advisory, reached, id)
  }

  reached
}

// Returns these builds and all that took code from them, however indirectly, or none if that's more
// than `max_builds`.
fn with_heirs(catalog: Catalog, ids: [BuildId], max_builds: Int?) -> List<BuildId>? {
  claim if result is some(reached) {
    has_all_heirs(catalog, reached) and every id in ids { reached.has(id) }
  } else {
    max_builds is not none
  }

  var found = Set.of(ids), waiting = copy ids
  while waiting.pop() is some(id) {
    invariant every each in ids { found.has(each) }
    invariant every each in found { waiting.has(each) or has_heirs_of(catalog, found, each) }

    if max_builds is some(most) and found.size > most { return none }
    heirs = catalog.builds.all_with_key(it => it.source, id).keys()
    prove every heir: BuildId {
      if takes_from(catalog, heir, id) { heirs.has(heir) }
    }

    for done, heir in heirs {
      invariant every each in ids { found.has(each) }
      invariant every each in heirs[..done] { found.has(each) }
      invariant every each in found {
        each == id or waiting.has(each) or has_heirs_of(catalog, found, each)
      }

      if found.has(heir) { continue }
      found.add(heir)
      waiting.push(heir)
    }
  }

  found.keys()
}

// A search takes about 250 bytes for each build with a short name, so this many take about 200 of a
// request's 256 MiB. reach.tests checks that they fit, at a smaller scale.
const max_builds_at_once = 800_000

// Returns the packages that have a public build which any of the flaws may reach, in order. Flaws
// that reach more than `max_builds` between them are followed apart, but one is never cut short.
// allow(deep-input): each level halves the list.
pub fn released_packages(
  catalog: Catalog,
  advisories: [Advisory],
  max_builds: Int = max_builds_at_once,
) -> List<Text> {
  decreases advisories.size
  claim every advisory in advisories {
    every id: BuildId {
      result.has(id.package)
        or not (is_released(catalog, id) and is_affected(catalog, advisory, id))
    }
  }

  limit: Int? = if advisories.size > 1 { max_builds } else { none }
  if builds_up_to(catalog, advisories, limit) is some(reached) {
    return released_among(catalog, reached)
  }

  half = advisories.size / 2
  first = released_packages(catalog, advisories[..half], max_builds)
  Set.of(first + released_packages(catalog, advisories[half..], max_builds)).keys().sorted()
}

fn released_among(catalog: Catalog, reached: [BuildId]) -> List<Text> {
  claim every id in reached { result.has(id.package) or not is_released(catalog, id) }

  var packages = Set<Text>()
  for done, id in reached {
    invariant every each in reached[..done] {
      packages.has(each.package) or not is_released(catalog, each)
    }

    if not packages.has(id.package) and releases.is_public(catalog, id) { packages.add(id.package) }
  }

  packages.keys().sorted()
}
