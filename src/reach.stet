// How far a flaw may have spread, which is to the builds that its advisory names and their heirs.
part proofs/reach

import ./advisory { Advisory }
import ./catalog { BuildId, Catalog }
import ./meaning { is_affected, is_released, is_status_of, takes_from }
import ./releases

// Returns every build that may be affected or fixed, under any of the advisories. It stops short if
// it finds more than `room`.
pub fn reached_by(
  catalog: Catalog,
  advisories: [Advisory],
  room: Int = Int.max_value(),
) -> List<BuildId> {
  claim result.size > room or every advisory in advisories {
    every id: BuildId {
      result.has(id) or is_status_of(catalog, advisory, id, :unaffected)
    }
  }

  reached = with_heirs(catalog, advisories.flat_map(advisory => advisory.named_builds()), room)
  prove every advisory in advisories {
    every id: BuildId {
      if reached.size <= room {
        reached.has(id) or is_status_of(catalog, advisory, id, :unaffected)
      }
    }
  } by {
    only_heirs_are_reached(catalog, advisory, reached, id)
  }

  reached
}

// Returns these builds and all that took code from them, however indirectly.
fn with_heirs(catalog: Catalog, ids: [BuildId], room: Int) -> List<BuildId> {
  claim every id in ids { result.has(id) }
  claim result.size > room or has_all_heirs(catalog, result)

  var found = Set.of(ids), waiting = copy ids
  while waiting.pop() is some(id) {
    invariant every each in ids { found.has(each) }
    invariant every each in found { waiting.has(each) or has_heirs_of(catalog, found, each) }

    if found.size > room { break }
    heirs = catalog.builds.all_with_key(it => it.source, id).keys()
    prove every heir: BuildId {
      if takes_from(catalog, heir, id) { heirs.has(heir) }
    }

    for done, heir in heirs {
      invariant every each in ids { found.has(each) }
      invariant every each in heirs[..done] { found.has(each) }
      invariant every each in found {
        each == id or waiting.has(each) or has_heirs_of(catalog, found, each)
      }

      if found.has(heir) { continue }
      found.add(heir)
      waiting.push(heir)
    }
  }

  found.keys()
}

// Returns the packages that have a public build which any of the flaws may reach, in order. Flaws
// that reach more than `room` builds between them are followed apart, to fit in a request's memory.
// allow(deep-input): each level halves the list.
pub fn released_packages(
  catalog: Catalog,
  advisories: [Advisory],
  room: Int = 800_000,
) -> List<Text> {
  decreases advisories.size
  claim every advisory in advisories {
    every id: BuildId {
      result.has(id.package)
        or not (is_released(catalog, id) and is_affected(catalog, advisory, id))
    }
  }

  limit = if advisories.size > 1 { room } else { Int.max_value() }
  if released_among(catalog, reached_by(catalog, advisories, limit), limit) is some(all) {
    return all
  }

  half = advisories.size / 2
  first = released_packages(catalog, advisories[..half], room)
  Set.of(first + released_packages(catalog, advisories[half..], room)).keys().sorted()
}

// Returns none if there are more than `room` builds.
fn released_among(catalog: Catalog, reached: [BuildId], room: Int) -> List<Text>? {
  claim if result is some(names) {
    reached.size <= room
      and every id in reached { names.has(id.package) or not is_released(catalog, id) }
  } else {
    reached.size > room
  }

  if reached.size > room { return none }
  var packages = Set<Text>()
  for done, id in reached {
    invariant every each in reached[..done] {
      packages.has(each.package) or not is_released(catalog, each)
    }

    if not packages.has(id.package) and releases.is_public(catalog, id) { packages.add(id.package) }
  }

  packages.keys().sorted()
}
