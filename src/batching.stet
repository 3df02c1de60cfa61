// Decides which of a check's builds, or of a draft's staged ones, are judged together. That only
// affects the cost: a library that many packages hold should be judged once, and packages with
// little in common apart, since every build in a batch is judged under every advisory in it.
import ./catalog { BuildId, Catalog, Release }
import ./family { Family }
import ./releases

// A known build and its position in the caller's list. Sorting these brings a batch's together.
pub data Item { main_source: Text, id: BuildId, at: Size }
pub Item is Ordered

// Each package's largest source so far, as its number of builds and its name.
pub type Sources { largest: Map<Text, (Int, Text)> = Map() }

pub fn Sources.new() -> Sources { Sources {} }

// Returns the package with the most builds, of this one and those that it takes code from.
pub fn Sources.main_of(edit self, catalog: Catalog, package: Str) -> Text {
  @search(catalog, package, 0).1
}

// A source that's further off than this is passed over, to bound the recursion.
const max_depth = 100

// allow(deep-input): it stops at max_depth.
fn Sources.search(edit self, catalog: Catalog, package: Str, depth: Int) -> (Int, Text) {
  decreases max_depth - depth

  if @largest.get(package) is some(known) { return known }
  var best = (catalog.builds.count_by(it => it.package, package), Text(package))
  if depth >= max_depth { return best }

  // Two packages may take code from each other.
  @largest[package] = best
  for row in catalog.builds.all_with_key(it => it.package, package) {
    for source in row.value().sources() {
      best = max(best, @search(catalog, source.package, depth + 1))
    }
  }

  @largest[package] = best
  best
}

// Some items, their packages' releases to one branch if it's given, and all that those took code
// from.
pub data Batch {
  size: Size,
  family: Family,
  released: Map<Text, List<(BuildId, Release)>>,  // By package, and newest first.
}

pub spec fn Batch.is_from(self, catalog: Catalog, branch: Str) -> Bool {
  @family.mirrors(catalog) and every package, listed in @released {
    releases.are_releases_of(catalog, branch, package, listed)
  }
}

// Takes the first `size` of the sorted items: whole packages with one main source, until they've
// doubled the first package's history.
pub fn Batch.read(catalog: Catalog, branch: Str?, items: [Item]) -> Batch {
  claim min(1, items.size) <= result.size <= items.size and result.family.mirrors(catalog)
  claim if branch is some(name) { result.is_from(catalog, name) }

  var batch = Batch { size: 0, family: Family(), released: Map() }, room = 0
  for done, item in items {
    package = item.id.package
    if not batch.released.has(package) {
      if batch.released.size == 1 { room = 2 * batch.family.ids.size }
      if done > 0 and (item.main_source != items[0].main_source or batch.family.ids.size >= room) {
        break
      }

      released = branch.map(name => releases.newest_first(catalog, name, package)) else []
      batch.family.extend(catalog, released.map(((id, _)) => id))
      batch.released[package] = released
    }

    batch.family.extend(catalog, [item.id])
    batch.size += 1
  }

  batch
}
