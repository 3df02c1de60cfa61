// Decides which of a check's builds, or of a draft's staged ones, are judged together. That only
// affects the cost: a library that many packages hold should be judged once, and packages with
// little in common apart, since every build in a batch is judged under every advisory in it.
import ./catalog { BuildId, Catalog, Release }
import ./family { Family }
import ./releases

// A known build and its position in the caller's list. Sorting these brings a batch's together.
pub data Item { main_source: Text, id: BuildId, at: Size }
pub Item is Ordered

// Each package's largest source so far, as its number of builds and its name.
pub type Sources { largest: Map<Text, (Int, Text)> = Map() }

pub fn Sources.new() -> Sources { Sources {} }

// Returns the package with the most builds in this one's history. The first build that's met stands
// for its whole package. Only sources are followed, and a package's other builds are never counted,
// or one that's private could change how long a stranger's check takes.
pub fn Sources.main_of(edit self, catalog: Catalog, id: BuildId) -> Text {
  @search(catalog, id, 0).1
}

// A source that's further off than this is passed over, to bound the recursion.
const max_depth = 100

// allow(deep-input): it stops at max_depth.
fn Sources.search(edit self, catalog: Catalog, id: BuildId, depth: Int) -> (Int, Text) {
  decreases max_depth - depth

  if @largest.get(id.package) is some(known) { return known }
  (count, outside) = history_in_package(catalog, id)
  var best = (count, Text(id.package))
  if depth >= max_depth { return best }

  // Two packages may take code from each other.
  @largest[id.package] = best
  for source in outside { best = max(best, @search(catalog, source, depth + 1)) }
  @largest[id.package] = best
  best
}

// Returns how many builds of its own package are in a build's history, and one build of each other
// package that those take code from.
fn history_in_package(catalog: Catalog, start: BuildId) -> (Int, List<BuildId>) {
  var own = Set.of([start]), outside = Map<Text, BuildId>(), done: Size = 0
  while done < own.size {
    for source in catalog.build(own.key_at(done)).sources() {
      if source.package == start.package {
        own.add(source)
      } else if not outside.has(source.package) {
        outside[source.package] = source
      }
    }

    done += 1
  }

  (own.size, outside.values())
}

// Some items, their packages' releases to one branch if it's given, and all that those took code
// from.
pub data Batch {
  size: Size,
  family: Family,
  released: Map<Text, List<(BuildId, Release)>>,  // By package, and newest first.
}

pub spec fn Batch.is_from(self, catalog: Catalog, branch: Str) -> Bool {
  @family.mirrors(catalog) and every package, listed in @released {
    releases.are_releases_of(catalog, branch, package, listed)
  }
}

// Takes the first `size` of the sorted items: whole packages with one main source, until they've
// doubled the first package's history.
pub fn Batch.read(catalog: Catalog, branch: Str?, items: [Item]) -> Batch {
  claim min(1, items.size) <= result.size <= items.size and result.family.mirrors(catalog)
  claim if branch is some(name) { result.is_from(catalog, name) }

  var batch = Batch { size: 0, family: Family(), released: Map() }, room = 0
  for done, item in items {
    package = item.id.package
    if not batch.released.has(package) {
      if batch.released.size == 1 { room = 2 * batch.family.ids.size }
      if done > 0 and (item.main_source != items[0].main_source or batch.family.ids.size >= room) {
        break
      }

      released = branch.map(name => releases.newest_first(catalog, name, package)) else []
      batch.family.extend(catalog, released.map(((id, _)) => id))
      batch.released[package] = released
    }

    batch.family.extend(catalog, [item.id])
    batch.size += 1
  }

  batch
}
