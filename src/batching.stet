// Decides which of the builds that a reply needs are judged together. That only affects the cost: a
// library that many packages hold should be read once, and large histories with little in common
// apart, since a batch's whole history is in memory at once.
import ./catalog { BuildId, Catalog, Release }
import ./family { Family }
import ./releases

// A known build and its position in the caller's list. Sorting these brings a batch's together.
pub data Item { main_source: Text, id: BuildId, at: Size }
pub Item is Ordered

// Returns an item for each of these builds, sorted.
pub fn items_of(catalog: Catalog, ids: [BuildId]) -> List<Item> {
  claim every item in result { item.at < ids.size and ids[item.at] == item.id }
  claim every at in 0..ids.size {
    any item in result { item.at == at }
  }

  var items = List<Item>(), sources = Sources()
  for at, id in ids {
    items.push(Item { main_source: sources.main_of(catalog, id), id, at })
  }

  items.sorted()
}

// A package's number of builds and its name, so that the largest compares as the greatest.
type Weight = (Int, Text)

// A package, and the largest of the others that it takes code from.
data Weights { own: Weight, source: Weight? }

pub type Sources { found: Map<Text, Weights> = Map() }

pub fn Sources.new() -> Sources { Sources {} }

// Returns the other package with the most builds in this one's history, or this one if there's no
// other. The first build that's met stands for its whole package. Only sources are followed, or a
// private build could change how long a stranger's check takes.
pub fn Sources.main_of(edit self, catalog: Catalog, id: BuildId) -> Text {
  weights = @search(catalog, id, 0)
  (weights.source else weights.own).1
}

// A source that's further off than this is passed over, to bound the recursion.
const max_depth = 100

// allow(deep-input): it stops at max_depth.
fn Sources.search(edit self, catalog: Catalog, id: BuildId, depth: Int) -> Weights {
  decreases max_depth - depth

  if @found.get(id.package) is some(known) { return known }
  (count, outside) = history_in_package(catalog, id)
  var weights = Weights { own: (count, id.package), source: none }
  if depth >= max_depth { return weights }

  // Two packages may take code from each other.
  @found[id.package] = weights
  weights.source = outside.map(source => @search(catalog, source, depth + 1).largest()).max()
  @found[id.package] = weights
  weights
}

fn Weights.largest(self) -> Weight { max(@own, @source else @own) }

// Returns how many builds of its own package are in a build's history, and one build of each other
// package that those take code from.
fn history_in_package(catalog: Catalog, start: BuildId) -> (Int, List<BuildId>) {
  var own = Set.of([start]), outside = Map<Text, BuildId>(), done: Size = 0
  while done < own.size {
    for source in catalog.build(own.key_at(done)).sources() {
      if source.package == start.package {
        own.add(source)
      } else if not outside.has(source.package) {
        outside[source.package] = source
      }
    }

    done += 1
  }

  (own.size, outside.values())
}

// Some items, their packages' releases to one branch if it's given, and all that those took code
// from.
pub data Batch {
  size: Size,
  family: Family,
  released: Map<Text, List<(BuildId, Release)>>,  // By package, and newest first.
}

pub spec fn Batch.is_from(self, catalog: Catalog, branch: Str) -> Bool {
  @family.mirrors(catalog) and every package, listed in @released {
    releases.are_releases_of(catalog, branch, package, listed)
  }
}

// Takes the first `size` of the sorted items, in whole packages. Once it has `min_builds`, it ends
// at another main source, or when it has doubled the first package's history.
pub fn Batch.read(
  catalog: Catalog,
  branch: Str?,
  items: [Item],
  min_builds: Int = 10_000,
) -> Batch {
  claim min(1, items.size) <= result.size <= items.size and result.family.mirrors(catalog)
  claim if branch is some(name) { result.is_from(catalog, name) }

  var batch = Batch { size: 0, family: Family(), released: Map() }, room = 0
  for done, item in items {
    package = item.id.package
    if not batch.released.has(package) {
      builds = batch.family.ids.size
      if batch.released.size == 1 { room = 2 * builds }
      should_end = item.main_source != items[0].main_source or builds >= room
      if done > 0 and builds >= min_builds and should_end { break }

      released = branch.map(name => releases.newest_first(catalog, name, package)) else []
      batch.family.extend(catalog, released.map(((id, _)) => id))
      batch.released[package] = released
    }

    batch.family.extend(catalog, [item.id])
    batch.size += 1
  }

  batch
}
