// Decides which of the builds that a reply needs are judged together. That only affects the cost: a
// library that many packages hold should be read once, and large histories with little in common
// apart, since a batch's whole history is in memory at once.
import ./catalog { BuildId, Catalog, Release }
import ./family { Family }
import ./releases

// A build, and its position in the caller's list. Sorting these brings a batch's together.
pub data Item { main_source: Text, id: BuildId, at: Size }
pub Item is Ordered

// Some items, their packages' releases to one branch if it's given, and all that those took code
// from.
pub data Batch { items: List<Item>, family: Family, released: Released }

// By package, and newest first.
pub type Released = Map<Text, List<(BuildId, Release)>>

pub spec fn are_releases_to(catalog: Catalog, branch: Str, released: Released) -> Bool {
  every package, listed in released { releases.are_releases_of(catalog, branch, package, listed) }
}

// A loop over these reads one batch at a time.
pub type Batches {
  pub readonly catalog: read Catalog,
  pub readonly branch: Str?,
  min_builds: Int,
  pub readonly waiting: List<Item>,  // The next one is last.
}

// Each build of `ids` is in one batch, and a none is passed over.
pub fn Batches.new(
  catalog: Catalog,
  branch: Str?,
  ids: [BuildId?],
  min_builds: Int = 10_000,
) -> Batches {
  claim identical(result.catalog, catalog) and result.branch == branch
  claim are_items_of(ids, result.waiting)

  var items = List<Item>(), sources = Sources {}
  for at, wanted in ids {
    invariant are_items_of(ids[..at], items)

    id = wanted else continue

    // A batch also reads the package's releases, and the current one tends to have the most
    // history.
    current = if branch is some(name) { releases.current(catalog, name, id.package) } else { none }
    items.push(Item { main_source: sources.main_of(catalog, current else id), id, at })
  }

  items.sort()
  items.reverse()
  Batches { catalog, branch, min_builds, waiting: items }
}

spec fn are_items_of(ids: [BuildId?], items: [Item]) -> Bool {
  (every item in items { item.is_of(ids) })
    and every at, id in ids { id is none or has_item_at(items, at) }
}

pub spec fn Item.is_of(self, ids: [BuildId?]) -> Bool { @at < ids.size and ids[@at] == some(@id) }

pub spec fn has_item_at(items: [Item], at: Int) -> Bool {
  any item in items { item.at == at }
}

pub Batches is Iterator {
  // Takes whole packages. Once it has `min_builds`, a batch ends at another main source, or when it
  // has doubled the first package's history.
  fn next(edit self) -> Batch? {
    claim identical(@catalog, old @catalog) and @branch == old @branch
    claim if result is some(batch) {
      batch.items.size > 0
        and batch.family.mirrors(@catalog)
        and (if @branch is some(name) { are_releases_to(@catalog, name, batch.released) })
        and every item: Item {
          (old @waiting).has(item) == (batch.items.has(item) or @waiting.has(item))
        }
    } else {
      (old @waiting).size == 0 and @waiting.size == 0
    }

    if @waiting.is_empty() { return none }
    var batch = Batch { items: [], family: Family(), released: Map() }, doubled = 0
    while @waiting.pop() is some(item) {
      package = item.id.package
      if not batch.released.has(package) {
        builds = batch.family.ids.size
        if batch.released.size == 1 { doubled = 2 * builds }
        if batch.items.first() is some(first)
            and builds >= @min_builds
            and (item.main_source != first.main_source or builds >= doubled) {
          @waiting.push(item)
          break
        }

        released = @branch.map(name => releases.newest_first(@catalog, name, package)) else []
        batch.family.extend(@catalog, released.map(((id, _)) => id))
        batch.released[package] = released
      }

      batch.family.extend(@catalog, [item.id])
      batch.items.push(item)
    }

    batch
  }
}

// A package's number of builds and its name, so that the largest compares as the greatest.
type Weight = (Int, Text)

// A package, and the largest of the others that it takes code from.
data Weights { own: Weight, source: Weight? }

type Sources { found: Map<Text, Weights> = Map() }

// Returns the other package with the most builds in this one's history, or this one if there's no
// other. The first build that's met stands for its whole package. Only sources are followed, or a
// private build could change how long a stranger's check takes.
fn Sources.main_of(edit self, catalog: Catalog, id: BuildId) -> Text {
  weights = @search(catalog, id, 0)
  (weights.source else weights.own).1
}

// A source that's further off than this is passed over, to bound the recursion.
const max_depth = 100

// allow(deep-input): it stops at max_depth.
fn Sources.search(edit self, catalog: Catalog, id: BuildId, depth: Int) -> Weights {
  decreases max_depth - depth

  if @found.get(id.package) is some(known) { return known }
  (count, outside) = history_in_package(catalog, id)
  var weights = Weights { own: (count, id.package), source: none }
  if depth >= max_depth { return weights }

  // Two packages may take code from each other.
  @found[id.package] = weights
  weights.source = outside.map(source => @search(catalog, source, depth + 1).largest()).max()
  @found[id.package] = weights
  weights
}

fn Weights.largest(self) -> Weight { max(@own, @source else @own) }

// Returns how many builds of its own package are in a build's history, and one build of each other
// package that those take code from.
fn history_in_package(catalog: Catalog, start: BuildId) -> (Int, List<BuildId>) {
  var own = Set.of([start]), outside = Map<Text, BuildId>(), done: Size = 0
  while done < own.size {
    for source in catalog.build(own.key_at(done)).sources() {
      if source.package == start.package {
        own.add(source)
      } else if not outside.has(source.package) {
        outside[source.package] = source
      }
    }

    done += 1
  }

  (own.size, outside.values())
}
