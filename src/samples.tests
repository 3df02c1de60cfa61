// Short ways to write builds, advisories and catalogs in tests.
import json
import ./advisory { Advisory }
import ./catalog { Branch, BuildId, Catalog, Published }
import ./recording { BuildRecord, SentBuilds }
import ./releases
import ./staging { Staged }

// Reads "zlib/1.3".
pub fn id(text: Str) -> BuildId {
  (package, version) = text.cut('/')
  BuildId { package, version: version else panic("no version") }
}

// Reads ids that are separated by spaces.
pub fn ids(text: Str) -> List<BuildId> { text.words().map(word => id(word)) }

// Reads entries such as "stable/zlib/1.3", which are separated by spaces.
pub fn entries(text: Str) -> List<Staged> {
  text.words().map(word => {
    (branch, rest) = word.cut('/')
    BuildId { package, version } = id(rest else panic("no build"))
    Staged { branch, package, version }
  })
}

pub fn build(name: Str, parents: Str = "", bundles: Str = "", drops: Str = "") -> BuildRecord {
  BuildRecord {
    package: id(name).package,
    version: id(name).version,
    parents: ids(parents),
    bundles: ids(bundles),
    drops: drops.words().map(word => id("{word}/1").package),
  }
}

// Returns builds 0 to count - 1 of a package, each of which derives from the one before. The first
// has the bundles.
pub fn chain(package: Str, count: Size, bundles: Str = "") -> List<BuildRecord> {
  List.filled_by(count, n => {
    if n == 0 {
      build("{package}/0", "", bundles)
    } else {
      build("{package}/{n}", "{package}/{n - 1}")
    }
  })
}

pub fn advisory_for(introduced: Str, fixed: Str = "") -> Advisory {
  Advisory {
    title: "Overflow",
    description: "",
    severity: :high,
    introduced: ids(introduced),
    fixed: ids(fixed),
    is_retracted: false,
  }
}

// Returns a catalog of these builds, where stable is supported and has these releases.
pub fn catalog_of(builds: [BuildRecord], released: [BuildId] = []) -> Catalog {
  var catalog = Catalog {}
  add_builds(edit catalog, builds)
  add_branch(edit catalog, "stable", released)
  catalog
}

pub fn add_builds(edit catalog: Catalog, builds: [BuildRecord]) {
  for batch in builds.chunks(1_000) { recording.record(edit catalog, SentBuilds { builds: batch }) }
}

// It's supported.
pub fn add_branch(edit catalog: Catalog, branch: Str, released: [BuildId] = []) {
  catalog.branches.put(branch, Branch { is_supported: true })
  releases.release(edit catalog, branch, released)
}

// Publishes it under the next number, with no draft.
pub fn add_advisory(edit catalog: Catalog, take advisory: Advisory) {
  (number, now) = (catalog.published.size() + 1, Moment.epoch())
  catalog.published.put(number, Published { advisory, published_at: now, updated_at: now })
}

data DraftBody {
  title: Text,
  severity: Text,
  introduced: List<BuildId>,
  fixed: List<BuildId>,
  retracted: Bool,
  embargo_ends: Text?,
  staged: List<Staged>??,  // It's left out if it's none.
}

DraftBody is json.Json { writes_null = true }

pub fn draft_json(
  title: Str,
  introduced: Str,
  fixed: Str = "",
  embargo_ends: Str? = none,
  retracted: Bool = false,
  staged: Str = "",
  severity: Str = "high",
) -> Text {
  json.encode(DraftBody {
    title,
    severity,
    introduced: ids(introduced),
    fixed: ids(fixed),
    retracted,
    embargo_ends,
    staged: if staged.is_empty() { none } else { some(some(entries(staged))) },
  })
}
