// Recording where each build's code came from.
part proofs/recording

import error
import json { Json }
import ./catalog { Build, BuildId, Catalog, Name, unknown_build }
import ./family { Cycle, Family }
import ./meaning { is_knot, is_well_founded }

pub data BuildRecord {
  package: Name,
  version: Name,
  parents: List<BuildId> = [],
  bundles: List<BuildId> = [],
  drops: List<Name> = [],
}
  where parents.size + bundles.size + drops.size <= 5_000,
    "has over 5,000 parents, bundles and drops"

pub BuildRecord is Json

pub fn BuildRecord.of(id: BuildId, build: Build) -> BuildRecord {
  Build { parents, bundles, drops } = build
  BuildRecord { package: id.package, version: id.version, parents, bundles, drops }
}

fn BuildRecord.id(self) -> BuildId { BuildId { package: @package, version: @version } }

fn BuildRecord.build(self) -> Build {
  Build { parents: @parents, bundles: @bundles, drops: @drops }
}

// Corrections are listed apart, so that a careless repeat can't erase what's known of a build. They
// share a batch with new builds so that an older build can be put before a package's first.
pub data SentBuilds { builds: List<BuildRecord> = [], corrections: List<BuildRecord> = [] }
  where builds.size + corrections.size <= 1_000, "has over 1,000 builds and corrections"

pub SentBuilds is Json

// A failure leaves the batch half recorded, so the change has to fail with it.
pub fn record(edit catalog: Catalog, batch: SentBuilds) {
  claim catalog.adds_to(old catalog)
  claim if succeeds and is_well_founded(old catalog) { is_well_founded(catalog) }

  for at, new in batch.builds {
    field = "builds[{at}]"
    if catalog.builds.get(new.id()) is some(known) {
      if known.says_same_as(new.build()) { continue }
      refuse(field, error.conflict("it's already recorded, with other sources", code: "recorded"))
    }

    spec before = catalog
    put(edit catalog, new, field)
    proof new_build_closes_no_cycle(before, catalog, new.id())
  }

  spec uncorrected = catalog
  for at, correction in batch.corrections {
    field = "corrections[{at}]"
    if not catalog.builds.has(correction.id()) { refuse(field, unknown_build()) }
    put(edit catalog, correction, field)
  }

  check_no_cycle(catalog, batch.corrections)

  // This is why it's enough to have checked the corrected builds.
  proof corrections_close_no_cycle(uncorrected, catalog, batch.corrections)

  check_one_history(catalog, batch.builds, "builds")
  check_one_history(catalog, batch.corrections, "corrections")
}

fn put(edit catalog: Catalog, entry: BuildRecord, field: Str) {
  catalog.check_recorded(entry.parents, "{field}.parents")
  catalog.check_recorded(entry.bundles, "{field}.bundles")
  catalog.builds.put(entry.id(), entry.build())
}

// A new build's sources were all recorded before it, so only a correction can close a cycle.
fn check_no_cycle(catalog: Catalog, corrections: [BuildRecord]) {
  claim if succeeds { are_in_no_knot(catalog, corrections) } else { not is_well_founded(catalog) }

  var family = Family()
  for at, correction in corrections {
    family.add(catalog, correction.id()) catch Cycle {} {
      refuse(
        "corrections[{at}]",
        error.conflict("a build would take code from itself", code: "cycle"),
      )
    }
  }

  proof family_is_in_no_knot(family, catalog, corrections)
}

fn check_one_history(catalog: Catalog, entries: [BuildRecord], field: Str) {
  for at, entry in entries {
    first_builds = catalog.builds.count_by(it => it.first_of, entry.package)
    if first_builds > 1 and catalog.build(entry.id()).is_first_of(entry.package) {
      refuse(
        "{field}[{at}]",
        error.conflict(
          "every build of a package but the first needs a parent in that package",
          code: "no_ancestry",
        ),
      )
    }
  }
}

fn refuse(field: Str, take why: error.Error) { fail error.with_field(why, field) }
