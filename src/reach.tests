import tasks
import ./catalog { Branch }
import ./recording { Batch }
import ./samples { advisory_for, build, id }

test "flaws that reach many builds between them aren't all followed at once" {
  var catalog = Catalog {}
  catalog.branches.put("stable", Branch { is_supported: true })
  packages = List.filled_by(30, n => "p{n}")
  for package in packages {
    history = List.filled_by(300, n => build("{package}/{n + 1}", "{package}/{n}"))
    recording.record(edit catalog, Batch { builds: [build("{package}/0")] + history })
    releases.release(edit catalog, "stable", [id("{package}/300")])
  }

  (flaws, limits) = (packages.map(it => advisory_for("{it}/0")), tasks.Limits { memory: 300_000 })
  expect tasks.isolated(limits, () => released_packages(catalog, flaws, room: 500))
    == packages.sorted()
}
