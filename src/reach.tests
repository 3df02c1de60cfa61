import tasks
import ./catalog { Branch }
import ./recording { SentBuilds }
import ./samples { advisory_for, build, id }

test "flaws that reach many builds between them aren't all followed at once" {
  var catalog = Catalog {}
  catalog.branches.put("stable", Branch { is_supported: true })
  packages = List.filled_by(30, n => "p{n}")
  for package in packages {
    history = List.filled_by(300, n => build("{package}/{n + 1}", "{package}/{n}"))
    recording.record(edit catalog, SentBuilds { builds: [build("{package}/0")] + history })
    releases.release(edit catalog, "stable", [id("{package}/300")])
  }

  (flaws, limits) = (packages.map(it => advisory_for("{it}/0")), tasks.Limits { memory: 300_000 })
  expect tasks.isolated(limits, () => released_packages(catalog, flaws, max_builds: 500))
    == packages.sorted()
}

test "a search for as many builds as are followed at once fits in a request's memory" {
  scale = 64
  var catalog = Catalog {}
  history = List.filled_by(max_builds_at_once / scale - 1, n => build("app/{n + 1}", "app/{n}"))
  for batch in ([build("app/0")] + history).chunks(1_000) {
    recording.record(edit catalog, SentBuilds { builds: batch })
  }

  limits = tasks.Limits { memory: (256 << 20) / scale }
  expect tasks.isolated(limits, () => builds(catalog, advisory_for("app/0")).size)
    == max_builds_at_once / scale
}
