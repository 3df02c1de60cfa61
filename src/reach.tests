import tasks
import ./samples { advisory_for, catalog_of, chain, id }

test "flaws that reach many builds between them aren't all followed at once" {
  packages = List.filled_by(30, n => "p{n}")
  catalog = catalog_of(packages.flat_map(it => chain(it, 301)), packages.map(it => id("{it}/300")))
  (flaws, limits) = (packages.map(it => advisory_for("{it}/0")), tasks.Limits { memory: 300_000 })
  expect tasks.isolated(limits, () => released_packages(catalog, flaws, max_builds: 500))
    == packages.sorted()
}

test "a search for as many builds as are followed at once fits in a request's memory" {
  scale = 64
  catalog = catalog_of(chain("app", max_builds_at_once / scale))
  limits = tasks.Limits { memory: (256 << 20) / scale }
  expect tasks.isolated(limits, () => builds(catalog, advisory_for("app/0")).size)
    == max_builds_at_once / scale
}
