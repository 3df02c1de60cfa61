import tasks
import ./samples { add_builds, advisory_for, build, catalog_of, chain, ids }

// How each build of an image follows from those before it.
type Shape = line | fan | merges | reimports

const part_count = 1_000
const image_count = 1_000

// zlib 1 is released. Nothing else is, of the many parts and images that hold a copy of it.
fn catalog_with_unreleased_images(shape: Shape) -> Catalog {
  parts = List.filled_by(part_count, n => "part{n}/1")
  var builds = [build("zlib/1")] + parts.map(part => build(part, bundles: "zlib/1"))
  builds.push(build("image/0", bundles: parts.join(" ")))
  for n in 1..image_count {
    builds.push(match shape {
      :line => build("image/{n}", "image/{n - 1}")
      :fan => build("image/{n}", "image/0")
      :merges => build("image/{n}", "image/{n - 1} image/{n / 2}")
      :reimports => build("image/{n}", "image/{n - 1}", parts[n])
    })
  }

  catalog_of(builds, released: ids("zlib/1"))
}

// Otherwise a public page could be made to fail by builds that the public can't see.
test "an unreleased build adds at most 1 KB to the work on branches, whatever it inherits" {
  catalog = catalog_with_unreleased_images(each(Shape.all))
  limits = tasks.Limits { memory: (part_count + image_count) * 1_000 }
  branches = tasks.isolated(limits, () => of_branches(catalog, advisory_for("zlib/1")))
  expect branches == [
    BranchStatus {
      branch: "stable",
      lacks_fix: true,
      builds: [BranchBuild { package: "zlib", version: "1", status: :affected }],
    },
  ]
}

test "an unreleased build doesn't bring in the history of its package's releases" {
  var catalog = catalog_of([build("zlib/1")] + chain("app", 999), released: ids("zlib/1 app/998"))
  before = of_branches(catalog, advisory_for("zlib/1"))

  add_builds(edit catalog, [build("app/999", "app/998", "zlib/1")])
  limits = tasks.Limits { memory: 100_000 }
  expect tasks.isolated(limits, () => of_branches(catalog, advisory_for("zlib/1"))) == before
}
