// Whether a check is answered, and how soon, follows from which builds it reads together. So that
// has to be as private as the answer is.
import random { Rng }
import ./recording { BuildRecord }
import ./samples { add_branch, add_builds, build, catalog_of, id }

// Records a build of one of a few packages, with any earlier builds as its sources.
fn record_any(edit rng: Rng, edit catalog: Catalog, package_count: Size) -> BuildId {
  all = catalog.builds.all().keys()
  name = "p{rng.below(package_count)}/{all.size}"
  var new: BuildRecord = build(name)
  if rng.choice(all.filter(it => it.package == new.package)) is some(own) { new.parents.push(own) }
  for source in all {
    if rng.below(40) == 0 { new.parents.push(source) }
    if rng.below(10) == 0 { new.bundles.push(source) }
  }

  add_builds(edit catalog, [new])
  id(name)
}

// Returns each batch's items, and the builds that it reads for them.
fn work_on(catalog: Catalog, installed: [Installed]) -> List<(List<Item>, List<BuildId>)> {
  known = installed.map(item => public_build(catalog, item))
  Batches(catalog, "stable", known, min_builds: 4).map(batch => (batch.items, batch.family.ids))
}

test "a check does the same work, whatever is recorded and not released" (seed: u64) {
  var rng = random.new(seed), catalog = catalog_of([]), installed = List<Installed>()
  add_branch(edit catalog, "testing")
  for _ in 0..20 {
    new = record_any(edit rng, edit catalog, 6)
    installed.push(Installed { package: new.package, version: new.version })
    if rng.choice(["stable", "testing", ""]) is some(branch) and branch != "" {
      releases.release(edit catalog, branch, [new])
    }
  }

  before = work_on(catalog, installed)
  for _ in 0..10 {
    _ = record_any(edit rng, edit catalog, 8)
    expect work_on(catalog, installed) == before
  }
}
