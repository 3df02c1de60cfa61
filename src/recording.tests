import random
import ./samples { build, id }

type Package = zlib | png | ssl
data Sources { parents: List<Package>, bundles: List<Package>, drops: List<Package> }

fn app_with(sources: Sources) -> BuildRecord {
  build(
    "app/1",
    sources.parents.map(it => "{it.name}/1").join(" "),
    sources.bundles.map(it => "{it.name}/1").join(" "),
    sources.drops.map(it => Text(it.name)).join(" "),
  )
}

fn Sources.says_same_as(self, other: Sources) -> Bool {
  Package.all.all(it => {
    @parents.has(it) == other.parents.has(it)
      and @bundles.has(it) == other.bundles.has(it)
      and @drops.has(it) == other.drops.has(it)
  })
}

test "a repeat is accepted just if it says the same, and changes nothing" (
  first: Sources,
  added: Sources,
  seed: u64,
) {
  var rng = random.new(seed), again = first
  match rng.below(4) {
    0 => again.parents.extend(added.parents)
    1 => again.bundles.extend(added.bundles)
    2 => again.drops.extend(added.drops)
    else => again = added
  }

  rng.shuffle(edit again.parents)
  rng.shuffle(edit again.bundles)
  rng.shuffle(edit again.drops)

  var catalog = Catalog {}
  record(edit catalog, SentBuilds {
    builds: Package.all.map(it => build("{it.name}/1")) + [app_with(first)],
  })

  repeat = SentBuilds { builds: [app_with(again)] }
  if again.says_same_as(first) {
    record(edit catalog, repeat)
  } else {
    expect record(edit catalog, repeat) fails error.Error { status: 409, .. }
  }

  expect catalog.build(id("app/1")) == app_with(first).build()
}
