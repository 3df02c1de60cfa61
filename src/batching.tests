import ./catalog { Branch }
import ./recording { BuildRecord }
import ./samples { build, id }

// Returns the size of each batch, for a check of every build of version 1.
fn batch_sizes(builds: List<BuildRecord>) -> List<Int> {
  var catalog = Catalog {}, sources = Sources(), items = List<Item>(), sizes = List<Int>()
  catalog.branches.put("stable", Branch { is_supported: true })
  recording.record(edit catalog, recording.Batch { builds })
  for at, it in builds.filter(it => it.version == "1") {
    main_source = sources.main_of(catalog, id("{it.package}/1"))
    items.push(Item { main_source, id: id("{it.package}/1"), at })
  }

  items.sort()
  while sizes.sum() < items.size {
    sizes.push(Batch.read(catalog, "stable", items[sizes.sum()..]).size)
  }

  sizes
}

// Versions a, b and c.
fn library(name: Str) -> List<BuildRecord> {
  [build("{name}/a"), build("{name}/b", "{name}/a"), build("{name}/c", "{name}/b")]
}

test "packages are judged together if they share a library, until they outweigh it" {
  apps = List.filled_by(7, n => build("app{n}/1", bundles: "zlib/c"))
  expect batch_sizes(library("zlib") + apps) == [5, 2]
}

test "packages with different libraries, or with none, are judged apart" {
  apps =
    List.filled_by(4, n => build("app{n}/1", bundles: if n % 2 == 0 { "png/c" } else { "zlib/c" }))
  expect batch_sizes(library("png") + library("zlib") + apps + [build("vim/1")]) == [2, 1, 2]
}

test "the search for a main source ends, where packages hold each other or nest very deeply" {
  mutual = [
    build("gcc/a"),
    build("zlib/a", bundles: "gcc/a"),
    build("gcc/1", "gcc/a", "zlib/a"),
    build("zlib/1", "zlib/a", "gcc/1"),
  ]
  expect batch_sizes(mutual) == [2]

  nested = List.filled_by(998, n => build("p{n + 1}/a", bundles: "p{n}/a"))
  expect batch_sizes([build("p0/a")] + nested + [build("app/1", bundles: "p998/a")]) == [1]
}
