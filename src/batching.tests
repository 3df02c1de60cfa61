import ./recording { BuildRecord }
import ./samples { build, catalog_of, chain, id }

// Returns the size of each batch, for a check of every build of version 1.
fn batch_sizes(builds: List<BuildRecord>, min_builds: Int = 0) -> List<Int> {
  catalog = catalog_of(builds)
  ids = builds.filter(it => it.version == "1").map(it => some(id("{it.package}/1")))
  Batches(catalog, "stable", ids, min_builds).map(batch => batch.items.size)
}

// Versions a, b and c.
fn library(name: Str) -> List<BuildRecord> {
  [build("{name}/a"), build("{name}/b", "{name}/a"), build("{name}/c", "{name}/b")]
}

test "packages are judged together if they share a library, until they outweigh it" {
  apps = List.filled_by(7, n => build("app{n}/1", bundles: "zlib/c"))
  expect batch_sizes(library("zlib") + apps) == [5, 2]
}

test "packages with different libraries, or with none, are judged apart" {
  apps =
    List.filled_by(4, n => build("app{n}/1", bundles: if n % 2 == 0 { "png/c" } else { "zlib/c" }))
  expect batch_sizes(library("png") + library("zlib") + apps + [build("vim/1")]) == [2, 1, 2]
}

test "small histories are judged together, whatever they share" {
  expect batch_sizes(List.filled_by(7, n => build("app{n}/1")), min_builds: 3) == [3, 3, 1]
}

test "the search for a main source ends, where packages hold each other or nest very deeply" {
  mutual = [
    build("gcc/a"),
    build("zlib/a", bundles: "gcc/a"),
    build("gcc/1", "gcc/a", "zlib/a"),
    build("zlib/1", "zlib/a", "gcc/1"),
  ]
  expect batch_sizes(mutual) == [2]

  nested = List.filled_by(998, n => build("p{n + 1}/a", bundles: "p{n}/a"))
  expect batch_sizes([build("p0/a")] + nested + [build("app/1", bundles: "p998/a")]) == [1]
}

// What each of many programs takes code from, beside its own earlier builds.
type Sharing = all_libraries | own_choice | through_its_own_library | beside_its_own_library

const library_count = 10

test "a shared history isn't read for each package, however long their own histories are" {
  set_time_limit(120s)
  (sharing, own_builds) = (each(Sharing.all), each(2, 30, 40))
  libraries = List.filled_by(library_count, n => "lib{n}/29")
  var builds = List.filled_by(library_count, n => chain("lib{n}", 30)).join([])
  for n in 0..200 {
    shared = match sharing {
      :own_choice => libraries.filter(it => it != libraries[n % library_count]).join(" ")
      else => libraries.join(" ")
    }

    own = "own{n}/{own_builds - 1}"
    builds.append(match sharing {
      :all_libraries | :own_choice => chain("p{n}", own_builds, shared)
      :through_its_own_library =>
        chain("own{n}", own_builds, shared) + chain("p{n}", own_builds, own)
      :beside_its_own_library =>
        chain("own{n}", own_builds) + chain("p{n}", own_builds, "{own} {shared}")
    })
  }

  catalog = catalog_of(builds)
  latest = List.filled_by(200, n => some(id("p{n}/{own_builds - 1}")))
  builds_read = Batches(catalog, none, latest, min_builds: 1_000).map(it => it.family.ids.size)
  expect builds_read.sum() <= 3 * builds.size
}
