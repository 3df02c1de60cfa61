// Short ways to write builds in tests.
import ./catalog { BuildId }
import ./recording { BuildRecord }

// Reads "zlib/1.3".
pub fn id(text: Str) -> BuildId {
  (package, version) = text.cut('/')
  BuildId { package, version: version else panic("no version") }
}

// Reads ids that are separated by spaces.
pub fn ids(text: Str) -> List<BuildId> { text.words().map(word => id(word)) }

pub fn build(name: Str, parents: Str = "", bundles: Str = "", drops: Str = "") -> BuildRecord {
  BuildRecord {
    package: id(name).package,
    version: id(name).version,
    parents: ids(parents),
    bundles: ids(bundles),
    drops: drops.words().map(word => id("{word}/1").package),
  }
}
