// The record of what the operating system ships, and of what has been published about it. Nothing
// here depends on an embargoed advisory, and the public's answers come from here alone.
import error
import json { Json }
import server/store
import ./advisory { Advisory }

// The name of a branch or a package, or a version. Names are only ever compared for equality.
pub type Name = Text
  where is_name(it),
    "must be 1 to 200 letters, digits or . _ + - ~ : ^ @, and start with a letter or a digit"

const name_bytes = ascii_set_where(c => {
  c is 'a'..='z' | 'A'..='Z' | '0'..='9' | '.' | '_' | '+' | '-' | '~' | ':' | '^' | '@'
})

fn is_name(text: Str) -> Bool {
  first = text.get(0) else return false
  text.size <= 200
    and (first.is_letter() or first.is_digit())
    and text.bytes.all(byte => name_bytes.has(byte))
}

pub data Branch { is_supported: Bool }

pub data BuildId { package: Name, version: Name }
pub BuildId is Json
pub BuildId is Ordered

// Where a build's code came from. It inherits its parents' copies, apart from those of a package
// that it bundles afresh or drops.
pub data Build { parents: List<BuildId> = [], bundles: List<BuildId> = [], drops: List<Name> = [] }

pub fn Build.sources(self) -> List<BuildId> { @parents + @bundles }

// The order of a build's lists means nothing, and nor does a repeat in one.
pub fn Build.says_same_as(self, other: Build) -> Bool {
  Set.of(@parents) == Set.of(other.parents)
    and Set.of(@bundles) == Set.of(other.bundles)
    and Set.of(@drops) == Set.of(other.drops)
}

pub fn Build.is_first_of(self, package: Str) -> Bool {
  @parents.all(parent => parent.package != package)
}

pub data BuildIndexes {
  package: store.Index<Text>,
  source: store.Index<BuildId>,
  first_of: store.Index<Text>,
}

pub BuildIndexes is store.Indexes<BuildId, Build> {
  fn add_keys(edit self, id: BuildId, build: Build) {
    claim every key: BuildId {
      @source.has(key)
        == ((old @source).has(key) or build.parents.has(key) or build.bundles.has(key))
    }

    @package.add(id.package)
    spec var done = 0
    for source in build.sources() {
      // The proof is slow without this.
      invariant every key: BuildId {
        @source.has(key)
          == ((old @source).has(key) or (build.parents + build.bundles)[..done].has(key))
      }

      @source.add(source)
      spec done += 1
    }

    // Only one build of a package may start its history. A second would look free of all of the
    // package's flaws, with nothing but its version number to say so.
    if build.is_first_of(id.package) { @first_of.add_unique(id.package) }
  }
}

// A build's place on a branch. `turn` counts the releases of its package there before it, and is
// the only sense in which one build is newer than another.
pub data Release { turn: Int, is_withdrawn: Bool = false }

pub data ReleaseIndexes { in_turn: store.Index<(Text, Text, Int)> }

pub ReleaseIndexes is store.Indexes<(BuildId, Text), Release> {
  fn add_keys(edit self, key: (BuildId, Text), release: Release) {
    (id, branch) = key
    @in_turn.add_unique((branch, id.package, release.turn))
  }
}

// A draft's words as they were when a coordinator last published it.
pub data Published { advisory: Advisory, published_at: Moment, updated_at: Moment }

pub data PublishedIndexes { introduced: store.Index<BuildId> }

pub PublishedIndexes is store.Indexes<Int, Published> {
  fn add_keys(edit self, _number: Int, published: Published) {
    claim every key: BuildId {
      @introduced.has(key) == ((old @introduced).has(key) or published.advisory.introduced.has(key))
    }

    for id in published.advisory.introduced { @introduced.add(id) }
  }
}

pub type Catalog {
  pub branches: store.Table<Text, Branch> = store.Table(),
  pub builds: store.Table<BuildId, Build, store.InMemory, BuildIndexes> = store.Table(),

  // By build and branch.
  pub releases: store.Table<(BuildId, Text), Release, store.InMemory, ReleaseIndexes> =
    store.Table(),

  // Numbers are given at publication, so that no gap shows where a draft is.
  pub published: store.Table<Int, Published, store.InMemory, PublishedIndexes> = store.Table(),
}

pub Catalog is store.Tables

// No build has been forgotten since `before`, and each that's new or corrected has its sources.
pub spec fn Catalog.adds_to(self, before: Catalog) -> Bool {
  every id: BuildId {
    @builds.row(id) == before.builds.row(id)
      or (@builds.row(id) is some(build) and @has_sources_of(build))
  }
}

pub spec fn Catalog.has_sources_of(self, build: Build) -> Bool {
  (every parent in build.parents { @builds.row(parent) is not none })
    and (every bundled in build.bundles { @builds.row(bundled) is not none })
}

// For an id that came from the stored data, where `State.rules` keeps it valid.
pub fn Catalog.build(self, id: BuildId) -> Build {
  @builds.get(id) else panic("a stored id names no build")
}

// For ids that came from a request's `field`.
pub fn Catalog.check_recorded(self, ids: [BuildId], field: Str) {
  claim succeeds == every id in ids { @builds.row(id) is not none }

  if ids.find_where(id => not @builds.has(id)) is some(at) {
    fail error.with_field(unknown_build(), "{field}[{at}]")
  }
}

pub fn unknown_build() -> error.Error {
  error.new(422, "that build isn't recorded", code: "unknown_build")
}

pub fn unknown_branch() -> error.Error {
  error.new(422, "there's no such branch", code: "unknown_branch")
}
