// The fixes that a draft holds back, to be released when it's published.
import error
import json { Json }
import ./advisory { Advisory }
import ./audit
import ./batching { Batch, Item, Sources }
import ./catalog { BuildId, Catalog, Name, unknown_branch, unknown_build }
import ./coverage { BranchStatus }
import ./family { Family }
import ./lineage { Status }
import ./releases

// A build, and the branch that it's meant for.
pub data Staged { branch: Name, package: Name, version: Name }
pub Staged is Json

pub fn Staged.id(self) -> BuildId { BuildId { package: @package, version: @version } }

pub fn Staged.is_for(self, branch: Str, id: BuildId) -> Bool {
  @branch == branch and @package == id.package and @version == id.version
}

// For entries that came from a request.
pub fn check_entries(catalog: Catalog, staged: [Staged]) {
  var places = Set<(Name, Name)>()
  for at, entry in staged {
    if not catalog.branches.has(entry.branch) { refuse(at, unknown_branch()) }
    if not catalog.builds.has(entry.id()) { refuse(at, unknown_build()) }
    if places.has((entry.branch, entry.package)) {
      refuse(
        at,
        error.new(422, "that package is already staged for that branch", code: "duplicate"),
      )
    }

    places.add((entry.branch, entry.package))
  }
}

fn refuse(at: Size, take why: error.Error) { fail error.with_field(why, "staged[{at}]") }

// An entry is in the first of these states that applies.
pub type Readiness =
  | released
  | withdrawn
  | affected
  | behind(BuildId)       // It doesn't derive from this current build.
  | adds_flaw(List<Int>)  // These published advisories affect it, and not the current build.
  | ready

pub fn Readiness.blocks(self) -> Bool {
  match self {
    :affected | :behind(_) | :adds_flaw(_) => true
    :released | :withdrawn | :ready => false
  }
}

// Returns the state of each of a draft's entries. `own` is the number that the draft is published
// under, if it is, whose words it would replace.
pub fn judge(catalog: Catalog, advisory: Advisory, own: Int?, staged: [Staged]) -> List<Readiness> {
  var states = staged.map(entry => state_if_released(catalog, entry))
  var waiting = List<Item>(), sources = Sources()
  for at, entry in staged {
    if states[at] is not none { continue }
    waiting.push(Item { main_source: sources.main_of(catalog, entry.package), id: entry.id(), at })
  }

  waiting.sort()
  var done: Size = 0
  while done < waiting.size {
    Batch { size, family: builds, .. } = Batch.read(catalog, none, waiting[done..])
    flaws = Flaws.of(catalog, advisory, own, builds)
    for item in waiting[done..done + size] {
      entry = staged[item.at]
      states[item.at] =
        flaws.state_of(entry.id(), releases.current(catalog, entry.branch, entry.package))
    }

    done += size
  }

  states.map(state => state else panic("an entry wasn't judged"))
}

fn state_if_released(catalog: Catalog, entry: Staged) -> Readiness? {
  release = try catalog.releases.get((entry.id(), entry.branch))
  if release.is_withdrawn { :withdrawn } else { :released }
}

// A batch's builds, under a draft and under each other advisory whose flaw entered any of them.
type Flaws {
  family: Family,
  drafted: List<Status>,
  others: List<(Int, List<Status>)>,  // By number, lowest first.

  // What it was read from.
  catalog: ProofOnly<Catalog>,
}

fn Flaws.of(catalog: Catalog, advisory: Advisory, own: Int?, take builds: Family) -> Flaws {
  proved require builds.mirrors(catalog)

  drafted = builds.lineage.statuses(builds.flaw(advisory))
  others = audit.advisories_that_entered(catalog, builds)
    .filter(number => own != some(number))
    .map(number => (number, audit.statuses_under(catalog, builds, number)))
  Flaws { family: builds, drafted, others, catalog: proof_only(catalog) }
}

// Returns the state of a build that hasn't been released to the branch where `current` is.
fn Flaws.state_of(self, id: BuildId, current: BuildId?) -> Readiness {
  if @drafted[@family.position(id)] is :affected { return :affected }
  replaced = current else return :ready
  if not @family.derives(id, replaced, @catalog) { return :behind(replaced) }
  added = @added_by(@family.position(id), @family.position(replaced))
  if added.is_empty() { :ready } else { :adds_flaw(added) }
}

// Returns the other advisories that affect the build at one position, and not the one it replaces.
fn Flaws.added_by(self, build: Size, replaced: Size) -> List<Int> {
  var added = List<Int>()
  for (number, statuses) in @others {
    if statuses[build] is :affected and statuses[replaced] is not :affected { added.push(number) }
  }

  added
}

// Returns the supported branches as they'd be with the ready builds released. `present` is how they
// are without those.
pub fn preview(
  catalog: Catalog,
  advisory: Advisory,
  staged: [Staged],
  states: [Readiness],
  present: [BranchStatus],
) -> List<BranchStatus> {
  ready = ready_entries(staged, states).map(entry => (Text(entry.branch), entry.id()))
  coverage.with_releases(catalog, advisory, present, ready)
}

fn ready_entries(staged: [Staged], states: [Readiness]) -> List<Staged> {
  var ready = List<Staged>()
  for at, entry in staged {
    if states[at] is :ready { ready.push(entry) }
  }

  ready
}

// Releases the ready builds, or refuses and releases none if any entry blocks.
pub fn release(edit catalog: Catalog, advisory: Advisory, own: Int?, staged: [Staged]) {
  states = judge(catalog, advisory, own, staged)
  if states.find_where(state => state.blocks()) is some(at) {
    refuse(
      at,
      error.conflict("that build isn't ready, and the draft's status says why", code: "not_ready"),
    )
  }

  for entry in ready_entries(staged, states) {
    releases.release(edit catalog, entry.branch, [entry.id()]) catch _ {
      panic("a staged entry names no branch or no build")
    }
  }
}
