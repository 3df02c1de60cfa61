// The fixes that a draft holds back, to be released when it's published.
import error
import json { Json }
import ./advisory { Advisory }
import ./batching { Batches }
import ./catalog { BuildId, Catalog, Name, unknown_branch, unknown_build }
import ./coverage { BranchStatus }
import ./family { Family }
import ./meaning { adds, descends, is_affected, is_current, is_on_offer }
import ./releases
import ./survey { PublishedFlaws, Survey }

// A build, and the branch that it's meant for.
pub data Staged { branch: Name, package: Name, version: Name }
pub Staged is Json

pub fn Staged.id(self) -> BuildId { BuildId { package: @package, version: @version } }

pub fn Staged.is_for(self, branch: Str, id: BuildId) -> Bool {
  @branch == branch and @package == id.package and @version == id.version
}

// What a draft would publish. `own` is the number that it's published under, if it is, whose words
// it would replace.
pub data Plan { advisory: Advisory, own: Int?, staged: List<Staged> }

// For entries that came from a request.
pub fn check_entries(catalog: Catalog, staged: [Staged]) {
  var places = Set<(Name, Name)>()
  for at, entry in staged {
    if not catalog.branches.has(entry.branch) { refuse(at, unknown_branch()) }
    if not catalog.builds.has(entry.id()) { refuse(at, unknown_build()) }
    if places.has((entry.branch, entry.package)) {
      refuse(
        at,
        error.new(422, "that package is already staged for that branch", code: "duplicate"),
      )
    }

    places.add((entry.branch, entry.package))
  }
}

fn refuse(at: Size, take why: error.Error) { fail error.with_field(why, "staged[{at}]") }

// An entry is in the first of these states that applies.
pub type Readiness =
  | released
  | withdrawn
  | affected
  | behind(BuildId)       // It doesn't derive from this current build.
  | adds_flaw(List<Int>)  // These published advisories affect it, and not the current build.
  | ready

pub fn Readiness.blocks(self) -> Bool {
  match self {
    :affected | :behind(_) | :adds_flaw(_) => true
    :released | :withdrawn | :ready => false
  }
}

// Whether this is the state that the stored records give an entry.
pub spec fn Readiness.is_of(self, catalog: Catalog, plan: Plan, entry: Staged) -> Bool {
  id = entry.id()
  if catalog.releases.row((id, entry.branch)) is some(row) {
    return if row.is_withdrawn { self is :withdrawn } else { self is :released }
  }

  if is_affected(catalog, plan.advisory, id) { return self is :affected }
  has_current = any other: BuildId {
    other.package == id.package and is_on_offer(catalog, entry.branch, other)
  }

  if not has_current { return self is :ready }
  any current: BuildId {
    current.package == id.package
      and is_current(catalog, entry.branch, current)
      and @compares(catalog, plan.own, id, current)
  }
}

spec fn Readiness.compares(
  self,
  catalog: Catalog,
  own: Int?,
  id: BuildId,
  current: BuildId,
) -> Bool {
  match self {
    :behind(shown) => shown == current and not descends(catalog, id, current)
    :adds_flaw(numbers) => descends(catalog, id, current)
      and numbers.size > 0
      and every number: Int {
        numbers.has(number) == adds(catalog, own, number, id, current)
      }
    :ready => descends(catalog, id, current)
      and every number: Int { not adds(catalog, own, number, id, current) }
    :released | :withdrawn | :affected => false
  }
}

// Returns the state of each of a draft's entries.
pub fn judge(catalog: Catalog, plan: Plan) -> List<Readiness> {
  claim are_states_of(catalog, plan, result)

  judge_all(catalog, [plan])[0]
}

pub spec fn are_states_of(catalog: Catalog, plan: Plan, states: [Readiness]) -> Bool {
  states.size == plan.staged.size
    and every at, entry in plan.staged { states[at].is_of(catalog, plan, entry) }
}

// The same for several drafts, whose builds may share a history.
pub fn judge_all(catalog: Catalog, plans: [Plan]) -> List<List<Readiness>> {
  claim result.size == plans.size
  claim every k, plan in plans { are_states_of(catalog, plan, result[k]) }

  var judged = Map<Place, Readiness>(), waiting = List<Place>()
  for k, plan in plans {
    invariant are_judged(catalog, plans, judged) and are_unreleased(catalog, plans, waiting)

    for at, entry in plan.staged {
      match state_if_released(catalog, entry) {
        some(state) => judged[Place { plan: k, at }] = state
        none => waiting.push(Place { plan: k, at })
      }
    }
  }

  advisories = plans.map(plan => plan.advisory)
  for batch in Batches(catalog, none, waiting.map(place => some(place.entry(plans).id()))) {
    invariant are_judged(catalog, plans, judged)

    places = batch.items.map(item => waiting[item.at])
    of_batch = Judge.of(catalog, advisories, batch.family, places.map(place => place.entry(plans)))
    for place in places { judged[place] = of_batch.state_of(catalog, plans, place) }
  }

  List.filled_by(plans.size, k => List.filled_by(plans[k].staged.size, at => {
    judged.get(Place { plan: k, at }) else panic("an entry wasn't judged")
  }))
}

// Where an entry is, in a list of plans.
data Place { plan: Size, at: Size }

fn Place.entry(self, plans: [Plan]) -> read Staged { plans[@plan].staged[@at] }

spec fn are_judged(catalog: Catalog, plans: [Plan], judged: Map<Place, Readiness>) -> Bool {
  every place, state in judged {
    plans.get(place.plan) is some(plan)
      and plan.staged.get(place.at) is some(entry)
      and state.is_of(catalog, plan, entry)
  }
}

spec fn are_unreleased(catalog: Catalog, plans: [Plan], places: [Place]) -> Bool {
  every place in places {
    plans.get(place.plan)?.staged.get(place.at) is some(entry)
      and catalog.releases.row((entry.id(), entry.branch)) is none
  }
}

fn state_if_released(catalog: Catalog, entry: Staged) -> Readiness? {
  release = try catalog.releases.get((entry.id(), entry.branch))
  if release.is_withdrawn { :withdrawn } else { :released }
}

// Works out the states of one batch of entries.
type Judge {
  drafted: Survey,            // Of the staged builds, under the drafts' own flaws.
  published: PublishedFlaws,  // Of those, and of the current builds that they'd replace.
  advisories: ProofOnly<List<Advisory>>,
}
  claim @drafted.is_under_drafts(@published.catalog, @advisories)

fn Judge.of(
  catalog: Catalog,
  advisories: [Advisory],
  take builds: Family,
  entries: [read Staged],
) -> Judge {
  proved require builds.mirrors(catalog)
  claim identical(result.published.catalog, catalog) and result.advisories == advisories

  ids = entries.map(entry => entry.id())
  replaced = entries
    .filter_map(entry => releases.current(catalog, entry.branch, entry.package))
    .filter(current => builds.has(current))

  drafted = survey.of_drafts(proof_only(catalog), builds, advisories, ids)
  published = PublishedFlaws.of(catalog, builds, ids + replaced)
  Judge { drafted, published, advisories: proof_only(advisories) }
}

// Returns the state of an entry whose build hasn't been released to its branch.
fn Judge.state_of(self, catalog: Catalog, plans: [Plan], place: Place) -> Readiness {
  proved require identical(catalog, @published.catalog) and are_unreleased(catalog, plans, [place])
  proved require @advisories == plans.map(plan => plan.advisory)
  claim result.is_of(catalog, plans[place.plan], plans[place.plan].staged[place.at])

  entry = place.entry(plans)
  if @drafted.flaws_in(entry.id()).has(place.plan) { return :affected }
  current = releases.current(catalog, entry.branch, entry.package) else return :ready
  compare(@published, plans[place.plan].own, entry.id(), current)
}

fn compare(flaws: PublishedFlaws, own: Int?, id: BuildId, current: BuildId) -> Readiness {
  claim result.compares(flaws.catalog, own, id, current)

  if not flaws.family.derives(id, current, flaws.catalog) { return :behind(current) }
  added = flaws.numbers_of(id, not_in: current).filter(number => own != some(number))
  if added.is_empty() { :ready } else { :adds_flaw(added) }
}

// Returns the supported branches as they'd be with the ready builds released. `present` is how they
// are without those.
pub fn preview(
  catalog: Catalog,
  plan: Plan,
  states: [Readiness],
  present: [BranchStatus],
) -> List<BranchStatus> {
  require states.size == plan.staged.size

  ready = ready_entries(plan, states).map(entry => (Text(entry.branch), entry.id()))
  coverage.with_releases(catalog, plan.advisory, present, ready)
}

pub fn ready_entries(plan: Plan, states: [Readiness]) -> List<Staged> {
  proved require states.size == plan.staged.size
  claim every entry: Staged {
    result.has(entry)
      == any at in 0..plan.staged.size { plan.staged[at] == entry and states[at] is :ready }
  }

  var ready = List<Staged>()
  for at, entry in plan.staged {
    if states[at] is :ready { ready.push(entry) }
  }

  ready
}

// Releases the ready builds, or refuses and releases none if any entry blocks.
pub fn release(edit catalog: Catalog, plan: Plan) {
  claim if are_unblocked(old catalog, plan) { succeeds }
  claim if fails { identical(catalog, old catalog) }
  claim if succeeds { are_released_safely(old catalog, catalog, plan) }

  states = judge(catalog, plan)
  if states.find_where(state => state.blocks()) is some(at) {
    refuse(
      at,
      error.conflict("that build isn't ready, and the draft's status says why", code: "not_ready"),
    )
  }

  release_all(edit catalog, ready_entries(plan, states))
}

fn release_all(edit catalog: Catalog, entries: [Staged]) {
  claim are_added(old catalog, catalog, entries)

  for entry in entries {
    releases.release(edit catalog, entry.branch, [entry.id()]) catch _ {
      panic("a staged entry names no branch or no build")
    }
  }
}

// These entries are on offer, and no other release has changed.
spec fn are_added(before: Catalog, after: Catalog, entries: [Staged]) -> Bool {
  (every entry in entries {
    is_on_offer(after, entry.branch, entry.id())
      and before.branches.row(entry.branch) is not none
      and before.builds.row(entry.id()) is not none
  })
    and every key: (BuildId, Text) {
      after.releases.row(key) == before.releases.row(key)
        or any entry in entries { entry.is_for(key.1, key.0) }
    }
}

pub spec fn are_unblocked(catalog: Catalog, plan: Plan) -> Bool {
  every entry in plan.staged {
    meaning.is_unblocked(catalog, plan.advisory, plan.own, entry.branch, entry.id())
  }
}

// Every entry has been released. The only releases to change are new ones, of staged builds that
// were safe to release, and those are on offer.
pub spec fn are_released_safely(before: Catalog, after: Catalog, plan: Plan) -> Bool {
  (every entry in plan.staged { after.releases.row((entry.id(), entry.branch)) is not none })
    and every key: (BuildId, Text) {
      (id, branch) = key
      after.releases.row(key) == before.releases.row(key)
        or (before.releases.row(key) is none
          and before.branches.row(branch) is not none
          and before.builds.row(id) is not none
          and is_on_offer(after, branch, id)
          and (any entry in plan.staged { entry.is_for(branch, id) })
          and meaning.is_safe_to_release(before, plan.advisory, plan.own, branch, id))
    }
}
