// Whether each of a draft's staged builds may be released, as things stand.
import ./advisory { Advisory }
import ./batching { Batches }
import ./catalog { BuildId, Catalog }
import ./family { Family }
import ./meaning { adds, descends, is_affected, is_current, is_on_offer }
import ./releases
import ./staging { Plan, Staged }
import ./survey { PublishedFlaws, Survey }

// An entry is in the first of these states that applies.
pub type Readiness =
  | released
  | withdrawn
  | affected
  | behind(BuildId)       // It doesn't derive from this current build.
  | adds_flaw(List<Int>)  // These published advisories affect it, and not the current build.
  | ready

pub fn Readiness.blocks(self) -> Bool {
  match self {
    :affected | :behind(_) | :adds_flaw(_) => true
    :released | :withdrawn | :ready => false
  }
}

// Whether this is the state that the stored records give an entry.
pub spec fn Readiness.is_of(self, catalog: Catalog, plan: Plan, entry: Staged) -> Bool {
  id = entry.id()
  if catalog.releases.row((id, entry.branch)) is some(row) {
    return if row.is_withdrawn { self is :withdrawn } else { self is :released }
  }

  if is_affected(catalog, plan.advisory, id) { return self is :affected }
  has_current = any other: BuildId {
    other.package == id.package and is_on_offer(catalog, entry.branch, other)
  }

  if not has_current { return self is :ready }
  any current: BuildId {
    current.package == id.package
      and is_current(catalog, entry.branch, current)
      and @compares(catalog, plan.own, id, current)
  }
}

spec fn Readiness.compares(
  self,
  catalog: Catalog,
  own: Int?,
  id: BuildId,
  current: BuildId,
) -> Bool {
  match self {
    :behind(shown) => shown == current and not descends(catalog, id, current)
    :adds_flaw(numbers) => descends(catalog, id, current)
      and numbers.size > 0
      and every number: Int {
        numbers.has(number) == adds(catalog, own, number, id, current)
      }
    :ready => descends(catalog, id, current)
      and every number: Int { not adds(catalog, own, number, id, current) }
    :released | :withdrawn | :affected => false
  }
}

// Returns the state of each of a draft's entries.
pub fn judge(catalog: Catalog, plan: Plan) -> List<Readiness> {
  claim are_states_of(catalog, plan, result)

  judge_all(catalog, [plan])[0]
}

pub spec fn are_states_of(catalog: Catalog, plan: Plan, states: [Readiness]) -> Bool {
  states.size == plan.staged.size
    and every at, entry in plan.staged { states[at].is_of(catalog, plan, entry) }
}

// Judges several drafts together, since their builds may share a history.
pub fn judge_all(catalog: Catalog, plans: [Plan]) -> List<List<Readiness>> {
  claim result.size == plans.size
  claim every k, plan in plans { are_states_of(catalog, plan, result[k]) }

  var judged = Map<Place, Readiness>(), waiting = List<Place>()
  for k, plan in plans {
    invariant are_judged(catalog, plans, judged) and are_unreleased(catalog, plans, waiting)

    for at, entry in plan.staged {
      match state_if_released(catalog, entry) {
        some(state) => judged[Place { plan: k, at }] = state
        none => waiting.push(Place { plan: k, at })
      }
    }
  }

  advisories = plans.map(plan => plan.advisory)
  for batch in Batches(catalog, none, waiting.map(place => some(place.entry(plans).id()))) {
    invariant are_judged(catalog, plans, judged)

    places = batch.items.map(item => waiting[item.at])
    of_batch = Judge.of(catalog, advisories, batch.family, places.map(place => place.entry(plans)))
    for place in places { judged[place] = of_batch.state_of(catalog, plans, place) }
  }

  List.filled_by(plans.size, k => List.filled_by(plans[k].staged.size, at => {
    judged.get(Place { plan: k, at }) else panic("an entry wasn't judged")
  }))
}

// Where an entry is, in a list of plans.
data Place { plan: Size, at: Size }

fn Place.entry(self, plans: [Plan]) -> read Staged { plans[@plan].staged[@at] }

spec fn are_judged(catalog: Catalog, plans: [Plan], judged: Map<Place, Readiness>) -> Bool {
  every place, state in judged {
    plans.get(place.plan) is some(plan)
      and plan.staged.get(place.at) is some(entry)
      and state.is_of(catalog, plan, entry)
  }
}

spec fn are_unreleased(catalog: Catalog, plans: [Plan], places: [Place]) -> Bool {
  every place in places {
    plans.get(place.plan)?.staged.get(place.at) is some(entry)
      and catalog.releases.row((entry.id(), entry.branch)) is none
  }
}

fn state_if_released(catalog: Catalog, entry: Staged) -> Readiness? {
  release = try catalog.releases.get((entry.id(), entry.branch))
  if release.is_withdrawn { :withdrawn } else { :released }
}

// Works out the states of one batch of entries.
type Judge {
  drafted: Survey,            // Of the staged builds, under the drafts' own flaws.
  published: PublishedFlaws,  // Of those, and of the current builds that they'd replace.
  advisories: ProofOnly<List<Advisory>>,
}
  claim @drafted.is_under_drafts(@published.catalog, @advisories)

fn Judge.of(
  catalog: Catalog,
  advisories: [Advisory],
  take builds: Family,
  entries: [read Staged],
) -> Judge {
  proved require builds.mirrors(catalog)
  claim identical(result.published.catalog, catalog) and result.advisories == advisories

  ids = entries.map(entry => entry.id())
  replaced = entries
    .filter_map(entry => releases.current(catalog, entry.branch, entry.package))
    .filter(current => builds.has(current))

  drafted = survey.of_drafts(proof_only(catalog), builds, advisories, ids)
  published = PublishedFlaws.of(catalog, builds, ids + replaced)
  Judge { drafted, published, advisories: proof_only(advisories) }
}

// Returns the state of an entry whose build hasn't been released to its branch.
fn Judge.state_of(self, catalog: Catalog, plans: [Plan], place: Place) -> Readiness {
  proved require identical(catalog, @published.catalog) and are_unreleased(catalog, plans, [place])
  proved require @advisories == plans.map(plan => plan.advisory)
  claim result.is_of(catalog, plans[place.plan], plans[place.plan].staged[place.at])

  entry = place.entry(plans)
  if @drafted.flaws_in(entry.id()).has(place.plan) { return :affected }
  current = releases.current(catalog, entry.branch, entry.package) else return :ready
  compare(@published, plans[place.plan].own, entry.id(), current)
}

fn compare(flaws: PublishedFlaws, own: Int?, id: BuildId, current: BuildId) -> Readiness {
  claim result.compares(flaws.catalog, own, id, current)

  if not flaws.family.derives(id, current, flaws.catalog) { return :behind(current) }
  added = flaws.numbers_of(id, not_in: current).filter(number => own != some(number))
  if added.is_empty() { :ready } else { :adds_flaw(added) }
}

pub fn ready_entries(plan: Plan, states: [Readiness]) -> List<Staged> {
  proved require states.size == plan.staged.size
  claim every entry: Staged {
    result.has(entry)
      == any at in 0..plan.staged.size { plan.staged[at] == entry and states[at] is :ready }
  }

  var ready = List<Staged>()
  for at, entry in plan.staged {
    if states[at] is :ready { ready.push(entry) }
  }

  ready
}
