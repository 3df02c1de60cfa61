// The staff's working copies of advisories, which hold all that's under embargo. The table is
// private, and package.stet says which modules may call the functions that read it.
import error
import server/store
import ./advisory { Advisory }
import ./catalog { Catalog, Published }
import ./rollout
import ./staging { Plan, Staged }

// The advisory that a draft became, and the revision that the public has.
pub data Publication { number: Int, revision: Int }

// A draft outlives its publication. Later edits stay private until it's published again.
pub data Draft {
  advisory: Advisory,
  embargo_ends: Moment?,
  revision: Int = 1,
  publication: Publication? = none,
  staged: List<Staged> = [],  // It's apart from the advisory, since the public is never shown it.
}

pub fn Draft.plan(self) -> Plan {
  Plan { advisory: @advisory, own: @publication?.number, staged: @staged }
}

pub data DraftIndexes { number: store.Index<Int> }

pub DraftIndexes is store.Indexes<Text, Draft> {
  fn add_keys(edit self, _id: Text, draft: Draft) {
    if draft.publication is some(publication) { @number.add_unique(publication.number) }
  }
}

pub type Drafts { rows: store.Table<Text, Draft, store.InMemory, DraftIndexes> = store.Table() }
pub Drafts is store.Tables { may edit }

pub fn Drafts.new() -> Drafts { Drafts {} }

pub fn Drafts.get(self, id: Str) -> Draft { error.found(@rows.get(id)) }

// Newest first.
pub fn Drafts.page(self, from: Str, limit: Int) -> store.Page<(Text, Draft)> {
  @rows.all().reversed().page<(Text, Draft)>(from, limit, (id, draft) => (id, draft))
}

pub fn Drafts.add(
  edit self,
  id: Str,
  take advisory: Advisory,
  embargo_ends: Moment?,
  take staged: List<Staged> = [],
) {
  @rows.insert(id, Draft { advisory, embargo_ends, staged })
}

pub fn Drafts.revise(
  edit self,
  id: Str,
  seen: Int,
  take advisory: Advisory,
  embargo_ends: Moment?,
  take staged: List<Staged> = [],
) {
  draft = @get_as_seen(id, seen)
  @rows.put(id, Draft { ..draft, advisory, embargo_ends, staged, revision: draft.revision + 1 })
}

pub fn Drafts.discard(edit self, id: Str, seen: Int) {
  if @get_as_seen(id, seen).publication is not none {
    fail error.conflict("a published advisory can only be retracted", code: "published")
  }

  @rows.remove(id)
}

// Copies a draft to the catalog, releases its ready builds, and returns its public number.
pub fn Drafts.publish(edit self, edit catalog: Catalog, id: Str, seen: Int, now: Moment) -> Int {
  claim if succeeds {
    (old @rows).row(id) is some(it) and it.revision == seen and not it.is_embargoed(now)
  }

  claim if (old @rows).row(id) is some(it) and it.revision == seen and not it.is_embargoed(now) {
    succeeds or not rollout.are_unblocked(old catalog, it.plan())
  }

  claim if fails { identical(catalog, old catalog) }
  claim if succeeds {
    ((old @rows).row(id)?.publication?.number else result) == result
  }

  claim if succeeds and (old @rows).row(id) is some(it) {
    rollout.are_released_safely(old catalog, catalog, it.plan())
  }

  claim if succeeds {
    catalog.published.row(result)?.advisory == (old @rows).row(id)?.advisory
      and catalog.published.differs_only_at(old catalog.published, result)
  }

  draft = @get_as_seen(id, seen)
  if draft.embargo_ends is some(end) and now < end {
    fail error.conflict("the embargo holds until {end}", code: "embargoed")
  }

  rollout.release(edit catalog, draft.plan())
  number = draft.publication?.number else catalog.published.size() + 1
  earlier = catalog.published.get(number)
  if earlier?.advisory != some(draft.advisory) {
    published_at = earlier?.published_at else now
    catalog.published.put(number, Published {
      advisory: draft.advisory,
      published_at,
      updated_at: now,
    })
  }

  @rows.put(id, Draft { ..draft, publication: Publication { number, revision: seen } })
  number
}

// Publishing is the one way from the drafts to the catalog. What it leaves there depends on no
// other draft, nor on this one's earlier revisions or when its embargo ended. What's staged only
// shows in the releases. Nothing calls this.
pub fn publishing_tells_nothing_else(
  edit one: Drafts,
  edit other: Drafts,
  edit catalog: Catalog,
  id: Str,
  now: Moment,
) -> ProofOnly<Bool> fails nothing {
  claim result

  first = one.rows.get(id) else return proof_only(true)
  second = other.rows.get(id) else return proof_only(true)
  if first.advisory != second.advisory or first.publication?.number != second.publication?.number {
    return proof_only(true)
  }

  var twin = copy catalog
  _ = one.publish(edit catalog, id, first.revision, now) catch _ { return proof_only(true) }

  // allow(lost-edit): the twin is only there to be compared.
  _ = other.publish(edit twin, id, second.revision, now) catch _ { return proof_only(true) }
  proof_only(
    identical(catalog.published.contents(), twin.published.contents())
      and (first.staged != second.staged
        or identical(catalog.releases.contents(), twin.releases.contents()))
  )
}

spec fn Draft.is_embargoed(self, now: Moment) -> Bool { @embargo_ends is some(end) and end > now }

// Whoever acts on a draft names the revision that they saw, so nobody acts on words unseen.
fn Drafts.get_as_seen(self, id: Str, seen: Int) -> Draft {
  draft = @get(id)
  if draft.revision != seen {
    fail error.conflict("the draft is at revision {draft.revision}", code: "stale_revision")
  }

  draft
}

// For `State.rules`: tests each draft that a change added, edited or removed.
pub fn Drafts.all_changes(self, before: Drafts, rule: fn(Draft?, Draft?) -> Bool) -> Bool {
  @rows.all_changes(before.rows, (_, was, now) => rule(was, now))
}

// For `State.rules`: returns the draft that an advisory was published from.
pub fn Drafts.source_of(self, number: Int) -> Draft? { @rows.find(it => it.number, number)?.1 }
