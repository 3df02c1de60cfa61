// The staff's working copies of advisories, which hold all that's under embargo. The table is
// private, and package.stet says which modules may call the functions that read it.
import error
import server/store
import ./advisory { Advisory }

pub data Draft { advisory: Advisory, embargo_ends: Moment?, revision: Int = 1 }

pub type Drafts { rows: store.Table<Text, Draft> = store.Table() }
pub Drafts is store.Tables { may edit }

pub fn Drafts.new() -> Drafts { Drafts {} }

pub fn Drafts.get(self, id: Str) -> Draft { error.found(@rows.get(id)) }

// Newest first.
pub fn Drafts.page(self, from: Str, limit: Int) -> store.Page<(Text, Draft)> {
  @rows.all().reversed().page<(Text, Draft)>(from, limit, (id, draft) => (id, draft))
}

pub fn Drafts.add(edit self, id: Str, take advisory: Advisory, embargo_ends: Moment?) {
  @rows.insert(id, Draft { advisory, embargo_ends })
}

pub fn Drafts.revise(
  edit self,
  id: Str,
  seen: Int,
  take advisory: Advisory,
  embargo_ends: Moment?,
) {
  draft = @get_as_seen(id, seen)
  @rows.put(id, Draft { ..draft, advisory, embargo_ends, revision: draft.revision + 1 })
}

pub fn Drafts.discard(edit self, id: Str, seen: Int) {
  _ = @get_as_seen(id, seen)
  @rows.remove(id)
}

// Whoever acts on a draft names the revision that they saw, so nobody acts on words unseen.
fn Drafts.get_as_seen(self, id: Str, seen: Int) -> Draft {
  draft = @get(id)
  if draft.revision != seen {
    fail error.conflict("the draft is at revision {draft.revision}", code: "stale_revision")
  }

  draft
}

// For `State.rules`: tests each draft that a change added, edited or removed.
pub fn Drafts.all_changes(self, before: Drafts, rule: fn(Draft?, Draft?) -> Bool) -> Bool {
  @rows.all_changes(before.rows, (_, was, now) => rule(was, now))
}
