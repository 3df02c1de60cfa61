// The stored data, and the rules that every change to it has to pass.
import server/saved_state { Tx }
import server/store
import ./access { Role }
import ./catalog { Catalog }
import ./drafts { Draft, Drafts }
import ./meaning { is_well_founded }

pub type State { pub catalog: Catalog = Catalog {}, pub drafts: Drafts = Drafts() }
pub State is store.Tables

pub const database = saved_state.Database<State>.new()

pub State is saved_state.Stored {
  keeps_members = true

  // Each rule is tested at every write, and also proved for every route.
  fn rules(before: State, after: State, edit tx: Tx) {
    // A new table won't compile until it's listed here.
    State { catalog: Catalog { branches, builds, releases, published }, drafts } = after
    is_coordinator = tx.role >= Role.coordinator.rank

    kept_branches = tx.keeps_rule(
      "only a coordinator changes a branch, and none is removed",
      branches.all_changes(
        before.catalog.branches,
        (_, _, now) => is_coordinator and now is not none,
      ),
    )
    proved require kept_branches

    kept_builds = tx.keeps_rule(
      "a build is never forgotten, and its sources are recorded",
      builds.all_changes(before.catalog.builds, (_, _, now) => {
        now is some(build) and build.sources().all(source => builds.has(source))
      }),
    )
    proved require kept_builds

    kept_releases = tx.keeps_rule(
      "a release is of a recorded build to a recorded branch, and keeps its turn",
      releases.all_changes(before.catalog.releases, ((id, branch), was, now) => {
        if was is none { builds.has(id) and branches.has(branch) } else { was?.turn == now?.turn }
      }),
    )
    proved require kept_releases

    kept_revisions = tx.keeps_rule(
      "a draft's words only change along with its revision",
      drafts.all_changes(before.drafts, (was, now) => match (was, now) {
        (some(earlier), some(later)) => later.revision > earlier.revision
          or later == Draft { ..earlier, publication: later.publication }
        else => true
      }),
    )
    proved require kept_revisions

    kept_numbers = tx.keeps_rule(
      "a published draft keeps its number",
      drafts.all_changes(before.drafts, (was, now) => {
        was?.publication is none or was?.publication?.number == now?.publication?.number
      }),
    )
    proved require kept_numbers

    kept_apart = tx.keeps_rule(
      "work on a draft changes no branch or build",
      drafts.all_changes(before.drafts, (_, _) => false)
        or (branches.all_changes(before.catalog.branches, (_, _, _) => false)
          and builds.all_changes(before.catalog.builds, (_, _, _) => false)),
    )
    proved require kept_apart

    kept_staged = tx.keeps_rule(
      "work on a draft changes no release, unless a coordinator publishes it and it stages a new one",
      drafts.all_changes(before.drafts, (was, now) => {
        releases.all_changes(before.catalog.releases, ((id, branch), earlier, _) => {
          is_coordinator
            and earlier is none
            and now is some(draft)
            and draft.publication != was?.publication
            and (draft.embargo_ends else tx.now) <= tx.now
            and draft.staged.any(entry => entry.is_for(branch, id))
        })
      }),
    )
    proved require kept_staged

    kept_together = tx.keeps_rule(
      "a revision isn't published without the builds that it stages",
      drafts.all_changes(before.drafts, (was, now) => match now {
        some(draft) => draft.publication == was?.publication
          or draft.staged.all(entry => releases.has((entry.id(), entry.branch)))
        none => true
      }),
    )
    proved require kept_together

    kept_publisher = tx.keeps_rule(
      "only a coordinator publishes, and nothing is unpublished",
      published.all_changes(
        before.catalog.published,
        (_, _, now) => is_coordinator and now is not none,
      ),
    )
    proved require kept_publisher

    kept_embargo = tx.keeps_rule(
      "what's published is a draft whose embargo has ended",
      published.all_changes(before.catalog.published, (number, _, now) => {
        drafts.source_of(number) is some(draft)
          and now?.advisory == some(draft.advisory)
          and (draft.embargo_ends else tx.now) <= tx.now
      }),
    )
    proved require kept_embargo

    kept_review = tx.keeps_rule(
      "a draft isn't written or edited by the change that publishes it",
      drafts.all_changes(before.drafts, (was, now) => {
        now?.publication is none
          or now?.publication == was?.publication
          or (was?.revision == now?.revision and now?.publication?.revision == now?.revision)
      }),
    )
    proved require kept_review

    // This is only proved, since testing it would walk the whole history of each new build.
    if not tx.skips_proof {
      proved require if is_well_founded(before.catalog) { is_well_founded(after.catalog) }
    }
  }
}

pub proof fn new_state_has_no_cycle() { claim is_well_founded(State {}.catalog) }
