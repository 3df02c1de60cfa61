// The stored data, and the rules that every change to it has to pass.
import server/saved_state { Tx }
import server/store
import ./access { Role }
import ./catalog { Catalog }
import ./drafts { Draft, Drafts }

pub type State { pub catalog: Catalog = Catalog {}, pub drafts: Drafts = Drafts() }
pub State is store.Tables

pub const database = saved_state.Database<State>.new()

pub State is saved_state.Stored {
  keeps_members = true

  fn rules(before: State, after: State, edit tx: Tx) {
    // A new table won't compile until it's listed here.
    State { catalog: Catalog { branches, builds, releases, published }, drafts } = after
    is_coordinator = tx.role >= Role.coordinator.rank

    tx.guard_rule(
      "only a coordinator changes a branch",
      branches.all_changes(before.catalog.branches, (_, _, _) => is_coordinator),
    )

    tx.guard_rule(
      "a build is never forgotten, and its sources are recorded",
      builds.all_changes(before.catalog.builds, (_, _, now) => {
        now is some(build) and build.sources().all(source => builds.has(source))
      }),
    )

    tx.guard_rule(
      "a release is of a recorded build to a recorded branch, and keeps its turn",
      releases.all_changes(before.catalog.releases, ((id, branch), was, now) => {
        builds.has(id) and branches.has(branch) and (was is none or was?.turn == now?.turn)
      }),
    )

    tx.guard_rule(
      "a draft's words only change along with its revision",
      drafts.all_changes(before.drafts, (was, now) => match (was, now) {
        (some(earlier), some(later)) => later.revision > earlier.revision
          or later == Draft { ..earlier, publication: later.publication }
        else => true
      }),
    )

    tx.guard_rule(
      "only a coordinator publishes, and nothing is unpublished",
      published.all_changes(
        before.catalog.published,
        (_, _, now) => is_coordinator and now is not none,
      ),
    )

    tx.guard_rule(
      "what's published is a draft whose embargo has ended",
      published.all_changes(before.catalog.published, (number, _, now) => {
        drafts.source_of(number) is some(draft)
          and now?.advisory == some(draft.advisory)
          and (draft.embargo_ends else tx.now) <= tx.now
      }),
    )
  }
}
