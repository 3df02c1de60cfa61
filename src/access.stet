// Who may do what. Each role includes the ones below it.
import error
import json { Json }
import server/http
import server/saved_state { Tx }
import server/verbs

const maintainer_rank = 1
const coordinator_rank = 2
const admin_rank = 3

pub table Role | rank: Int {
  maintainer   | maintainer_rank
  coordinator  | coordinator_rank
  admin        | admin_rank
}

pub Role is Json

// An account is given its role in the change that adds it.
pub fn Role.of_rank(rank: Int) -> Role {
  Role.all.first_where(role => role.rank == rank) else panic("an account has no role")
}

// Records and releases builds, and drafts advisories.
pub type Maintainer = verbs.HasRole<Text, maintainer_rank>

// Also publishes advisories, and says which branches are supported.
pub type Coordinator = verbs.HasRole<Text, coordinator_rank>

// Also lists, adds and removes staff. main sets `staff_role` to an admin's rank.
pub type Admin = http.Staff<Text>

// For a change in a Coordinator's route. The proofs of `State.rules` can't see a route's caller.
pub fn check_coordinator(tx: Tx) {
  if tx.role < coordinator_rank { fail error.forbidden() }
}
