// Ends an admin's access. Only the server's settings can ask for that, and never a request.
import logging
import settings
import server/members
import server/rules
import server/saved_state { Tx }
import ./access { Role }
import ./state { database }

type Outcome = removed | no_such_admin | only_admin

// Removes the admin whom REMOVE_ADMIN names, and ends their sessions. Call it before serving.
pub fn remove_from_settings() {
  name = settings.text("REMOVE_ADMIN") else return
  match database.change(rules.no_caller(), (_, tx) => remove(edit tx, name)) {
    :removed => logging.info("removed an admin", [("name", "{name}")])
    :no_such_admin => logging.warn("REMOVE_ADMIN names no admin", [("name", "{name}")])
    :only_admin => fail settings.invalid(
      "REMOVE_ADMIN",
      "that would leave no admin. Add another with ADMIN_NAME and ADMIN_PASSWORD",
    )
  }
}

fn remove(edit tx: Tx, name: Str) -> Outcome {
  // Only an admin is removed, and only while there's another.
  claim before members.remove_account(_, id, _, _) {
    (old tx).members.by_name(name) is some(named)
      and named.id == id
      and named.role == Role.admin.rank
      and any other in (old tx).members.list().items {
        other.id != id and other.role == Role.admin.rank
      }
  }

  named = tx.members.by_name(name) else return :no_such_admin
  if named.role != Role.admin.rank { return :no_such_admin }
  admins = tx.members.list().items.filter(member => member.role == Role.admin.rank)
  if admins.all(admin => admin.id == named.id) { return :only_admin }

  tx.allow_when_full()
  members.remove_account(edit tx, named.id, members.allowed_by_app(), database)
  :removed
}
