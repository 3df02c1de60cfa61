// The staff's accounts. The public needs none, and nobody can sign up by themselves.
import error
import json { Json }
import server/account
import server/http { Anyone, NoLimit, Request, Response, SignedIn }
import server/members
import server/verbs { Verbs }
import ./access { Admin, Role }
import ./paging { Wanted }
import ./state { database }

pub fn add_routes(edit router: http.Router<Text>) {
  router.write("POST /logout", log_out)
  router.read("GET /staff", list_staff)
  router.write("DELETE /staff/:name", remove_staff)

  // These hash a password, so they get a longer time limit.
  router.with(members.slow, group => {
    group.write("POST /login", log_in)
    group.write("POST /password", change_password)

    // Without `sensitive`, a hash of the password would be kept with the idempotency key.
    group.with(http.Options { sensitive: true }, secret => secret.write("POST /staff", add_staff))
  })
}

// server/members limits the rate of this itself.
fn log_in(_: Anyone<NoLimit>, request: Request) -> Response {
  members.log_in_by_name(request, database)
}

fn log_out(caller: SignedIn<Text>, request: Request) -> Response {
  members.log_out(request, caller, database)
}

data PasswordChange is Json { old_password: account.Password, new_password: account.Password }

// Ends all of the caller's sessions, and replies with a new token.
fn change_password(caller: SignedIn<Text>, request: Request, change: PasswordChange) -> Response {
  members.new_password(
    request,
    caller,
    change.old_password,
    change.new_password,
    database,
    (_, member) => member.to_response(),
  )
}

data StaffView { name: Text, role: Role }
data StaffPage is Json { staff: List<StaffView>, next: Text? }

fn list_staff(_: Admin, wanted: Wanted) -> StaffPage {
  page = database.members().list(wanted.from, wanted.limit)
  staff = page.items.map(member => StaffView { name: member.name, role: Role.of_rank(member.role) })
  StaffPage { staff, next: page.next }
}

data NewStaff is Json { name: Text, password: Text, role: Role }

fn add_staff(admin: Admin, request: Request, new: NewStaff) -> Response {
  // One admin can't remove another, so a stolen session mustn't be able to make one.
  error.check(new.role is not :admin, "an admin can only be added when the server starts")
  password = members.hash_password(new.password, database)
  database.write(request, admin, (_, tx) => {
    member = members.add_account(edit tx, new.name, password, database)
    members.set_role(edit tx, member.id, new.role.rank, members.as_staff(admin), database)
    http.empty(201)
  })
}

fn remove_staff(admin: Admin, request: Request, name: Str) -> Response {
  database.write(request, admin, (_, tx) => {
    member = error.found(tx.members.any_by_name(name))
    members.remove_account(edit tx, member.id, members.as_staff(admin), database)
    http.empty(204)
  })
}
