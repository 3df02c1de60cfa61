// The staff's routes for recording what the operating system ships.
import json { Json }
import server/http { Request, Response }
import server/verbs { Verbs }
import ./access { Coordinator }
import ./catalog { Branch, Name }
import ./state { database }

pub fn add_routes(edit router: http.Router<Text>) {
  router.write("PUT /branches/:branch", set_branch)
}

data Support is Json { supported: Bool }

fn set_branch(by: Coordinator, request: Request, branch: Name, support: Support) -> Response {
  database.write(request, by.caller, (state, _) => {
    state.catalog.branches.put(branch, Branch { is_supported: support.supported })
    http.empty(204)
  })
}
