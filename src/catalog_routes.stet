// The staff's routes for recording what the operating system ships.
import json { Json }
import server/http { Request, Response }
import server/verbs { Verbs }
import ./access { Coordinator, Maintainer }
import ./catalog { Branch, BuildId, Name }
import ./paging { Wanted }
import ./recording { BuildRecord, SentBuilds }
import ./releases
import ./state { database }

pub fn add_routes(edit router: http.Router<Text>) {
  claim before http.Router.adds(_, route, _) { route.entry is :credential | :staff }

  router.write("PUT /branches/:branch", set_branch)
  router.read("GET /packages/:package", list_builds)

  // allow(mass-assignment): a BuildId is just a name, and its sender is meant to give all of it.
  router.write("POST /builds", record_builds)

  // allow(mass-assignment): as above.
  router.write("POST /branches/:branch/releases", release)

  // allow(mass-assignment): as above.
  router.write("POST /branches/:branch/withdrawals", withdraw)
}

data Support is Json { supported: Bool }

fn set_branch(by: Coordinator, request: Request, branch: Name, support: Support) -> Response {
  database.write(request, by.caller, (state, tx) => {
    access.check_coordinator(tx)
    state.catalog.branches.put(branch, Branch { is_supported: support.supported })
    http.empty(204)
  })
}

fn record_builds(by: Maintainer, request: Request, batch: SentBuilds) -> Response {
  database.write(request, by.caller, (state, _) => {
    recording.record(edit state.catalog, batch)
    http.empty(204)
  })
}

data BuildPage is Json { builds: List<BuildRecord>, next: Text? }

fn list_builds(_: Maintainer, request: Request, package: Name, wanted: Wanted) -> BuildPage {
  database.read(request, state => {
    rows = state.catalog.builds.all_with_key(it => it.package, package)
    page = rows.page(wanted.from, wanted.limit, (id, build) => BuildRecord.of(id, build))
    BuildPage { builds: page.items, next: page.next }
  })
}

data Builds is Json { builds: List<BuildId> } where builds.size <= 1_000, "has over 1,000 builds"

fn release(by: Maintainer, request: Request, branch: Name, sent: Builds) -> Response {
  database.write(request, by.caller, (state, _) => {
    releases.release(edit state.catalog, branch, sent.builds)
    http.empty(204)
  })
}

fn withdraw(by: Maintainer, request: Request, branch: Name, sent: Builds) -> Response {
  database.write(request, by.caller, (state, _) => {
    releases.withdraw(edit state.catalog, branch, sent.builds)
    http.empty(204)
  })
}
