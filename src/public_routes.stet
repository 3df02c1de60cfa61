// The routes that need no account.
import error
import json { Json }
import server/http { Anyone, Request }
import server/verbs { Verbs }
import ./catalog { Name }
import ./paging { Wanted }
import ./state { database }

pub fn add_routes(edit router: http.Router<Text>) {
  router.read("GET /branches", list_branches)
  router.read("GET /branches/:branch/packages/:package", list_releases)
}

data BranchView { name: Text, supported: Bool }
data BranchPage is Json { branches: List<BranchView>, next: Text? }

fn list_branches(_: Anyone, request: Request, wanted: Wanted) -> BranchPage {
  database.read(request, state => {
    page = state.catalog.branches.all().page(wanted.from, wanted.limit, (name, branch) => {
      BranchView { name, supported: branch.is_supported }
    })

    BranchPage { branches: page.items, next: page.next }
  })
}

data ReleaseView { version: Text, withdrawn: Bool }
data ReleasePage is Json { releases: List<ReleaseView>, next: Text? }

fn list_releases(
  _: Anyone,
  request: Request,
  branch: Name,
  package: Name,
  wanted: Wanted,
) -> ReleasePage {
  database.read(request, state => {
    _ = error.found(state.catalog.branches.get(branch))
    rows = state.catalog.releases.all_by(it => it.in_turn).under((branch, package))
    page = rows.page(wanted.from, wanted.limit, ((id, _), release) => {
      ReleaseView { version: id.version, withdrawn: release.is_withdrawn }
    })

    ReleasePage { releases: page.items, next: page.next }
  })
}
