// The staff's routes for advisories.
import error
import format
import json { Json }
import server/http { Request, Response }
import server/verbs { Verbs }
import ./access { Coordinator, Maintainer }
import ./advisory { Advisory, Description, Severity, Title }
import ./build_statuses { BuildStatus, StatusPage }
import ./catalog { BuildId, Catalog }
import ./coverage { Preview }
import ./drafts { Draft }
import ./paging { Wanted }
import ./readiness { Readiness }
import ./shortfall { Shortfall }
import ./staging { Staged }
import ./state { database }

pub fn add_routes(edit router: http.Router<Text>) {
  claim before http.Router.adds(_, route, _) { route.entry is :credential | :staff }

  router.read("GET /drafts", list)
  router.read("GET /drafts/:id", show)
  router.read("GET /drafts/:id/status", show_status)
  router.write("DELETE /drafts/:id", discard)

  // Staged builds are judged in the change that releases them. Without a time limit of its own,
  // that would be refused after 1 s of work, though the draft's status says that it's ready.
  // test/publishing.stet fails without it.
  router.with(
    http.Options { time_limit: 30s },
    group => group.write("POST /drafts/:id/publish", publish),
  )

  // allow(mass-assignment): a BuildId is just a name, and its sender is meant to give all of it.
  router.write("POST /drafts", create)

  // allow(mass-assignment): as above.
  router.write("PUT /drafts/:id", revise)
}

type SentStaged = List<Staged> where it.size <= 1_000, "has over 1,000 entries"

data SentDraft is Json {
  title: Title,
  description: Description = "",
  severity: Severity,
  introduced: List<BuildId>,
  fixed: List<BuildId> = [],
  retracted: Bool = false,
  embargo_ends: Moment??,
  staged: SentStaged = [],
}
  where 1 <= introduced.size <= 1_000 and fixed.size <= 1_000,
    "needs 1 to 1,000 builds in introduced, and at most 1,000 in fixed"

fn SentDraft.advisory(self, catalog: Catalog) -> Advisory {
  catalog.check_recorded(@introduced, "introduced")
  catalog.check_recorded(@fixed, "fixed")
  if @fixed.find_where(id => @introduced.has(id)) is some(at) {
    both = error.new(422, "a flaw can't enter and be fixed in one build", code: "contradiction")
    fail error.with_field(both, "fixed[{at}]")
  }

  Advisory {
    title: @title,
    description: @description,
    severity: @severity,
    introduced: @introduced,
    fixed: @fixed,
    is_retracted: @retracted,
  }
}

// The field has no default, so that an edit can't lift an embargo by forgetting it.
fn SentDraft.embargo(self) -> Moment? {
  error.check_field("embargo_ends", @embargo_ends, "is needed, and may be null")
}

fn SentDraft.entries(self, catalog: Catalog) -> List<Staged> {
  staging.check_entries(catalog, @staged)
  @staged
}

// The revision of the draft that the caller last read.
data Seen is http.Query { revision: Int }

data DraftView {
  id: Text,
  revision: Int,
  advisory: Int?,
  published_revision: Int?,
  title: Text,
  description: Text,
  severity: Severity,
  introduced: List<BuildId>,
  fixed: List<BuildId>,
  retracted: Bool,
  embargo_ends: Moment?,
  staged: List<Staged>,
}

DraftView is Json { writes_null = true }

fn view(id: Str, draft: Draft) -> DraftView {
  Advisory { title, description, severity, introduced, fixed, is_retracted } = draft.advisory
  DraftView {
    id,
    revision: draft.revision,
    advisory: draft.publication?.number,
    published_revision: draft.publication?.revision,
    title,
    description,
    severity,
    introduced,
    fixed,
    retracted: is_retracted,
    embargo_ends: draft.embargo_ends,
    staged: draft.staged,
  }
}

data DraftSummary {
  id: Text,
  revision: Int,
  advisory: Int?,
  published_revision: Int?,
  title: Text,
  severity: Severity,
  embargo_ends: Moment?,
  branches_lacking_fix: List<Text>,
  branches_not_ready: List<Text>,  // Those that would still lack one after publishing.
  blocked: Bool,
}

DraftSummary is Json { writes_null = true }

fn summaries(catalog: Catalog, listed: [(Text, Draft)]) -> List<DraftSummary> {
  claim result.size == listed.size and every at, (_, draft) in listed {
    shortfall.names_all_lacking(catalog, draft.advisory, result[at].branches_lacking_fix)
  }

  plans = listed.map(((_, draft)) => draft.plan())
  states = readiness.judge_all(catalog, plans)
  ready = List.filled_by(plans.size, at => readiness.ready_entries(plans[at], states[at]))
  lacking = shortfall.of_drafts(catalog, plans.map(plan => plan.advisory), ready)
  List.filled_by(listed.size, at => summary(listed[at].0, listed[at].1, states[at], lacking[at]))
}

fn summary(id: Str, draft: Draft, states: [Readiness], lacking: Shortfall) -> DraftSummary {
  DraftSummary {
    id,
    revision: draft.revision,
    advisory: draft.publication?.number,
    published_revision: draft.publication?.revision,
    title: draft.advisory.title,
    severity: draft.advisory.severity,
    embargo_ends: draft.embargo_ends,
    branches_lacking_fix: lacking.now,
    branches_not_ready: lacking.after_publishing,
    blocked: states.any(state => state.blocks()),
  }
}

data DraftPage is Json { drafts: List<DraftSummary>, next: Text? }

fn list(_: Maintainer, request: Request, wanted: Wanted) -> DraftPage {
  database.read(request, state => {
    page = state.drafts.page(wanted.from, wanted.limit)
    DraftPage { drafts: summaries(state.catalog, page.items), next: page.next }
  })
}

fn show(_: Maintainer, request: Request, id: Str) -> DraftView {
  database.read(request, state => view(id, state.drafts.get(id)))
}

data EntryView is Json {
  entry: format.Flat<Staged>,
  state: Text,
  current: Text? = none,
  advisories: List<Int>? = none,
}

fn entry_view(staged: Staged, state: Readiness) -> EntryView {
  entry = format.Flat(staged)
  match state {
    :released => EntryView { entry, state: "released" }
    :withdrawn => EntryView { entry, state: "withdrawn" }
    :affected => EntryView { entry, state: "affected" }
    :behind(current) => EntryView { entry, state: "behind", current: current.version }
    :adds_flaw(advisories) => EntryView { entry, state: "adds_flaw", advisories }
    :ready => EntryView { entry, state: "ready" }
  }
}

data StatusReport is Json {
  branches: List<Preview>,
  staged: List<EntryView>,
  builds: List<BuildStatus>,
  next: Text?,
}

// `from` is the `next` of the page before.
data Resumed is http.Query { from: Text? }

// With the longest names, that's about 40 MB.
const builds_per_page = 100_000

fn show_status(_: Maintainer, request: Request, id: Str, resumed: Resumed) -> StatusReport {
  var from: BuildId? = none
  if resumed.from is some(cursor) {
    from = error.check_field("from", paging.build_at(cursor), "isn't a reply's next")
  }

  database.read(request, state => {
    plan = state.drafts.get(id).plan()
    (advisory, states) = (plan.advisory, readiness.judge(state.catalog, plan))
    StatusPage { builds, next } =
      build_statuses.page(state.catalog, advisory, from, builds_per_page)
    StatusReport {
      branches: coverage.preview(state.catalog, advisory, readiness.ready_entries(plan, states)),
      staged: List.filled_by(states.size, at => entry_view(plan.staged[at], states[at])),
      builds,
      next: next.map(build => paging.cursor_of(build)),
    }
  })
}

fn create(by: Maintainer, request: Request, sent: SentDraft) -> Response {
  database.write(request, by.caller, (state, tx) => {
    id = tx.new_id()
    state.drafts.add(id, sent.advisory(state.catalog), sent.embargo(), sent.entries(state.catalog))
    http.json_of(201, view(id, state.drafts.get(id)))
  })
}

fn revise(by: Maintainer, request: Request, id: Str, seen: Seen, sent: SentDraft) -> Response {
  database.write(request, by.caller, (state, _) => {
    state.drafts.revise(
      id,
      seen.revision,
      sent.advisory(state.catalog),
      sent.embargo(),
      sent.entries(state.catalog),
    )
    http.json_of(200, view(id, state.drafts.get(id)))
  })
}

fn discard(by: Maintainer, request: Request, id: Str, seen: Seen) -> Response {
  database.write(request, by.caller, (state, _) => {
    state.drafts.discard(id, seen.revision)
    http.empty(204)
  })
}

fn publish(by: Coordinator, request: Request, id: Str, seen: Seen) -> Response {
  database.write(request, by.caller, (state, tx) => {
    access.check_coordinator(tx)
    _ = state.drafts.publish(edit state.catalog, id, seen.revision, tx.now)
    http.json_of(200, view(id, state.drafts.get(id)))
  })
}
