// The routes that need no account. Each passes the catalog to a function that makes its reply, and
// secrecy.stet proves that none of those depends on a draft. Add a case there for a new route.
part secrecy

import error
import format
import json { Json }
import server/http { Anyone, Request }
import server/rate
import server/verbs { Verbs }
import ./advisory { Severity }
import ./audit { Finding, Installed }
import ./catalog { BuildId, Catalog, Name, Published, unknown_branch }
import ./coverage { BranchStatus }
import ./drafts { Drafts }
import ./meaning { is_released }
import ./paging { Wanted }
import ./releases
import ./state { State, database }

pub fn add_routes(edit router: http.Router<Text>) {
  claim before http.Router.adds(_, route, _) { not route.writes }

  router.read("GET /branches", list_branches)
  router.read("GET /branches/:branch/packages/:package", list_releases)
  router.read("GET /advisories", list_advisories)
  router.read("GET /advisories/:id", show_advisory)
  router.read("POST /check", check_installed)
}

data BranchView { name: Text, supported: Bool }
data BranchPage is Json { branches: List<BranchView>, next: Text? }

fn list_branches(_: Anyone, request: Request, wanted: Wanted) -> BranchPage {
  database.read(request, state => branch_page(state.catalog, wanted))
}

fn branch_page(catalog: Catalog, wanted: Wanted) -> BranchPage {
  page = catalog.branches.all().page(wanted.from, wanted.limit, (name, branch) => {
    BranchView { name, supported: branch.is_supported }
  })

  BranchPage { branches: page.items, next: page.next }
}

data ReleaseView { version: Text, withdrawn: Bool }
data ReleasePage is Json { releases: List<ReleaseView>, next: Text? }

fn list_releases(
  _: Anyone,
  request: Request,
  branch: Name,
  package: Name,
  wanted: Wanted,
) -> ReleasePage {
  database.read(request, state => release_page(state.catalog, branch, package, wanted))
}

fn release_page(catalog: Catalog, branch: Str, package: Str, wanted: Wanted) -> ReleasePage {
  _ = error.found(catalog.branches.get(branch))
  rows = catalog.releases.all_by(it => it.in_turn).under((branch, package))
  page = rows.page(wanted.from, wanted.limit, ((id, _), release) => {
    ReleaseView { version: id.version, withdrawn: release.is_withdrawn }
  })

  ReleasePage { releases: page.items, next: page.next }
}

data Headline is Json {
  id: Int,
  title: Text,
  severity: Severity,
  retracted: Bool,
  published_at: Moment,
  updated_at: Moment,
}

spec fn Headline.is_in(self, catalog: Catalog) -> Bool {
  catalog.published.row(@id) is some(row)
    and @title == row.advisory.title
    and @severity == row.advisory.severity
    and @retracted == row.advisory.is_retracted
}

fn headline(id: Int, published: Published) -> Headline {
  Published { advisory, published_at, updated_at } = published
  Headline {
    id,
    title: advisory.title,
    severity: advisory.severity,
    retracted: advisory.is_retracted,
    published_at,
    updated_at,
  }
}

data AdvisoryPage is Json { advisories: List<Headline>, next: Text? }

fn list_advisories(_: Anyone, request: Request, wanted: Wanted) -> AdvisoryPage {
  database.read(request, state => advisory_page(state.catalog, wanted))
}

fn advisory_page(catalog: Catalog, wanted: Wanted) -> AdvisoryPage {
  page = catalog.published.all().reversed().page(wanted.from, wanted.limit, headline)
  AdvisoryPage { advisories: page.items, next: page.next }
}

data AdvisoryView is Json {
  headline: format.Flat<Headline>,
  description: Text,
  introduced: List<BuildId>,
  fixed: List<BuildId>,
  branches: List<BranchStatus>,
}

fn show_advisory(_: Anyone, request: Request, id: Int) -> AdvisoryView {
  database.read(request, state => advisory_view(state.catalog, id))
}

fn advisory_view(catalog: Catalog, id: Int) -> AdvisoryView {
  claim succeeds == (catalog.published.row(id) is not none)
  claim if succeeds and catalog.published.row(id) is some(row) {
    result.headline.value.id == id
      and result.headline.value.is_in(catalog)
      and result.description == row.advisory.description
      and are_released_of(catalog, row.advisory.introduced, result.introduced)
      and are_released_of(catalog, row.advisory.fixed, result.fixed)
      and coverage.are_branches_under(catalog, row.advisory, result.branches)
  }

  published = error.found(catalog.published.get(id))
  advisory = published.advisory
  AdvisoryView {
    headline: format.Flat(headline(id, published)),
    description: advisory.description,
    introduced: advisory.introduced.filter(build => releases.is_public(catalog, build)),
    fixed: advisory.fixed.filter(build => releases.is_public(catalog, build)),
    branches: coverage.of_branches(catalog, advisory),
  }
}

spec fn are_released_of(catalog: Catalog, named: [BuildId], shown: [BuildId]) -> Bool {
  every id: BuildId {
    shown.has(id) == (named.has(id) and is_released(catalog, id))
  }
}

type Checks {}
Checks is http.Limit { rate = rate.Rate { name: "checks", n: 600, per: 1m } }

pub data Machine is Json { branch: Name, installed: List<Installed>, min_severity: Severity = :low }
  where installed.size <= 20_000 and repeats_little(installed),
    "may list 20,000 builds, and 100 of one package"

fn repeats_little(installed: [Installed]) -> Bool {
  var counts = Map<Text, Int>()
  for item in installed { counts.increment(item.package) }
  counts.all((_, count) => count <= 100)
}

data Report is Json {
  branch: Text,
  supported: Bool,
  packages: List<Finding>,
  advisories: List<Headline>,
}

fn check_installed(_: Anyone<Checks>, request: Request, machine: Machine) -> Report {
  database.read(request, state => report(state.catalog, machine))
}

fn report(catalog: Catalog, machine: Machine) -> Report {
  claim succeeds == (catalog.branches.row(machine.branch) is not none)
  claim if succeeds {
    result.packages.size == machine.installed.size and every at, item in machine.installed {
      result.packages[at].answers(catalog, machine.branch, machine.min_severity, item)
    }
  }

  // There's a headline for each advisory that a finding names, and for no other.
  claim if succeeds {
    every number: Int {
      (any shown in result.advisories { shown.id == number })
        == any finding in result.packages { finding.advisories.has(number) }
    }
  }

  claim if succeeds {
    every shown in result.advisories { shown.is_in(catalog) }
  }

  branch =
    catalog.branches.get(machine.branch) else fail error.with_field(unknown_branch(), "branch")
  packages = audit.audit(catalog, machine.branch, machine.min_severity, machine.installed)
  numbers = Set.of(packages.flat_map(finding => finding.advisories)).keys().sorted()
  advisories = numbers.map(id => {
    headline(id, catalog.published.get(id) else panic("a finding names no advisory"))
  })

  prove every number: Int {
    numbers.has(number) == any shown in advisories { shown.id == number }
  }

  prove every number: Int {
    numbers.has(number) == any finding in packages { finding.advisories.has(number) }
  }

  Report { branch: machine.branch, supported: branch.is_supported, packages, advisories }
}
