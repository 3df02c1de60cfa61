// Runs the built server on each way that many advisories can reach a large history. The work on a
// check, on staged builds or on a page of drafts mustn't follow the product of the two.
import web
import ./support/api { Draft, Id, afresh, announce, create, id, record, ship, verify }
import ./support/distribution {
  build, chain, check, for_stable, list_drafts, names, outlooks, states, statuses, version_of_each,
}
import ./support/timing { best_of_three, verify_cost }

const versions = 20
const libraries = names("lib", 20)
const programs = names("p", 1_000)
const few = 20  // One for each library.
const many = 1_020

// How the programs come by the libraries' code.
type Sharing = all_of_them | own_choice | out_of_step | inherited | in_an_image

// No two programs are quite alike, unless they bundle all of the libraries.
fn copies(sharing: Sharing, program: Int, version: Int) -> List<Id> {
  chosen = List.filled_by(libraries.size, n => n).filter(n => (program >> (n % 10)) % 2 == 0)
  match sharing {
    :all_of_them | :in_an_image => version_of_each(libraries, version)
    :own_choice => chosen.map(n => id(libraries[n], version))
    :out_of_step => chosen.map(n => id(libraries[n], max(version - (program + n) % 7, 0)))
    :inherited if version == 0 => version_of_each(libraries, 0)
    :inherited => [id(libraries[(program + version) % libraries.size], version)]
  }
}

// Returns the packages that are installed.
fn ship_history(staff: web.Client, sharing: Sharing) -> List<Text> {
  record(staff, libraries.flat_map(library => chain(library, versions)))
  for version in 0..versions {
    ship(staff, List.filled_by(programs.size, n => {
      build(programs[n], version, copies(sharing, n, version))
    }))
  }

  if sharing is not :in_an_image { return programs }
  ship(staff, List.filled_by(versions, n => build("image", n, version_of_each(programs, n))))
  ["image"]
}

// Hardly any two name the same builds.
fn announce_range(staff: web.Client, from: Int, to: Int) {
  for n in from..to {
    (library, round) = (libraries[n % libraries.size], n / libraries.size)
    _ = announce(staff, Draft {
      introduced: [id(library, round % 5)],
      fixed: [id(library, 5 + round % 11)],
    })
  }
}

fn verify_many(what: Str, base: Duration, cost: Duration) {
  verify_cost(what, base, cost, factor: 5, slack: 1s)
}

fn time_of_judging(public: web.Client, staff: web.Client, installed: [Id], draft: Url) -> Duration {
  best_of_three(() => {
    verify(not statuses(check(public, installed)).has("unknown"), "each build is judged")
    verify(states(staff, draft).all(state => state == "ready"), "each entry is ready")
  })
}

fn time_of_listing(staff: web.Client, limit: Size) -> Duration {
  best_of_three(() => {
    verify(outlooks(list_drafts(staff, "/drafts?limit={limit}")).size == limit, "the page is full")
  })
}

fn verify_costs(public: web.Client, staff: web.Client, sharing: Sharing) {
  packages = ship_history(staff, sharing)
  record(staff, chain("other", 1) + packages.map(package => build(package, versions)))
  staged = for_stable(version_of_each(packages, versions))
  held = Draft { introduced: [id("other", 0)], fixed: [], staged }
  (draft, installed) = (create(staff, held), version_of_each(packages, versions - 1))

  announce_range(staff, 0, few)
  base = time_of_judging(public, staff, installed, draft)
  announce_range(staff, few, many)
  verify_many("50 times the advisories", base, time_of_judging(public, staff, installed, draft))
  verify_many("200 drafts for one", time_of_listing(staff, 1), time_of_listing(staff, 200))

  // A page of drafts that stage many more would end early, at the store's limit on its bytes.
  smaller = Draft { ..held, staged: staged.first_items(150) }
  for _ in 0..50 { _ = create(staff, smaller) }
  verify_many("50 that stage builds for one", time_of_listing(staff, 1), time_of_listing(staff, 50))
}

fn main() {
  afresh("all of them", (public, staff) => verify_costs(public, staff, :all_of_them))
  afresh("own choice", (public, staff) => verify_costs(public, staff, :own_choice))
  afresh("out of step", (public, staff) => verify_costs(public, staff, :out_of_step))
  afresh("inherited", (public, staff) => verify_costs(public, staff, :inherited))
  afresh("in an image", (public, staff) => verify_costs(public, staff, :in_an_image))
}
