// Runs the built server on 2,000 programs that are linked statically. Each is rebuilt whenever the
// 20 libraries that they share are, and those have 1,000 advisories.
import json
import web
import ./support/api { Draft, afresh, announce, create, id, publish, record, release, ship, verify }
import ./support/distribution {
  announce_flaws, build, chain, check, described, finding, for_stable, list_drafts, names,
  numbers_to, outlooks, states, statuses, version_of_each,
}
import ./support/timing { promptly }

const libraries = names("lib", 20)
const programs = names("p", 2_000)

fn ship_programs(staff: web.Client) {
  record(staff, libraries.flat_map(library => chain(library, 30)))
  for version in 0..30 {
    copies = version_of_each(libraries, version)
    ship(staff, programs.map(program => build(program, version, copies)))
  }

  for _ in 0..50 { announce_flaws(staff, libraries) }
}

fn record_fix(staff: web.Client) { record(staff, [build("lib0", 30)]) }

fn record_rebuilds(staff: web.Client) {
  record(staff, programs.map(program => build(program, 30, [id("lib0", 30)])))
}

// Returns the draft's path.
fn stage_rebuilds(staff: web.Client) -> Url {
  record_fix(staff)
  record_rebuilds(staff)
  staged = for_stable(version_of_each(programs[..1_000], 30))
  create(staff, Draft { introduced: [id("lib0", 0)], fixed: [id("lib0", 30)], staged })
}

fn publish_rebuilds(public: web.Client, staff: web.Client) {
  ship_programs(staff)
  draft = stage_rebuilds(staff)
  verify(states(staff, draft) == List.filled(1_000, "ready"), "every entry is ready")
  verify(promptly("publishing", () => publish(staff, draft)) == 1_001, "the draft is published")
  verify(
    finding(public, id("p0", 29)) == `affected [1001] {"version":"30","fixes":[1001],"leaves":[]}`,
    "a staged rebuild is the update",
  )
  verify(finding(public, id("p1000", 29)) == "affected [1001] null", "another isn't offered")
}

fn refuse_flawed_rebuild(public: web.Client, staff: web.Client) {
  ship_programs(staff)
  draft = stage_rebuilds(staff)
  _ = announce(staff, Draft { severity: "low", introduced: [id("p999", 30)], fixed: [] })
  verify(
    states(staff, draft) == List<Text>.filled(999, "ready") + ["adds_flaw [1001]"],
    "just the last entry adds a flaw",
  )

  refusal = json.parse(promptly("refusing", () => {
    :response(reply) = staff.send("{draft}/publish?revision=1", web.Request { method: "POST" })
      else panic("no reply came")
    verify(reply.status == 409, "publishing is refused")
    reply.body
  }))

  verify(refusal.at("error").text() == "not_ready", "an entry isn't ready")
  verify(refusal.at("field").text() == "staged[999]", "the refusal names it")
  verify(finding(public, id("p0", 30)) == "unknown [] null", "nothing is released")
}

fn check_programs(public: web.Client, staff: web.Client) {
  ship_programs(staff)
  latest = version_of_each(programs, 29)
  before = check(public, latest)
  verify(statuses(before) == List.filled(2_000, "clear"), "every program is clear")
  record_fix(staff)
  verify(check(public, latest) == before, "an unreleased fix changes nothing")
  record_rebuilds(staff)
  verify(check(public, latest) == before, "nor do unreleased rebuilds")

  all = numbers_to(1_000)
  update = `{"version":"29","fixes":` + all + `,"leaves":[]}`
  report = json.parse(check(public, version_of_each(programs[..100], 14)))
  verify(
    report.at("packages").items().map(it => described(it))
      == List.filled(100, "affected {all} {update}"),
    "an old program has every flaw, and its update fixes them all",
  )
}

fn list_flaws(_public: web.Client, staff: web.Client) {
  ship_programs(staff)
  page = list_drafts(staff)
  verify(outlooks(page) == List.filled(200, "[] [] false"), "every flaw is fixed")
  verify(page.at("next").opt_text() is not none, "there's another page")
}

// Each of 30 branches has 20,000 packages that hold a flawed library.
fn list_with_many_branches(_public: web.Client, staff: web.Client) {
  (users, branches) = (names("user", 20_000), names("b", 30).sorted())
  record(staff, chain("lib", 1) + users.map(user => build(user, 0, [id("lib", 0)])))
  for branch in branches { release(staff, version_of_each(users, 0), branch) }

  _ = create(staff, Draft { introduced: [id("lib", 0)], fixed: [] })
  all = json.encode(branches)
  verify(outlooks(list_drafts(staff)) == ["{all} {all} false"], "every branch lacks the fix")
}

fn main() {
  afresh("checking", check_programs)
  afresh("publishing", publish_rebuilds)
  afresh("refusing", refuse_flawed_rebuild)
  afresh("listing", list_flaws)
  afresh("many branches", list_with_many_branches)
}
