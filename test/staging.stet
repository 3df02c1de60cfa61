// Runs the built server on drafts that stage 1,000 builds. Judging those mustn't cost the product
// of the entries, their histories and the published advisories.
import exec
import json
import web
import ./support/api {
  Build, Draft, Entry, Id, admin, anyone, chain, check_on_stable, id, promptly, publish, record,
  release, send, ship, start, timed, verify,
}

const entry_count = 1_000

fn successor(of: Id, version: Int, bundles: List<Id> = []) -> Build {
  Build { package: of.package, version: "{version}", parents: [of], bundles }
}

fn for_stable(builds: [Build]) -> List<Entry> {
  builds.map(it => Entry { branch: "stable", package: it.package, version: it.version })
}

// Every entry has to be ready, and stable then has to have its fix.
fn stage_and_publish(staff: web.Client, what: Str, draft: Draft) {
  Console.print(what)
  path: Url =
    "/drafts/{json.parse(send(staff, "POST", "/drafts", json.encode(draft))).at("id").text()}"
  status = json.parse(promptly("  the status", () => send(staff, "GET", "{path}/status")))
  states = status.at("staged").items().map(entry => entry.at("state").text())
  verify(states == List.filled(entry_count, "ready"), "every entry is ready")

  list = json.parse(promptly("  the list of drafts", () => send(staff, "GET", "/drafts")))
  summary = list.at("drafts").item(0)
  verify(summary.at("branches_lacking_fix").json() == `["stable"]`, "stable lacks the fix")
  verify(summary.at("branches_not_ready").json() == "[]", "stable is ready")
  verify(not summary.at("blocked").bool(), "nothing blocks")

  _ = promptly("  publishing", () => send(staff, "POST", "{path}/publish?revision=1"))
}

// Each package replaces its copy of zlib, and has two advisories of its own.
fn stage_many_packages(public: web.Client, staff: web.Client) {
  record(staff, chain("zlib", 4))
  flawed = List.filled_by(entry_count, n => {
    Build { package: "p{n}", version: "1", parents: [], bundles: [id("zlib", 1)] }
  })

  ship(staff, flawed)
  installed = flawed.map(it => id(it.package, 1))
  fixes = installed.map(it => successor(it, 2, [id("zlib", 3)]))
  record(staff, fixes)
  for first in installed + installed {
    _ = publish(staff, Draft { introduced: [first], fixed: [] })
  }

  draft = Draft { introduced: [id("zlib", 1)], fixed: [id("zlib", 3)], staged: for_stable(fixes) }
  stage_and_publish(staff, "1,000 packages", draft)
  findings = json.parse(check_on_stable(public, installed))
  offers = findings.at("packages").items().map(it => it.at("update").at("version").text())
  verify(offers == List.filled(entry_count, "2"), "each version 1 is offered its version 2")
}

// Each package has 100 builds and three advisories, and shares nothing with the others.
fn stage_long_histories(staff: web.Client) {
  packages = List.filled_by(entry_count, n => "long{n}")
  record(staff, packages.flat_map(package => chain(package, 100)))
  current = packages.map(package => id(package, 99))
  release(staff, current)
  for package in packages {
    for version in 0..3 {
      _ = publish(staff, Draft { introduced: [id(package, version)], fixed: [] })
    }
  }

  fixes = current.map(it => successor(it, 100))
  record(staff, fixes)
  fixed = packages.map(package => id(package, 100))
  stage_and_publish(staff, "1,000 long histories", Draft {
    introduced: current,
    fixed,
    staged: for_stable(fixes),
  })
}

const library_builds = 2_000  // Each but the first fixes one advisory.

fn record_library(staff: web.Client) {
  record(staff, chain("lib", library_builds))
  for version in 1..library_builds {
    _ = publish(staff, Draft { introduced: [id("lib", 0)], fixed: [id("lib", version)] })
  }
}

fn stage_library_for_many_branches(staff: web.Client) {
  (current, fix) = (id("lib", library_builds - 1), id("lib", library_builds))
  record(staff, [successor(current, library_builds)])
  branches = ["stable"] + List.filled_by(entry_count - 1, n => "b{n}")
  for branch in branches {
    support = json.object().put("supported", branch == "stable").finish()
    _ = send(staff, "PUT", "/branches/{branch}", support)
    _ = send(
      staff,
      "POST",
      "/branches/{branch}/releases",
      json.object().put("builds", [current]).finish(),
    )
  }

  staged = branches.map(branch => Entry { branch, package: fix.package, version: fix.version })
  stage_and_publish(staff, "1,000 branches", Draft { introduced: [current], fixed: [fix], staged })
}

// This uses the fix that was recorded for the branches.
fn stage_users_of_library(staff: web.Client) {
  (flawed, fix) = (id("lib", library_builds - 1), id("lib", library_builds))
  users = List.filled_by(entry_count, n => Build { ..chain("user{n}", 1)[0], bundles: [flawed] })
  ship(staff, users)
  fixes = users.map(it => successor(id(it.package, 0), 1, [fix]))
  record(staff, fixes)
  draft = Draft { introduced: [flawed], fixed: [fix], staged: for_stable(fixes) }
  stage_and_publish(staff, "1,000 users of a library", draft)
}

// Publishing has to judge 12,000 builds under 2,000 advisories, inside its change.
fn stage_end_of_longer_library(staff: web.Client) {
  builds = chain("lib", 6 * library_builds)
  record(staff, builds)
  last = builds[builds.size - 1]
  draft = Draft { introduced: [id("lib", 0)], fixed: [id("lib", 1)], staged: for_stable([last]) }
  _ = timed("a longer library", () => publish(staff, draft))
}

fn main() {
  var server = start()
  (public, staff) = (anyone(), admin())
  stage_many_packages(public, staff)
  stage_long_histories(staff)
  record_library(staff)
  stage_library_for_many_branches(staff)
  stage_users_of_library(staff)
  stage_end_of_longer_library(staff)
  verify(exec.stop(server, :term, 10s) is :exited(0), "the server stops cleanly")
}
