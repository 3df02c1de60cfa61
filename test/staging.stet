// Runs the built server on drafts that stage 1,000 builds. Judging those mustn't cost the product
// of the entries, their histories and the published advisories.
import json
import web
import ./support/api {
  Build, Draft, Entry, afresh, announce, create, id, publish, record, release, ship, verify,
}
import ./support/distribution {
  build, chain, check, for_stable, list_drafts, names, outlooks, states, version_of_each,
}
import ./support/timing { promptly }

const entry_count = 1_000

// Every entry has to be ready, and stable then has to have its fix.
fn stage_and_publish(staff: web.Client, what: Str, sent: Draft) {
  Console.print(what)
  draft = create(staff, sent)
  verify(states(staff, draft) == List.filled(entry_count, "ready"), "every entry is ready")
  verify(
    outlooks(list_drafts(staff, "/drafts"))[0] == `["stable"] [] false`,
    "stable lacks the fix until it's published, and nothing blocks",
  )
  _ = promptly("publishing", () => publish(staff, draft))
}

// Each package replaces its copy of zlib, and has two advisories of its own.
fn stage_many_packages(public: web.Client, staff: web.Client) {
  record(staff, chain("zlib", 4))
  flawed = List.filled_by(entry_count, n => {
    Build { package: "p{n}", version: "1", parents: [], bundles: [id("zlib", 1)] }
  })

  ship(staff, flawed)
  installed = flawed.map(it => id(it.package, 1))
  fixes = installed.map(it => build(it.package, 2, [id("zlib", 3)]))
  record(staff, fixes)
  for first in installed + installed {
    _ = announce(staff, Draft { introduced: [first], fixed: [] })
  }

  draft = Draft {
    introduced: [id("zlib", 1)],
    fixed: [id("zlib", 3)],
    staged: for_stable(fixes.map(it => it.id())),
  }

  stage_and_publish(staff, "1,000 packages", draft)
  findings = json.parse(check(public, installed))
  offers = findings.at("packages").items().map(it => it.at("update").at("version").text())
  verify(offers == List.filled(entry_count, "2"), "each version 1 is offered its version 2")
}

// Each package has 100 builds and three advisories, and shares nothing with the others.
fn stage_long_histories(staff: web.Client) {
  packages = names("long", entry_count)
  record(staff, packages.flat_map(package => chain(package, 100)))
  current = version_of_each(packages, 99)
  release(staff, current)
  for package in packages {
    for version in 0..3 {
      _ = announce(staff, Draft { introduced: [id(package, version)], fixed: [] })
    }
  }

  fixes = current.map(it => build(it.package, 100))
  record(staff, fixes)
  fixed = version_of_each(packages, 100)
  stage_and_publish(staff, "1,000 long histories", Draft {
    introduced: current,
    fixed,
    staged: for_stable(fixed),
  })
}

const library_builds = 2_000  // Each but the first fixes one advisory.

fn record_library(staff: web.Client) {
  record(staff, chain("lib", library_builds))
  for version in 1..library_builds {
    _ = announce(staff, Draft { introduced: [id("lib", 0)], fixed: [id("lib", version)] })
  }
}

fn stage_library_for_many_branches(staff: web.Client) {
  (current, fix) = (id("lib", library_builds - 1), id("lib", library_builds))
  record(staff, [build("lib", library_builds)])
  branches = ["stable"] + names("b", entry_count - 1)
  for branch in branches {
    release(staff, [current], branch, supported: branch == "stable")
  }

  staged = branches.map(branch => Entry { branch, package: fix.package, version: fix.version })
  stage_and_publish(staff, "1,000 branches", Draft { introduced: [current], fixed: [fix], staged })
}

// This uses the fix that was recorded for the branches.
fn stage_users_of_library(staff: web.Client) {
  (flawed, fix) = (id("lib", library_builds - 1), id("lib", library_builds))
  users = List.filled_by(entry_count, n => build("user{n}", 0, [flawed]))
  ship(staff, users)
  fixes = users.map(it => build(it.package, 1, [fix]))
  record(staff, fixes)
  draft = Draft { introduced: [flawed], fixed: [fix], staged: for_stable(fixes.map(it => it.id())) }
  stage_and_publish(staff, "1,000 users of a library", draft)
}

// One entry has 12,000 builds and 2,000 advisories in its history.
fn stage_end_of_longer_library(staff: web.Client) {
  builds = chain("lib", 6 * library_builds)
  record(staff, builds)
  last = builds[builds.size - 1]
  draft = Draft {
    introduced: [id("lib", 0)],
    fixed: [id("lib", 1)],
    staged: for_stable([last.id()]),
  }

  _ = promptly("a longer library", () => announce(staff, draft))
}

fn stage_each_kind(public: web.Client, staff: web.Client) {
  stage_many_packages(public, staff)
  stage_long_histories(staff)
  record_library(staff)
  stage_library_for_many_branches(staff)
  stage_users_of_library(staff)
  stage_end_of_longer_library(staff)
}

fn main() { afresh("staging", stage_each_kind) }
