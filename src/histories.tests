// A reply has to take memory in step with the records, however many copies each build inherits.
// Builds can't be removed, so a history that broke this would take those replies down for good.
import tasks
import ./audit { Installed }
import ./build_statuses
import ./catalog { Catalog }
import ./coverage { Outlook }
import ./readiness
import ./recording { BuildRecord }
import ./releases
import ./samples { add_advisory, add_branch, advisory_for, build, catalog_of, chain, entries, id }
import ./staging { Plan }

const part_count = 2_000
const rebuilds = 1_000

// Which earlier builds of an image each one derives from.
type Shape = line | fan | comb | merges_back | merges_first | merges_any | merges_two_lines

fn parents(shape: Shape, n: Int) -> List<Int> {
  match shape {
    :line => [n - 1]
    :fan => [if n <= rebuilds / 2 { 0 } else { n - rebuilds / 2 }]
    :comb => [if n <= rebuilds / 2 { n - 1 } else { n - rebuilds / 2 }]
    :merges_back => [n - 1, n / 2]
    :merges_first => [0, n - 1]
    :merges_any => [1_000_003 % n, n - 1]
    :merges_two_lines => if n % 3 == 0 { [n - 2, n - 1] } else { [max(n - 3, 0)] }
  }
}

// What each rebuild does to one of its copies.
type Change = nothing | reimports | upgrades | upgrades_one_part | drops

// Returns a rebuild, after any new part that it imports.
fn rebuild(shape: Shape, change: Change, n: Int) -> List<BuildRecord> {
  from = parents(shape, n).map(parent => "image/{parent}").join(" ")
  part = "part{n * 7 % part_count}"
  match change {
    :nothing => [build("image/{n}", from)]
    :reimports => [build("image/{n}", from, "{part}/0")]
    :upgrades => [build("{part}/1", "{part}/0"), build("image/{n}", from, "{part}/1")]
    :upgrades_one_part => [
      build("part0/{n}", "part0/{n - 1}"),
      build("image/{n}", from, "part0/{n}"),
    ]
    :drops => [build("image/{n}", from, drops: part)]
  }
}

// Every part has a flawed libc. Every image has been released, and they're all withdrawn from
// `pulled`, so that none can be left out of an answer.
fn catalog_with_image(shape: Shape, change: Change) -> Catalog {
  parts = List.filled_by(part_count, n => "part{n}/0")
  var builds = [build("libc/1")] + parts.map(part => build(part, bundles: "libc/1"))
  builds.push(build("image/0", bundles: parts.join(" ")))
  for n in 1..=rebuilds { builds.append(rebuild(shape, change, n)) }

  images = List.filled_by(rebuilds + 1, n => id("image/{n}"))
  var catalog = catalog_of(builds, released: images)
  add_branch(edit catalog, "pulled", released: images)
  releases.withdraw(edit catalog, "pulled", images)
  add_advisory(edit catalog, advisory_for("libc/1"))
  catalog
}

test "a build adds at most 2 KB to the work on any reply, whatever it inherits" {
  set_time_limit(120s)
  catalog = catalog_with_image(each(Shape.all), each(Change.all))
  (flaw, limits) = (advisory_for("libc/1"), tasks.Limits { memory: catalog.builds.size() * 2_000 })

  branches = tasks.isolated(limits, () => coverage.of_branches(catalog, flaw))
  expect branches.map(it => (it.lacks_fix, it.builds.map(shown => shown.version).join(" ")))
    == [(true, "{rebuilds}"), (true, "{rebuilds}")]

  installed = [Installed { package: "image", version: "0" }]
  [finding] = tasks.isolated(limits, () => audit.audit(catalog, "stable", :low, installed))
    else panic("no finding")
  expect finding.advisories == [1] and finding.update is none

  page = tasks.isolated(limits, () => build_statuses.page(catalog, flaw, none, page_size: 1))
  expect page.builds.map(it => it.in_copies.size) == [part_count] and page.next == id("image/1")

  // This draft's own flaw is elsewhere, so the image is traced under the published one too.
  plan = Plan {
    advisory: advisory_for("other/1"),
    own: none,
    staged: entries("next/image/{rebuilds}"),
  }

  states = tasks.isolated(limits, () => readiness.judge(catalog, plan))
  expect states == [:ready]
  previews = tasks.isolated(limits, () => coverage.preview(catalog, flaw, plan.staged))
  expect previews.map(it => it.present.value) == branches
  expect previews.map(it => it.after_publishing)
    == branches.map(it => Outlook { lacks_fix: it.lacks_fix, builds: it.builds })
}

// Where an image's many flaws entered, and where they're fixed.
type Flaws = in_parts | in_a_shared_library | in_the_image | patched_in_the_image

const flaw_count = 3_000

// The image has 100 builds, and holds 300 parts of 10 builds each. They all hold libc.
fn catalog_with_many(flaws: Flaws) -> Catalog {
  parts = List.filled_by(300, n => "part{n}")
  builds = chain("libc", 1)
    + parts.flat_map(part => chain(part, 10, bundles: "libc/0"))
    + chain("image", 100, bundles: parts.map(part => "{part}/9").join(" "))

  var catalog = catalog_of(builds, released: List.filled_by(99, n => id("image/{n}")))
  for n in 0..flaw_count {
    advisory = match flaws {
      :in_parts => advisory_for("{parts[n / 10]}/{n % 10}")
      :in_a_shared_library => advisory_for("libc/0")
      :in_the_image => advisory_for("image/0", "image/{1 + n % 99}")
      :patched_in_the_image => advisory_for("libc/0", "image/{1 + n % 99}")
    }

    add_advisory(edit catalog, advisory)
  }

  catalog
}

test "a build or an advisory adds at most 1 KB to the work on a reply, however many of each" {
  set_time_limit(120s)
  catalog = catalog_with_many(each(Flaws.all))
  limits = tasks.Limits { memory: (catalog.builds.size() + flaw_count) * 1_000 }

  installed = [Installed { package: "image", version: "0" }]
  [finding] = tasks.isolated(limits, () => audit.audit(catalog, "stable", :low, installed))
    else panic("no finding")
  expect finding.advisories == List.filled_by(flaw_count, n => n + 1)

  plan = Plan { advisory: advisory_for("other/1"), own: none, staged: entries("stable/image/99") }
  expect tasks.isolated(limits, () => readiness.judge(catalog, plan)) == [:ready]
}
