// Runs the built server on records whose parts multiply, such as many builds that each inherit many
// copies. A reply's cost mustn't follow that product where the reply doesn't.
import json
import web
import ./support/api { Draft, Id, afresh, announce, id, send, ship, verify }
import ./support/distribution { build, chain, check }
import ./support/timing { best_of_three, timed, verify_cost }

// An image holds 5,000 packages that each have a flawed zlib, and has been rebuilt 1,500 times.
fn read_about_image(public: web.Client, staff: web.Client) {
  parts = List.filled_by(5_000, n => build("part{n}", 0, [id("zlib", 0)]))
  var images = chain("image", 1_500)
  images[0].bundles = parts.map(part => id(part.package, 0))
  ship(staff, chain("zlib", 2) + parts + images)
  draft = announce(staff, Draft { introduced: [id("zlib", 0)], fixed: [id("zlib", 1)] })

  advisory = json.parse(send(public, "GET", "/advisories/1"))
  current = advisory.at("branches").item(0).at("builds").items().count()
  verify(current == 5_002, "the public is told of every package")

  drafts = json.parse(send(staff, "GET", "/drafts"))
  lacking = drafts.at("drafts").item(0).at("branches_lacking_fix").decode<List<Text>>()
  verify(lacking == ["stable"], "the staff's list has the branch")

  status = json.parse(send(staff, "GET", "{draft}/status"))
  verify(status.at("branches").item(0).at("lacks_fix").bool(), "the draft's status has the branch")

  // Each image names 5,001 builds, so 20 fill a page. They're in the order of their names.
  next = json.parse(send(staff, "GET", "{draft}/status?from={status.at("next").text()}"))
  versions = (status.at("builds").items().list() + next.at("builds").items().list()).map(
    it => it.at("version").text()
  )
  verify(versions == images.map(it => it.version).sorted()[..40], "its pages follow one another")
}

fn verify_checks(public: web.Client, what: Str, small: [Id], large: [Id], factor: Int) {
  base = best_of_three(() => _ = check(public, small))
  verify_cost(what, base, best_of_three(() => _ = check(public, large)), factor, slack: 300ms)
}

// How each build of an image follows from those before it.
type Shape = line | reimports | merges | drops

// Returns the last of 100 builds that each hold the first `size` parts.
fn ship_image(staff: web.Client, shape: Shape, size: Size) -> Id {
  package = "{shape.name}{size}"
  parts = List.filled_by(size, n => id("part{n}", 0))
  var images = chain(package, 100)
  images[0].bundles = parts
  for n in 1..images.size {
    match shape {
      :line => {}
      :reimports => images[n].bundles = parts
      :merges => images[n].parents = List.filled_by(min(n, 4), back => id(package, n - 1 - back))
      :drops => images[n].drops = List.filled_by(size, other => "none{other}")
    }
  }

  ship(staff, images, batch_size: 5)
  id(package, images.size - 1)
}

fn check_images(public: web.Client, staff: web.Client) {
  for shape in Shape.all {
    (small, large) = (ship_image(staff, shape, 600), ship_image(staff, shape, 4_800))
    verify_checks(public, "8 times the copies, with {shape.name}", [small], [large], factor: 20)
  }
}

const long_history = 2_000  // That many releases, and one advisory fewer.

// Where a long history's flaws enter, and where they're fixed.
type Flaws = unfixed | fixed_in_turn | entered_later | short_lived | traded

fn ship_history(staff: web.Client, flaws: Flaws) {
  package = flaws.name
  ship(staff, chain(package, long_history))
  for n in 1..long_history {
    (entry, fix): (Int, Int?) = match flaws {
      :unfixed => (0, none)
      :fixed_in_turn => (0, n)
      :entered_later => (max(n, 100), none)
      :short_lived => (n - 1, n)

      // Each later release has fewer flaws, but the last flaw makes none of them safe.
      :traded => if n < long_history - 1 { (0, n) } else { (100, none) }
    }

    fixed: List<Id> = if fix is some(version) { [id(package, version)] } else { [] }
    _ = announce(staff, Draft { introduced: [id(package, entry)], fixed })
  }
}

fn check_old_releases(public: web.Client, staff: web.Client) {
  for flaws in Flaws.all {
    ship_history(staff, flaws)
    oldest = List.filled_by(100, n => id(flaws.name, n))
    verify_checks(public, "100 releases for one, with {flaws.name}", oldest[..1], oldest, factor: 5)
  }
}

// How each of many packages comes by the code of a long history.
type Sharing = bundled | each_its_own | forked | nested | alternating

// Returns the build that's installed.
fn ship_module(staff: web.Client, sharing: Sharing, n: Int) -> Id {
  package = "{sharing.name}{n}"
  late = id("fixed_in_turn", long_history - 10)
  var builds = chain(package, 2)
  match sharing {
    :bundled => builds[0].bundles = [late]
    :each_its_own => builds[0].bundles = [id(late.package, long_history - 1 - n)]
    :forked => builds[0].parents = [late]
    :nested => {
      ship(staff, [build("lib{n}", 0, [late])])
      builds[0].bundles = [id("lib{n}", 0)]
    }
    :alternating => builds[0].bundles = [id(Flaws.all[n % 2].name, long_history - 10)]
  }

  ship(staff, builds)
  id(package, 1)
}

fn check_modules(public: web.Client, staff: web.Client) {
  for sharing in Sharing.all {
    modules = List.filled_by(100, n => ship_module(staff, sharing, n))
    verify_checks(public, "100 packages for one, {sharing.name}", modules[..1], modules, factor: 10)
  }
}

fn main() {
  afresh("growth", (public, staff) => {
    timed("an image's advisory", () => read_about_image(public, staff))
    check_images(public, staff)
    check_old_releases(public, staff)
    check_modules(public, staff)
  })
}
