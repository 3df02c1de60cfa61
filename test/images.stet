// Runs the built server on images, which each bundle thousands of packages. Those have histories
// and advisories of their own.
import web
import ./support/api { afresh, id, record, ship, verify }
import ./support/distribution {
  announce_flaws, bundling, check, names, ship_chains, statuses, version_of_each,
}

fn check_two_images(public: web.Client, staff: web.Client) {
  ship_chains(staff, ["libc"], 20)
  for side in ["a", "b"] {
    parts = names("p{side}", 2_500)
    ship_chains(staff, parts, 20)
    announce_flaws(staff, parts[..1_500])
    ship(staff, [bundling("img{side}", 0, [id("libc", 19)] + version_of_each(parts, 19))])
  }

  images = [id("imga", 0), id("imgb", 0)]
  before = check(public, images)
  verify(statuses(before) == ["clear", "clear"], "both images are clear")

  record(staff, [bundling("libc", 20, [])])
  verify(check(public, images) == before, "an unreleased fix changes nothing")
}

fn main() { afresh("two images", check_two_images) }
