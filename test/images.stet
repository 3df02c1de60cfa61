// Runs the built server on images, which each bundle thousands of packages. Those have histories
// and advisories of their own.
import web
import ./support/api { Draft, afresh, create, id, publish, record, ship, verify }
import ./support/distribution {
  announce_flaws, build, check, finding, for_stable, list_drafts, names, numbers_to, outlooks,
  ship_chains, states, statuses, version_of_each,
}
import ./support/timing { promptly }

fn check_two_images(public: web.Client, staff: web.Client) {
  ship_chains(staff, ["libc"], 20)
  for side in ["a", "b"] {
    own = names("p{side}", 2_500)
    ship_chains(staff, own, 20)
    announce_flaws(staff, own[..1_500])
    ship(staff, [build("img{side}", 0, [id("libc", 19)] + version_of_each(own, 19))])
  }

  images = [id("imga", 0), id("imgb", 0)]
  before = check(public, images)
  verify(statuses(before) == ["clear", "clear"], "both images are clear")

  record(staff, [build("libc", 20)])
  verify(check(public, images) == before, "an unreleased fix changes nothing")
}

const parts = names("p", 5_000)

fn ship_image(staff: web.Client) {
  ship_chains(staff, parts, 20)
  announce_flaws(staff, parts[..2_500])
  ship(staff, [build("img", 0, version_of_each(parts, 18))])
}

fn check_image(public: web.Client, staff: web.Client) {
  ship_image(staff)
  verify(finding(public, id("img", 0)) == "clear [] null", "the image is clear")
  verify(
    statuses(check(public, [id("img", 0)], "critical")) == ["clear"],
    "it's clear of the worst",
  )

  all = numbers_to(2_500)
  ship(staff, [build("old", 0, version_of_each(parts, 10))])
  verify(finding(public, id("old", 0)) == "affected {all} null", "an older image has every flaw")

  ship(staff, [build("old", 1, version_of_each(parts[..2_500], 19))])
  verify(
    finding(public, id("old", 0))
      == "affected {all} " + `{"version":"1","fixes":` + all + `,"leaves":[]}`,
    "its update fixes them all",
  )
}

fn publish_image(public: web.Client, staff: web.Client) {
  ship_image(staff)
  record(staff, [build("img", 1, [id("p4999", 19)])])
  draft = create(staff, Draft {
    introduced: [id("p4999", 0)],
    fixed: [id("p4999", 19)],
    staged: for_stable([id("img", 1)]),
  })

  verify(states(staff, draft) == ["ready"], "the new image is ready")
  verify(outlooks(list_drafts(staff))[0] == `["stable"] [] false`, "it would give stable its fix")
  verify(promptly("publishing", () => publish(staff, draft)) == 2_501, "the draft is published")
  verify(
    finding(public, id("img", 0)) == `affected [2501] {"version":"1","fixes":[2501],"leaves":[]}`,
    "the new image is the update",
  )
}

fn list_with_long_image(_public: web.Client, staff: web.Client) {
  ship_chains(staff, parts, 40)
  announce_flaws(staff, parts[..200])
  ship(staff, [build("img", 0, version_of_each(parts, 39))])
  verify(outlooks(list_drafts(staff)) == List.filled(200, "[] [] false"), "every flaw is fixed")
}

fn main() {
  afresh("two images", check_two_images)
  afresh("an image", check_image)
  afresh("a staged image", publish_image)
  afresh("a long image", list_with_long_image)
}
