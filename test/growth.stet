// Runs the built server on records whose parts multiply, such as many builds that each inherit many
// copies. A reply's cost mustn't follow that product where the reply doesn't.
import exec
import json
import web
import ./support/api {
  Build, Draft, admin, anyone, chain, id, publish, send, ship, start, timed, verify,
}

// An image holds 5,000 packages that each have a flawed zlib, and has been rebuilt 1,500 times.
fn read_about_image(public: web.Client, staff: web.Client) {
  parts = List.filled_by(5_000, n => Build { ..chain("part{n}", 1)[0], bundles: [id("zlib", 0)] })
  var images = chain("image", 1_500)
  images[0].bundles = parts.map(part => id(part.package, 0))
  ship(staff, chain("zlib", 2) + parts + images)
  draft = publish(staff, Draft { introduced: [id("zlib", 0)], fixed: [id("zlib", 1)] })

  advisory = json.parse(send(public, "GET", "/advisories/1"))
  current = advisory.at("branches").item(0).at("builds").items().count()
  verify(current == 5_002, "the public is told of every package")

  drafts = json.parse(send(staff, "GET", "/drafts"))
  lacking = drafts.at("drafts").item(0).at("branches_lacking_fix").decode<List<Text>>()
  verify(lacking == ["stable"], "the staff's list has the branch")

  status = json.parse(send(staff, "GET", "/drafts/{draft}/status"))
  verify(status.at("branches").item(0).at("lacks_fix").bool(), "the draft's status has the branch")

  // Each image names 5,001 builds, so 20 fill a page. They're in the order of their names.
  next = json.parse(send(staff, "GET", "/drafts/{draft}/status?from={status.at("next").text()}"))
  versions = (status.at("builds").items().list() + next.at("builds").items().list()).map(
    it => it.at("version").text()
  )
  verify(versions == images.map(it => it.version).sorted()[..40], "its pages follow one another")
}

fn main() {
  var server = start()
  (public, staff) = (anyone(), admin())
  timed("an image's advisory", () => read_about_image(public, staff))
  verify(exec.stop(server, :term, 10s) is :exited(0), "the server stops cleanly")
}
