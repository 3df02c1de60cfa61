// Runs the built server on an image that holds 5,000 flawed copies, and has been rebuilt 8,000
// times. Builds can't be removed, so a reply that failed here would fail for good.
import exec
import json
import web
import ./support/api {
  Build, Draft, admin, anyone, chain, check_on_stable, id, promptly, publish, record, release, send,
  start, verify,
}

const part_count = 5_000
const rebuilds = 8_000

// Returns the draft's id.
fn load(staff: web.Client) -> Text {
  parts = List.filled_by(part_count, n => {
    Build { package: "p{n}", version: "1", parents: [], bundles: [id("libc", 1)] }
  })

  var images = chain("img", rebuilds + 1)
  images[0].bundles = parts.map(part => id(part.package, 1))
  record(staff, [Build { package: "libc", version: "1", parents: [] }] + parts + images)
  release(staff, [id("img", 0), id("img", rebuilds)])
  publish(staff, Draft { introduced: [id("libc", 1)], fixed: [] })
}

fn main() {
  var server = start()
  (public, staff) = (anyone(), admin())
  draft = load(staff)

  advisory = json.parse(promptly("the advisory", () => send(public, "GET", "/advisories/1")))
  verify(
    advisory.at("branches").json()
      == `[{"branch":"stable","lacks_fix":true,"builds":[{"package":"img","version":"8000","status":"affected"}]}]`,
    "stable lacks a fix, with the last rebuild affected",
  )

  drafts = json.parse(promptly("the list of drafts", () => send(staff, "GET", "/drafts")))
  lacking = drafts.at("drafts").item(0).at("branches_lacking_fix").decode<List<Text>>()
  verify(lacking == ["stable"], "the staff's list has the branch")

  report = json.parse(promptly("a check", () => check_on_stable(public, [id("img", 0)])))
  verify(
    report.at("packages").json()
      == `[{"package":"img","version":"0","status":"affected","advisories":[1],"update":null}]`,
    "the first image is affected, with no update",
  )

  status = json.parse(promptly("the status", () => send(staff, "GET", "/drafts/{draft}/status")))
  first = status.at("builds").item(0)
  verify(
    first.at("package").text() == "img"
      and first.at("version").text() == "0"
      and first.at("in_copies").items().count() == part_count,
    "the draft's status begins with the first image, and all of its copies",
  )
  verify(exec.stop(server, :term, 10s) is :exited(0), "the server stops cleanly")
}
