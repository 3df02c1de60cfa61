// Runs the built server on an image that holds 5,000 flawed copies, and has been rebuilt 8,000
// times. Builds can't be removed, so a reply that failed here would fail for good.
import json
import web
import ./support/api { Build, Draft, afresh, announce, id, record, release, send, verify }
import ./support/distribution { chain, check, list_drafts }
import ./support/timing { promptly }

const part_count = 5_000
const rebuilds = 8_000

// Returns the draft's path.
fn load(staff: web.Client) -> Url {
  parts = List.filled_by(part_count, n => {
    Build { package: "p{n}", version: "1", parents: [], bundles: [id("libc", 1)] }
  })

  var images = chain("img", rebuilds + 1)
  images[0].bundles = parts.map(part => id(part.package, 1))
  record(staff, [Build { package: "libc", version: "1", parents: [] }] + parts + images)
  release(staff, [id("img", 0), id("img", rebuilds)])
  announce(staff, Draft { introduced: [id("libc", 1)], fixed: [] })
}

fn read_about_image(public: web.Client, staff: web.Client) {
  draft = load(staff)

  advisory = json.parse(promptly("the advisory", () => send(public, "GET", "/advisories/1")))
  verify(
    advisory.at("branches").json()
      == `[{"branch":"stable","lacks_fix":true,"builds":[{"package":"img","version":"8000","status":"affected"}]}]`,
    "stable lacks a fix, with the last rebuild affected",
  )

  drafts = list_drafts(staff, "/drafts")
  lacking = drafts.at("drafts").item(0).at("branches_lacking_fix").decode<List<Text>>()
  verify(lacking == ["stable"], "the staff's list has the branch")

  report = json.parse(check(public, [id("img", 0)]))
  verify(
    report.at("packages").json()
      == `[{"package":"img","version":"0","status":"affected","advisories":[1],"update":null}]`,
    "the first image is affected, with no update",
  )

  status = json.parse(promptly("the status", () => send(staff, "GET", "{draft}/status")))
  first = status.at("builds").item(0)
  verify(
    first.at("package").text() == "img"
      and first.at("version").text() == "0"
      and first.at("in_copies").items().count() == part_count,
    "the draft's status begins with the first image, and all of its copies",
  )
}

fn main() { afresh("a long history", read_about_image) }
