// What the public and the staff are told of a branch once a package's builds are withdrawn from it.
import server/scenarios { TestClient, anonymous }
import ./recording { BuildRecord }
import ./samples { build, draft_json }
import ./scenes {
  announce, check_on, publish_draft, release_to, stable_with, with_server, withdraw_from,
}

with scenarios

// zlib 1 to 3 each derive from the one before.
fn zlibs() -> List<BuildRecord> {
  [build("zlib/1"), build("zlib/2", "zlib/1"), build("zlib/3", "zlib/2")]
}

// The advisory, its draft's status and the list of drafts all have to agree.
fn expect_stable(staff: TestClient, draft: Str, lacks_fix: Bool, builds: Str) {
  fields = "\"lacks_fix\":{lacks_fix},\"builds\":{builds}"
  expect anonymous().get("/advisories/1").json_at("branches")
    == "[\{\"branch\":\"stable\",{fields}\}]"
  expect staff.get("/drafts/{draft}/status").json_at("branches")
    == "[\{\"branch\":\"stable\",{fields},\"after_publishing\":\{{fields}\}\}]"
  expect staff.get("/drafts").json_at("drafts.0.branches_lacking_fix")
    == if lacks_fix { `["stable"]` } else { "[]" }
}

test "a branch whose flawed package is pulled lacks a fix, until one is on offer" {
  with_server(() => {
    cora = stable_with(zlibs(), "zlib/1 zlib/2")
    draft = announce(cora, "zlib/1", "zlib/2")
    expect withdraw_from(cora, "stable", "zlib/1 zlib/2").status() == 204
    pulled = `[{"package":"zlib","version":"1","status":"affected","withdrawn":true}]`
    expect_stable(cora, draft, true, pulled)
    expect check_on("stable", "zlib/1").json_at("packages.0")
      == `{"package":"zlib","version":"1","status":"affected","advisories":[1],"update":null}`

    expect release_to(cora, "stable", "zlib/3").status() == 204
    expect_stable(cora, draft, false, `[{"package":"zlib","version":"3","status":"fixed"}]`)
  })
}

test "a pulled package shows its latest affected release, until the advisory is retracted" {
  with_server(() => {
    cora = stable_with(zlibs(), "zlib/1 zlib/2")
    draft = announce(cora, "zlib/1", "zlib/3")
    expect withdraw_from(cora, "stable", "zlib/1 zlib/2").status() == 204
    pulled = `[{"package":"zlib","version":"2","status":"affected","withdrawn":true}]`
    expect_stable(cora, draft, true, pulled)

    retraction = draft_json("Overflow", "zlib/1", "zlib/3", retracted: true)
    expect cora.put("/drafts/{draft}?revision=1", retraction).status() == 200
    expect publish_draft(cora, draft, revision: 2).status() == 200
    expect_stable(cora, draft, false, "[]")
  })
}

test "a package with a build on offer is judged by its current build" {
  with_server(() => {
    cora = stable_with(zlibs(), "zlib/1 zlib/2")
    draft = announce(cora, "zlib/2")
    expect withdraw_from(cora, "stable", "zlib/2").status() == 204
    expect_stable(cora, draft, false, "[]")
    expect check_on("stable", "zlib/2").text_at("packages.0.update.version") == "1"
  })
}

test "a pulled package that was never affected on a branch leaves it with nothing to fix" {
  with_server(() => {
    cora = stable_with(zlibs(), "zlib/2")
    draft = announce(cora, "zlib/1", "zlib/2")
    expect withdraw_from(cora, "stable", "zlib/2").status() == 204
    expect_stable(cora, draft, false, "[]")
  })
}
