// What the staff and the public see of the fixes that a draft stages.
import json
import tasks
import server/scenarios { Reply, TestClient, anonymous, kill, move_clock, start }
import ./paging
import ./samples { build, draft_json, entries }
import ./scenes {
  announce, check_on, finding, hire, publish_draft, record, refusal, release_to, set_support,
  with_server, withdraw_from,
}

with scenarios

// Returns a coordinator.
fn set_up() -> TestClient {
  cora = hire("cora", "coordinator")
  for branch in ["old", "stable"] { set_support(cora, branch, true) }
  builds = [
    build("zlib/1"),
    build("zlib/1.1", "zlib/1"),
    build("zlib/2", "zlib/1"),
    build("zlib/3", "zlib/2"),
    build("app/1", bundles: "zlib/1"),
    build("app/2", "app/1", "zlib/3"),
  ]

  expect record(cora, builds).status() == 204
  expect release_to(cora, "old", "zlib/1").status() == 204
  expect release_to(cora, "stable", "zlib/2 app/1").status() == 204
  cora
}

fn staging_json(staged: Str, fixed: Str = "zlib/1.1 zlib/3", embargo_ends: Str? = none) -> Text {
  draft_json("Overflow", "zlib/1", fixed, embargo_ends, staged: staged)
}

// Writes a draft, and returns its id.
fn stage(by: TestClient, staged: Str) -> Text {
  by.post("/drafts", staging_json(staged)).text_at("id")
}

fn revise(by: TestClient, id: Str, revision: Int, body: Str) -> Reply {
  by.put("/drafts/{id}?revision={revision}", body)
}

// Returns the entries' states, as in "ready behind".
fn states(by: TestClient, id: Str) -> Text {
  staged = json.parse(by.get("/drafts/{id}/status").body)
  staged.at("staged").items().map(entry => entry.at("state").text()).join(" ")
}

fn entry_status(by: TestClient, id: Str, at: Int) -> Text {
  by.get("/drafts/{id}/status").json_at("staged.{at}")
}

// Returns the newest draft's `branches_not_ready` and `blocked`.
fn outlook(by: TestClient) -> Text {
  list = by.get("/drafts")
  "{list.json_at("drafts.0.branches_not_ready")} {list.json_at("drafts.0.blocked")}"
}

fn releases_of(branch: Str, package: Str) -> Text {
  anonymous().get("/branches/{branch}/packages/{package}").json_at("releases")
}

test "what's staged is part of a revision, and is returned in the order sent" {
  with_server(() => {
    cora = set_up()
    sent = "stable/zlib/3 old/zlib/3 stable/app/2"
    created = cora.post("/drafts", staging_json(sent))
    expect created.json_at("staged") == json.encode(entries(sent))
    id = created.text_at("id")
    expect cora.get("/drafts/{id}").body == created.body

    revised = revise(cora, id, 1, staging_json("old/zlib/1.1"))
    expect revised.int_at("revision") == 2
    expect revised.json_at("staged") == `[{"branch":"old","package":"zlib","version":"1.1"}]`

    expect not staging_json("").contains("staged")
    expect revise(cora, id, 2, staging_json("")).json_at("staged") == "[]"
  })
}

test "an entry needs a branch, a recorded build and a place of its own" {
  with_server(() => {
    cora = set_up()
    first = cora.post("/drafts", staging_json(""))
    id = first.text_at("id")
    for (staged, why) in [
      ("none/zlib/3", "422 unknown_branch staged[0]"),
      ("stable/zlib/9", "422 unknown_build staged[0]"),
      ("stable/zlib/3 stable/zlib/1.1", "422 duplicate staged[1]"),
      ("stable/zlib/3 old/zlib/3 stable/zlib/3", "422 duplicate staged[2]"),
      ("stable/zlib/3 stable/zlib/9 none/zlib/3", "422 unknown_build staged[1]"),
      ("stable/zlib/3 ".repeat(1_000), "422 duplicate staged[1]"),
      ("stable/zlib/3 ".repeat(1_001), "400 bad_request staged"),
    ] {
      expect refusal(cora.post("/drafts", staging_json(staged))) == why
      expect refusal(revise(cora, id, 1, staging_json(staged))) == why
    }

    expect cora.get("/drafts").int_at("drafts.size") == 1
    expect cora.get("/drafts/{id}").body == first.body and first.json_at("staged") == "[]"
  })
}

test "an entry is behind once its branch moves on, and a merge has to be named as fixed" {
  with_server(() => {
    cora = set_up()
    id = stage(cora, "old/zlib/1.1 stable/zlib/3")
    expect record(cora, [build("zlib/2.1", "zlib/2")]).status() == 204
    expect release_to(cora, "stable", "zlib/2.1").status() == 204
    expect states(cora, id) == "ready behind" and outlook(cora) == `["stable"] true`
    expect entry_status(cora, id, 1)
      == `{"branch":"stable","package":"zlib","version":"3","state":"behind","current":"2.1"}`

    expect refusal(publish_draft(cora, id)) == "409 not_ready staged[1]"
    expect anonymous().get("/advisories/1").status() == 404
    expect finding(check_on("old", "zlib/1.1")) == "unknown [] null"

    expect record(cora, [build("zlib/4", "zlib/3 zlib/2.1")]).status() == 204
    merged = "old/zlib/1.1 stable/zlib/4"
    expect revise(cora, id, 1, staging_json(merged)).status() == 200
    expect states(cora, id) == "ready affected" and outlook(cora) == `["stable"] true`
    expect revise(cora, id, 2, staging_json(merged, "zlib/1.1 zlib/3 zlib/4")).status() == 200
    expect states(cora, id) == "ready ready"
    expect publish_draft(cora, id, revision: 3).int_at("advisory") == 1
    expect finding(check_on("stable", "zlib/2.1"))
      == `affected [1] {"version":"4","fixes":[1],"leaves":[]}`
  })
}

test "an entry adds a flaw just while it's published, and the current build lacks it" {
  with_server(() => {
    cora = set_up()
    id = stage(cora, "stable/zlib/3")
    other = cora.post("/drafts", draft_json("Leak", "zlib/3")).text_at("id")
    expect states(cora, id) == "ready"
    expect publish_draft(cora, other).int_at("advisory") == 1
    expect entry_status(cora, id, 0)
      == `{"branch":"stable","package":"zlib","version":"3","state":"adds_flaw","advisories":[1]}`
    expect refusal(publish_draft(cora, id)) == "409 not_ready staged[0]"

    expect revise(cora, other, 1, draft_json("Leak", "zlib/2")).status() == 200
    expect states(cora, id) == "adds_flaw"
    expect cora.get("/drafts").json_at("drafts.1.blocked") == "true"
    expect publish_draft(cora, other, revision: 2).status() == 200
    expect states(cora, id) == "ready"
    expect publish_draft(cora, id).status() == 200
    expect check_on("stable", "zlib/2").json_at("packages.0.update")
      == `{"version":"3","fixes":[2],"leaves":[1]}`
  })
}

test "an amendment's entries aren't judged by the words that it replaces" {
  with_server(() => {
    cora = set_up()
    id = announce(cora, "zlib/3")
    expect revise(cora, id, 1, staging_json("stable/zlib/3")).status() == 200
    expect states(cora, id) == "ready"
    expect publish_draft(cora, id, revision: 2).status() == 200
    expect finding(check_on("stable", "zlib/2"))
      == `affected [1] {"version":"3","fixes":[1],"leaves":[]}`
  })
}

test "a staged build can be released and withdrawn by hand, even if it's affected" {
  with_server(() => {
    cora = set_up()
    held = staging_json("stable/zlib/3 old/app/1", embargo_ends: "2099-01-01T00:00:00Z")
    id = cora.post("/drafts", held).text_at("id")
    expect states(cora, id) == "ready affected"
    expect refusal(publish_draft(cora, id)) == "409 embargoed"
    expect release_to(cora, "old", "app/1").status() == 204
    expect states(cora, id) == "ready released"
    expect withdraw_from(cora, "old", "app/1").status() == 204
    expect states(cora, id) == "ready withdrawn" and outlook(cora) == `["old","stable"] false`

    expect cora.delete("/drafts/{id}?revision=1").status() == 204
    expect finding(check_on("stable", "zlib/3")) == "unknown [] null"
  })
}

test "an entry isn't compared with a package that was pulled" {
  with_server(() => {
    cora = set_up()
    id = stage(cora, "stable/zlib/1.1")
    expect states(cora, id) == "behind"
    expect withdraw_from(cora, "stable", "zlib/2").status() == 204
    expect states(cora, id) == "ready"
    stable = cora.get("/drafts/{id}/status")
    expect stable.json_at("branches.1.builds.1")
      == `{"package":"zlib","version":"2","status":"affected","withdrawn":true}`
    expect stable.json_at("branches.1.after_publishing.builds.1")
      == `{"package":"zlib","version":"1.1","status":"fixed"}`
  })
}

test "every page of a status has all of the entries" {
  with_server(() => {
    cora = set_up()
    id = stage(cora, "stable/zlib/3")
    for query in ["", "?from={paging.cursor_of(samples.id("zlib/3"))}"] {
      expect cora.get("/drafts/{id}/status{query}").json_at("staged")
        == `[{"branch":"stable","package":"zlib","version":"3","state":"ready"}]`
    }
  })
}

test "the staff see which branches publishing would fix, and the public sees nothing" {
  with_server(() => {
    cora = set_up()
    id = stage(cora, "stable/zlib/3")
    expect cora.get("/drafts/{id}/status").json_at("branches.1.after_publishing")
      == `{"lacks_fix":true,"builds":[{"package":"app","version":"1","status":"affected"},{"package":"zlib","version":"3","status":"fixed"}]}`
    expect outlook(cora) == `["old","stable"] false`

    expect revise(cora, id, 1, staging_json("stable/zlib/3 stable/app/2")).status() == 200
    status = cora.get("/drafts/{id}/status")
    expect status.json_at("branches.1.after_publishing")
      == `{"lacks_fix":false,"builds":[{"package":"app","version":"2","status":"fixed"},{"package":"zlib","version":"3","status":"fixed"}]}`
    expect status.json_at("branches.1.lacks_fix") == "true" and outlook(cora) == `["old"] false`
    expect cora.get("/drafts").json_at("drafts.0.branches_lacking_fix") == `["old","stable"]`

    report = check_on("stable", "zlib/3 app/2")
    for at in 0..2 { expect report.text_at("packages.{at}.status") == "unknown" }
    expect releases_of("stable", "zlib") == `[{"version":"2","withdrawn":false}]`
  })
}

test "publishing releases that revision's builds, and an amendment can add a backport" {
  with_server(() => {
    cora = set_up()
    id = stage(cora, "stable/zlib/3")
    expect revise(cora, id, 1, staging_json("stable/zlib/3 stable/app/2")).status() == 200
    expect refusal(publish_draft(cora, id)) == "409 stale_revision"
    expect finding(check_on("stable", "zlib/3")) == "unknown [] null"
    expect publish_draft(cora, id, revision: 2).int_at("staged.size") == 2

    kill()
    start([])
    expect finding(check_on("stable", "zlib/2"))
      == `affected [1] {"version":"3","fixes":[1],"leaves":[]}`
    expect finding(check_on("stable", "app/1"))
      == `affected [1] {"version":"2","fixes":[1],"leaves":[]}`
    first = anonymous().get("/advisories/1")
    expect first.json_at("branches.0.lacks_fix") == "true"
    expect first.json_at("branches.1.lacks_fix") == "false"
    expect not first.contains("staged") and not first.contains("after_publishing")
    expect states(cora, id) == "released released"

    move_clock(1h)
    expect withdraw_from(cora, "stable", "zlib/3").status() == 204
    backport = staging_json("stable/zlib/3 stable/app/2 old/zlib/1.1")
    expect revise(cora, id, 2, backport).status() == 200
    expect states(cora, id) == "withdrawn released ready"
    expect finding(check_on("old", "zlib/1.1")) == "unknown [] null"
    expect publish_draft(cora, id, revision: 3).status() == 200
    expect finding(check_on("old", "zlib/1"))
      == `affected [1] {"version":"1.1","fixes":[1],"leaves":[]}`
    expect releases_of("stable", "zlib")
      == `[{"version":"2","withdrawn":false},{"version":"3","withdrawn":true}]`
    second = anonymous().get("/advisories/1")
    expect second.json_at("branches.1.lacks_fix") == "true"
    expect second.text_at("updated_at") == first.text_at("updated_at")
  })
}

test "a build can be staged for several branches, even one that's unsupported and empty" {
  with_server(() => {
    cora = set_up()
    set_support(cora, "next", false)
    id = stage(cora, "next/zlib/3 old/zlib/3 stable/zlib/3")
    expect states(cora, id) == "ready ready ready"
    status = json.parse(cora.get("/drafts/{id}/status").body)
    expect status.at("branches").items().map(it => it.at("branch").text()) == ["old", "stable"]

    expect publish_draft(cora, id).status() == 200
    for branch in ["next", "old", "stable"] {
      expect releases_of(branch, "zlib").ends_with(`{"version":"3","withdrawn":false}]`)
    }
  })
}

test "publishing a revision again changes nothing, and undoes no withdrawal" {
  with_server(() => {
    cora = set_up()
    id = stage(cora, "old/zlib/1.1 stable/zlib/3")
    first = publish_draft(cora, id)
    expect withdraw_from(cora, "stable", "zlib/3").status() == 204
    before = anonymous().get("/advisories/1")

    move_clock(1h)
    expect publish_draft(cora, id).body == first.body
    expect states(cora, id) == "released withdrawn"
    expect anonymous().get("/advisories/1").body == before.body
  })
}

test "a draft that stages nothing releases nothing" {
  with_server(() => {
    cora = set_up()
    id = stage(cora, "")
    expect states(cora, id) == "" and outlook(cora) == `["old","stable"] false`
    expect publish_draft(cora, id).json_at("staged") == "[]"
    expect finding(check_on("stable", "zlib/3")) == "unknown [] null"
    expect finding(check_on("old", "zlib/1.1")) == "unknown [] null"
  })
}

test "a retraction has no flaw to block a build, and releases what it stages" {
  with_server(() => {
    cora = set_up()
    id = announce(cora, "zlib/1")
    retraction = draft_json("Overflow", "zlib/1", retracted: true, staged: "stable/zlib/3")
    expect revise(cora, id, 1, retraction).status() == 200
    expect publish_draft(cora, id, revision: 2).status() == 200
    expect finding(check_on("stable", "zlib/3")) == "clear [] null"
  })
}

test "a release by hand that races with publishing is never lost" {
  with_server(() => {
    cora = set_up()
    id = stage(cora, "old/zlib/1.1 stable/zlib/3")
    expect record(cora, [build("zlib/2.1", "zlib/2")]).status() == 204
    (published, released) = simulate(
      only: [],
      () => tasks.all(() => publish_draft(cora, id), () => release_to(cora, "stable", "zlib/2.1")),
    )

    expect released.status() == 204
    expect releases_of("stable", "zlib").ends_with(`{"version":"2.1","withdrawn":false}]`)
    if published.status() == 200 {
      expect states(cora, id) == "released released"
    } else {
      expect refusal(published) == "409 not_ready staged[1]" and states(cora, id) == "ready behind"
    }
  })
}

test "of two drafts whose builds would undo each other, only one is published" {
  with_server(() => {
    cora = set_up()
    ids = [stage(cora, "old/zlib/1.1"), stage(cora, "old/zlib/3")]
    statuses =
      simulate(only: [], () => tasks.map_index(2, i => publish_draft(cora, ids[i]).status()))

    expect statuses.sorted() == [200, 409]
    expect anonymous().get("/advisories").int_at("advisories.size") == 1
    for i, id in ids {
      expect states(cora, id) == if statuses[i] == 200 { "released" } else { "behind" }
    }
  })
}
