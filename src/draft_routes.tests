import tasks
import time
import server/scenarios { TestClient, anonymous, move_clock }
import ./advisory { Severity }
import ./paging
import ./samples { build, draft_json }
import ./scenes {
  hire, publish_draft, record, refusal, release_to, set_support, with_server, withdraw_from,
}

with scenarios

fn maintainer_of_zlib() -> TestClient {
  mia = hire("mia", "maintainer")
  expect record(mia, [build("zlib/1"), build("zlib/2", "zlib/1")]).status() == 204
  mia
}

test "a draft is written, revised and discarded" {
  with_server(() => {
    mia = maintainer_of_zlib()
    id = mia.post("/drafts", draft_json("Overflow", "zlib/1")).text_at("id")
    _ = mia.post("/drafts", draft_json("Leak", "zlib/2"))
    expect mia.get("/drafts").text_at("drafts.1.title") == "Overflow"
    expect anonymous().get("/drafts/{id}").status() == 401

    revised = mia.put("/drafts/{id}?revision=1", draft_json("Overflow", "zlib/1", "zlib/2"))
    expect revised.int_at("revision") == 2 and revised.text_at("fixed.0.version") == "2"
    expect mia.get("/drafts/{id}").body == revised.body

    expect refusal(mia.delete("/drafts/{id}?revision=1")) == "409 stale_revision"
    expect mia.delete("/drafts/{id}?revision=2").status() == 204
    expect mia.get("/drafts/{id}").status() == 404
  })
}

test "a draft has to make sense" {
  with_server(() => {
    mia = maintainer_of_zlib()
    for (bad, why) in [
      (draft_json("A", "zlib/3"), "422 unknown_build introduced[0]"),
      (draft_json("A", "zlib/1", "zlib/2 zlib/3"), "422 unknown_build fixed[1]"),
      (draft_json("A", "zlib/1", "zlib/1"), "422 contradiction fixed[0]"),
      (draft_json("A", ""), "400 bad_request"),
      (draft_json(" ", "zlib/1"), "400 bad_request title"),
      (
        draft_json("A", "zlib/1").replace(`,"embargo_ends":null`, ""),
        "400 bad_request embargo_ends",
      ),
    ] {
      expect refusal(mia.post("/drafts", bad)) == why
    }

    expect mia.get("/drafts").int_at("drafts.size") == 0
  })
}

test "a title has up to 300 bytes, and a description up to 20,000" {
  with_server(() => {
    (mia, title) = (maintainer_of_zlib(), "é".repeat(150))
    expect mia.post("/drafts", draft_json(title, "zlib/1")).status() == 201
    expect refusal(mia.post("/drafts", draft_json("{title}a", "zlib/1"))) == "400 bad_request title"

    expect mia.post("/drafts", described_in(20_000)).status() == 201
    expect refusal(mia.post("/drafts", described_in(20_001))) == "400 bad_request description"
    expect mia.get("/drafts").int_at("drafts.size") == 2
  })
}

fn described_in(bytes: Size) -> Text {
  draft_json("Overflow", "zlib/1")
    .replace(`"high"`, "\"high\",\"description\":\"{"x".repeat(bytes)}\"")
}

test "of two edits to the same revision, only one is saved" {
  with_server(() => {
    mia = maintainer_of_zlib()
    id = mia.post("/drafts", draft_json("Overflow", "zlib/1")).text_at("id")
    statuses = simulate(only: [], () => tasks.map_index(2, i => {
      mia.put("/drafts/{id}?revision=1", draft_json("Edit {i}", "zlib/1")).status()
    }))

    expect statuses.sorted() == [200, 409]
    expect mia.get("/drafts/{id}").text_at("title") == "Edit {statuses.find(200) else -1}"
  })
}

fn branches_lacking_fix(by: TestClient) -> Text {
  by.get("/drafts").json_at("drafts.0.branches_lacking_fix")
}

test "a supported branch lacks a fix while any of its current builds is affected" {
  with_server(() => {
    (mia, cora) = (maintainer_of_zlib(), hire("cora", "coordinator"))
    builds = [
      build("zlib/99", "zlib/1"),
      build("app/1", bundles: "zlib/1"),
      build("app/2", "app/1", "zlib/2"),
    ]

    expect record(mia, builds).status() == 204
    for branch in ["old", "stable", "testing"] {
      set_support(cora, branch, branch != "old")
      expect release_to(mia, branch, "zlib/1").status() == 204
    }

    expect release_to(mia, "stable", "app/1").status() == 204
    id = mia.post("/drafts", draft_json("Overflow", "zlib/1", "zlib/2")).text_at("id")
    expect branches_lacking_fix(mia) == `["stable","testing"]`

    // Fixing the library isn't enough where there's a copy of it.
    for branch in ["stable", "testing"] { expect release_to(mia, branch, "zlib/2").status() == 204 }
    expect branches_lacking_fix(mia) == `["stable"]`
    status = mia.get("/drafts/{id}/status")
    expect status.json_at("branches.0.builds")
      == `[{"package":"app","version":"1","status":"affected"},{"package":"zlib","version":"2","status":"fixed"}]`
    expect status.int_at("builds.size") == 5 and not status.contains(`"next"`)
    rest = mia.get("/drafts/{id}/status?from={paging.cursor_of(samples.id("zlib/2"))}")
    expect rest.int_at("builds.size") == 2 and rest.text_at("builds.1.version") == "99"
    expect refusal(mia.get("/drafts/{id}/status?from=zlib")) == "400 bad_request from"
    expect status.contains(`"in_own_code":false,"in_copies":[{"package":"zlib","version":"1"}]`)

    // A higher version that doesn't derive from the fix takes it away again.
    expect release_to(mia, "stable", "app/2").status() == 204
    expect release_to(mia, "testing", "zlib/99").status() == 204
    expect branches_lacking_fix(mia) == `["testing"]`
    expect withdraw_from(mia, "testing", "zlib/99").status() == 204
    expect branches_lacking_fix(mia) == "[]"
  })
}

test "a copy that's discovered late makes the builds that inherit it affected" {
  with_server(() => {
    (mia, cora) = (maintainer_of_zlib(), hire("cora", "coordinator"))
    set_support(cora, "stable", true)
    expect record(mia, [build("app/1"), build("app/2", "app/1")]).status() == 204
    expect release_to(mia, "stable", "app/2").status() == 204
    _ = mia.post("/drafts", draft_json("Overflow", "zlib/1", "zlib/2"))
    expect branches_lacking_fix(mia) == "[]"
    expect record(mia, [], [build("app/1", bundles: "zlib/1")]).status() == 204
    expect branches_lacking_fix(mia) == `["stable"]`
  })
}

test "a coordinator publishes the revision that they saw, once its embargo has ended" {
  with_server(() => {
    (mia, cora) = (maintainer_of_zlib(), hire("cora", "coordinator"))
    held = draft_json("Overflow", "zlib/1", embargo_ends: "2027-03-02T09:00:00Z")
    id = mia.post("/drafts", held).text_at("id")
    move_clock(23h)
    expect refusal(publish_draft(cora, id)) == "409 embargoed"
    move_clock(1h)
    expect publish_draft(mia, id).status() == 403
    expect refusal(publish_draft(cora, id, revision: 2)) == "409 stale_revision"
    expect anonymous().get("/advisories").int_at("advisories.size") == 0

    expect publish_draft(cora, id).int_at("advisory") == 1
    first = anonymous().get("/advisories/1")
    expect first.text_at("title") == "Overflow"
    move_clock(1h)
    expect publish_draft(cora, id).int_at("advisory") == 1
    expect anonymous().get("/advisories/1").body == first.body
    expect refusal(mia.delete("/drafts/{id}?revision=1")) == "409 published"
  })
}

test "the words and the embargo that were sent are the ones that count, in a draft or a revision" {
  (severity, is_revised) = (each(Severity.all), each(false, true))
  with_server(() => {
    (mia, cora) = (maintainer_of_zlib(), hire("cora", "coordinator"))
    sent = draft_json("Overflow", "zlib/1", embargo_ends: "2027-03-01T12:30:00+02:00")
      .replace(`"high"`, "\"{severity.name}\",\"description\":\"In inflate\"")
    var saved = mia.post("/drafts", if is_revised { draft_json("Leak", "zlib/2") } else { sent })
    id = saved.text_at("id")
    if is_revised { saved = mia.put("/drafts/{id}?revision=1", sent) }
    expect saved.text_at("embargo_ends") == "2027-03-01T10:30:00.000Z"

    move_clock((time.parse("2027-03-01T10:29:59Z") else panic("not a time")) - Clock.now())
    expect refusal(publish_draft(cora, id, saved.int_at("revision"))) == "409 embargoed"
    move_clock(1s)
    expect publish_draft(cora, id, saved.int_at("revision")).status() == 200

    shown = anonymous().get("/advisories/1")
    expect shown.text_at("description") == "In inflate"
    expect shown.text_at("severity") == severity.name
    expect anonymous().get("/advisories").text_at("advisories.0.severity") == severity.name
  })
}

test "an amendment is private until it's published, and a fix until it's released" {
  with_server(() => {
    (mia, cora) = (maintainer_of_zlib(), hire("cora", "coordinator"))
    set_support(cora, "stable", true)
    expect release_to(mia, "stable", "zlib/1").status() == 204
    id = mia.post("/drafts", draft_json("Overflow", "zlib/1")).text_at("id")
    expect publish_draft(cora, id).status() == 200
    first = anonymous().get("/advisories/1")

    amended = mia.put("/drafts/{id}?revision=1", draft_json("Heap overflow", "zlib/1", "zlib/2"))
    expect amended.int_at("published_revision") == 1
    expect anonymous().get("/advisories/1").body == first.body

    move_clock(1h)
    expect publish_draft(cora, id, revision: 2).int_at("advisory") == 1
    second = anonymous().get("/advisories/1")
    expect second.text_at("title") == "Heap overflow" and second.json_at("fixed") == "[]"
    expect second.text_at("published_at") == first.text_at("published_at")
    expect second.text_at("updated_at") > first.text_at("updated_at")
    expect second.json_at("branches.0.lacks_fix") == "true"

    expect release_to(mia, "stable", "zlib/2").status() == 204
    third = anonymous().get("/advisories/1")
    expect third.text_at("fixed.0.version") == "2"
      and third.json_at("branches.0.lacks_fix") == "false"
  })
}

test "an edit that races with publication never goes out unreviewed" {
  with_server(() => {
    (mia, cora) = (maintainer_of_zlib(), hire("cora", "coordinator"))
    id = mia.post("/drafts", draft_json("Reviewed", "zlib/1")).text_at("id")
    (published, edited) = simulate(
      only: [],
      () => tasks.all(
        () => publish_draft(cora, id),
        () => mia.put("/drafts/{id}?revision=1", draft_json("Unreviewed", "zlib/1")),
      ),
    )

    expect edited.status() == 200
    shown = anonymous().get("/advisories/1")
    if published.status() == 200 {
      expect shown.text_at("title") == "Reviewed"
    } else {
      expect refusal(published) == "409 stale_revision" and shown.status() == 404
    }
  })
}
