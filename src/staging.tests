// What the staff and the public see of the fixes that a draft stages.
import json
import server/scenarios { Reply, TestClient }
import ./samples { build, draft_json, entries }
import ./scenes { hire, record, refusal, release_to, set_support, with_server }

with scenarios

// Returns a coordinator.
fn set_up() -> TestClient {
  cora = hire("cora", "coordinator")
  for branch in ["old", "stable"] { set_support(cora, branch, true) }
  builds = [
    build("zlib/1"),
    build("zlib/1.1", "zlib/1"),
    build("zlib/2", "zlib/1"),
    build("zlib/3", "zlib/2"),
    build("app/1", bundles: "zlib/1"),
    build("app/2", "app/1", "zlib/3"),
  ]

  expect record(cora, builds).status() == 204
  expect release_to(cora, "old", "zlib/1").status() == 204
  expect release_to(cora, "stable", "zlib/2 app/1").status() == 204
  cora
}

fn staging_json(staged: Str, fixed: Str = "zlib/1.1 zlib/3", embargo_ends: Str? = none) -> Text {
  draft_json("Overflow", "zlib/1", fixed, embargo_ends, staged: staged)
}

// Writes a draft, and returns its id.
fn stage(by: TestClient, staged: Str) -> Text {
  by.post("/drafts", staging_json(staged)).text_at("id")
}

fn revise(by: TestClient, id: Str, revision: Int, body: Str) -> Reply {
  by.put("/drafts/{id}?revision={revision}", body)
}

test "what's staged is part of a revision, and is returned in the order sent" {
  with_server(() => {
    cora = set_up()
    sent = "stable/zlib/3 old/zlib/3 stable/app/2"
    created = cora.post("/drafts", staging_json(sent))
    expect created.json_at("staged") == json.encode(entries(sent))
    id = created.text_at("id")
    expect cora.get("/drafts/{id}").body == created.body

    revised = revise(cora, id, 1, staging_json("old/zlib/1.1"))
    expect revised.int_at("revision") == 2
    expect revised.json_at("staged") == `[{"branch":"old","package":"zlib","version":"1.1"}]`

    expect not staging_json("").contains("staged")
    expect revise(cora, id, 2, staging_json("")).json_at("staged") == "[]"
  })
}

test "an entry needs a branch, a recorded build and a place of its own" {
  with_server(() => {
    cora = set_up()
    first = cora.post("/drafts", staging_json(""))
    id = first.text_at("id")
    for (staged, why) in [
      ("none/zlib/3", "422 unknown_branch staged[0]"),
      ("stable/zlib/9", "422 unknown_build staged[0]"),
      ("stable/zlib/3 stable/zlib/1.1", "422 duplicate staged[1]"),
      ("stable/zlib/3 old/zlib/3 stable/zlib/3", "422 duplicate staged[2]"),
      ("stable/zlib/3 stable/zlib/9 none/zlib/3", "422 unknown_build staged[1]"),
      ("stable/zlib/3 ".repeat(1_000), "422 duplicate staged[1]"),
      ("stable/zlib/3 ".repeat(1_001), "400 bad_request staged"),
    ] {
      expect refusal(cora.post("/drafts", staging_json(staged))) == why
      expect refusal(revise(cora, id, 1, staging_json(staged))) == why
    }

    expect cora.get("/drafts").int_at("drafts.size") == 1
    expect cora.get("/drafts/{id}").body == first.body and first.json_at("staged") == "[]"
  })
}
