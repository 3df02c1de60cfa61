import tasks
import server/scenarios { TestClient, anonymous }
import ./samples { build, draft_json }
import ./scenes { hire, record, refusal, with_server }

with scenarios

fn maintainer_of_zlib() -> TestClient {
  mia = hire("mia", "maintainer")
  expect record(mia, [build("zlib/1"), build("zlib/2", "zlib/1")]).status() == 204
  mia
}

test "a draft is written, revised and discarded" {
  with_server(() => {
    mia = maintainer_of_zlib()
    id = mia.post("/drafts", draft_json("Overflow", "zlib/1")).text_at("id")
    _ = mia.post("/drafts", draft_json("Leak", "zlib/2"))
    expect mia.get("/drafts").text_at("drafts.1.title") == "Overflow"
    expect anonymous().get("/drafts/{id}").status() == 401

    revised = mia.put("/drafts/{id}?revision=1", draft_json("Overflow", "zlib/1", "zlib/2"))
    expect revised.int_at("revision") == 2 and revised.text_at("fixed.0.version") == "2"
    expect mia.get("/drafts/{id}").body == revised.body

    expect refusal(mia.delete("/drafts/{id}?revision=1")) == "409 stale_revision"
    expect mia.delete("/drafts/{id}?revision=2").status() == 204
    expect mia.get("/drafts/{id}").status() == 404
  })
}

test "a draft has to make sense" {
  with_server(() => {
    mia = maintainer_of_zlib()
    for (bad, why) in [
      (draft_json("A", "zlib/3"), "422 unknown_build introduced[0]"),
      (draft_json("A", "zlib/1", "zlib/2 zlib/3"), "422 unknown_build fixed[1]"),
      (draft_json("A", "zlib/1", "zlib/1"), "422 contradiction fixed[0]"),
      (draft_json("A", ""), "400 bad_request"),
      (draft_json(" ", "zlib/1"), "400 bad_request title"),
      (
        draft_json("A", "zlib/1").replace(`,"embargo_ends":null`, ""),
        "400 bad_request embargo_ends",
      ),
    ] {
      expect refusal(mia.post("/drafts", bad)) == why
    }

    expect mia.get("/drafts").int_at("drafts.size") == 0
  })
}

test "of two edits to the same revision, only one is saved" {
  with_server(() => {
    mia = maintainer_of_zlib()
    id = mia.post("/drafts", draft_json("Overflow", "zlib/1")).text_at("id")
    statuses = simulate(only: [], () => tasks.map_index(2, i => {
      mia.put("/drafts/{id}?revision=1", draft_json("Edit {i}", "zlib/1")).status()
    }))

    expect statuses.sorted() == [200, 409]
    expect mia.get("/drafts/{id}").text_at("title") == "Edit {statuses.find(200) else -1}"
  })
}
