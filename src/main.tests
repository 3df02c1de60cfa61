// Tests of the whole server: who may use each route, and what survives a failure.
import json
import tasks
import server/access_test { Customer }
import server/request_search
import server/scenarios { Reply, TestClient, anonymous, power_loss, start }
import ./samples { build, draft_json }
import ./scenes {
  announce, check_on, hire, publish_draft, record, release_to, set_support, signed_in, stable_with,
  with_server, withdraw_from,
}

with scenarios

// All staff work on the same data, so a "customer" is just a team that has sent each request once.
fn set_up_team(name: Str) -> Customer {
  root = signed_in("root")
  (cora, mia) = (hire("{name}-cora", "coordinator"), hire("{name}-mia", "maintainer"))
  set_support(cora, "stable", true)
  expect record(mia, [build("zlib/1"), build("zlib/2", "zlib/1")]).status() == 204
  expect release_to(mia, "stable", "zlib/1 zlib/2").status() == 204
  expect withdraw_from(mia, "stable", "zlib/2").status() == 204
  _ = announce(cora, "zlib/1", "zlib/2")
  first = draft_json("Secret of {name}", "zlib/1", staged: "stable/zlib/2")
  id = mia.post("/drafts", first).text_at("id")
  second = draft_json("Secret of {name}", "zlib/2", staged: "stable/zlib/1")
  expect mia.put("/drafts/{id}?revision=1", second).status() == 200
  expect check_on("stable", "zlib/1").status() == 200
  change =
    json.object().put("old_password", "{name}-sam password").put("new_password", "a new password")
  expect hire("{name}-sam", "maintainer").post("/password", change.finish()).status() == 200

  Customer {
    people: [root, cora, mia],
    refused: [
      (anonymous(), "/drafts/*"),
      (anonymous(), "/packages/*"),
      (anonymous(), "/staff/*"),
      (anonymous(), "POST PUT DELETE /* except /login /check"),
      (cora, "/staff/*"),
      (mia, "/staff/*"),
      (mia, "PUT /branches/:branch"),
      (mia, "POST /drafts/:id/publish"),
    ],
  }
}

test "each route refuses the roles that it isn't for" {
  set_time_limit(5m)
  access_test.run(with_server, set_up_team, [:shared("/*")])
}

test "no sequence of requests breaks a rule" (seed: request_search.Seed) {
  set_time_limit(5m)
  request_search.run(with_server, seed, set_up_team)
}

fn add_draft(by: TestClient, i: Int) -> Reply {
  by.with_header("idempotency-key", "key-{i}").post("/drafts", draft_json("Flaw {i}", "zlib/1"))
}

test "whatever fails, an acknowledged draft is kept and a retry doesn't save it twice" {
  with_server(() => {
    mia = hire("mia", "maintainer")
    expect record(mia, [build("zlib/1")]).status() == 204
    replies = simulate(() => tasks.map_index(2, i => add_draft(mia, i)))
    saved = mia.get("/drafts")
    for reply in replies {
      if reply.end is :status(201) { expect saved.contains(reply.text_at("id")) }
    }

    for i in 0..2 { expect add_draft(mia, i).status() == 201 }
    expect mia.get("/drafts").int_at("drafts.size") == 2
  })
}

test "whatever fails, each draft is published once and under a number of its own" {
  with_server(() => {
    cora = hire("cora", "coordinator")
    expect record(cora, [build("zlib/1")]).status() == 204
    ids = [add_draft(cora, 0).text_at("id"), add_draft(cora, 1).text_at("id")]
    replies = simulate(() => tasks.map_index(2, i => publish_draft(cora, ids[i])))
    for i, reply in replies {
      if reply.end is :status(200) {
        expect anonymous().get("/advisories/{reply.int_at("advisory")}").text_at("title")
          == "Flaw {i}"
      }
    }

    expect ids.map(id => publish_draft(cora, id).int_at("advisory")).sorted() == [1, 2]
    expect anonymous().get("/advisories").int_at("advisories.size") == 2
  })
}

test "answers are the same after a power loss" {
  with_server(() => {
    builds = [
      build("zlib/1"),
      build("app/1", bundles: "zlib/1"),
      build("app/2", "app/1", drops: "zlib"),
    ]
    cora = stable_with(builds, "app/1 app/2")
    _ = announce(cora, "zlib/1")
    before = check_on("stable", "app/1")
    expect before.text_at("packages.0.update.version") == "2"

    power_loss()
    start([])
    expect check_on("stable", "app/1").body == before.body
  })
}
