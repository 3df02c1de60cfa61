// Each kind of write is made under crashes, power losses and disk faults. It has to be saved whole
// or not at all, and saved for good once it's acknowledged. main.tests does this for new drafts and
// first publications.
import json
import server/scenarios { Reply, TestClient, anonymous, kill, power_loss, start }
import ./recording { BuildRecord }
import ./samples { build, draft_json }
import ./scenes {
  announce, check_on, log_in, post_staff, publish_draft, record, refusal, release_to, set_support,
  signed_in, stable_with, with_server, withdraw_from,
}

with scenarios

// zlib 1 and 2 and app 1 are released, and app 2 and zlib 3 aren't.
fn set_up() -> TestClient {
  builds = [
    build("zlib/1"),
    build("zlib/2", "zlib/1"),
    build("zlib/3", "zlib/2"),
    build("app/1"),
    build("app/2", "app/1"),
  ]

  stable_with(builds, "zlib/1 zlib/2 app/1")
}

// `read` gives `unsaved` before the write, and `saved` after it. Whatever fails, it gives one of
// those, and `saved` if the write was acknowledged. A retry with the same key then saves it once.
fn expect_whole_and_durable(
  by: TestClient,
  unsaved: Str,
  saved: Str,
  read: fn() -> Text fails json.Error,
  write: fn(TestClient) -> Reply,
) {
  expect read() == unsaved
  keyed = by.with_header("idempotency-key", "the-write")
  reply = simulate(() => write(keyed))

  power_loss()
  start([])
  found = read()
  expect found == saved or (found == unsaved and reply.end is not :status(200..=299))

  expect write(keyed).status() is 200..=299
  power_loss()
  start([])
  expect read() == saved
}

// Returns each build of zlib and app with its number of sources, as in "1:0 2:1, 1:0".
fn histories(by: TestClient) -> Text {
  ["zlib", "app"]
    .map(package => {
      page = json.parse(by.get("/packages/{package}").body)
      records = page.at("builds").decode<List<BuildRecord>>()
      records.map(it => "{it.version}:{it.parents.size + it.bundles.size}").join(" ")
    })
    .join(", ")
}

// Returns the releases of zlib and app in their turns, as in "1 -2, 1", where 2 is withdrawn.
fn releases() -> Text {
  ["zlib", "app"]
    .map(package => {
      page = json.parse(anonymous().get("/branches/stable/packages/{package}").body)
      page.at("releases")
        .items()
        .map(it => "{if it.at("withdrawn").bool() { "-" } else { "" }}{it.at("version").text()}")
        .join(" ")
    })
    .join(", ")
}

test "whatever fails, a batch of builds is saved whole, and kept once it's acknowledged" {
  with_server(() => {
    cora = set_up()
    expect_whole_and_durable(
      cora,
      "1:0 2:1 3:1, 1:0 2:1",
      "1:0 2:1 3:1 4:1, 1:0 2:1 3:2",
      () => histories(cora),
      by => record(by, [build("zlib/4", "zlib/3"), build("app/3", "app/2", "zlib/4")]),
    )
  })
}

test "whatever fails, corrections are saved along with their batch, and reach the public" {
  with_server(() => {
    cora = set_up()
    _ = announce(cora, "zlib/1", "zlib/2")
    expect_whole_and_durable(
      cora,
      "1:0 2:1 3:1, 1:0 2:1, clear",
      "0:0 1:1 2:1 3:1, 1:1 2:1, affected",
      () => "{histories(cora)}, {check_on("stable", "app/1").text_at("packages.0.status")}",
      by => record(
        by,
        [build("zlib/0")],
        [build("zlib/1", "zlib/0"), build("app/1", bundles: "zlib/1")],
      ),
    )
  })
}

test "whatever fails, a batch of releases is saved whole, and kept once it's acknowledged" {
  with_server(() => {
    expect_whole_and_durable(set_up(), "1 2, 1", "1 2 3, 1 2", releases, by => {
      release_to(by, "stable", "zlib/3 app/2")
    })
  })
}

test "whatever fails, a batch of withdrawals is saved whole, and kept once it's acknowledged" {
  with_server(() => {
    expect_whole_and_durable(set_up(), "1 2, 1", "1 -2, -1", releases, by => {
      withdraw_from(by, "stable", "zlib/2 app/1")
    })
  })
}

test "whatever fails, the end of a branch's support is kept once it's acknowledged" {
  with_server(() => {
    expect_whole_and_durable(
      set_up(),
      "true",
      "false",
      () => check_on("stable", "").json_at("supported"),
      by => by.put("/branches/stable", `{"supported":false}`),
    )
  })
}

test "whatever fails, a draft's words, embargo, staged builds and revision are saved together" {
  with_server(() => {
    cora = set_up()
    id = cora.post("/drafts", draft_json("First", "zlib/1")).text_at("id")
    held =
      draft_json("Second", "zlib/1", embargo_ends: "2030-01-01T00:00:00Z", staged: "stable/zlib/3")
    expect_whole_and_durable(
      cora,
      "1 First false 0",
      "2 Second true 1",
      () => {
        draft = cora.get("/drafts/{id}")
        (is_held, staged) = (draft.contains("2030-01-01"), draft.int_at("staged.size"))
        "{draft.int_at("revision")} {draft.text_at("title")} {is_held} {staged}"
      },
      by => by.put("/drafts/{id}?revision=1", held),
    )
  })
}

test "whatever fails, a discarded draft stays discarded" {
  with_server(() => {
    cora = set_up()
    id = cora.post("/drafts", draft_json("First", "zlib/1")).text_at("id")
    expect_whole_and_durable(
      cora,
      "200",
      "404",
      () => "{cora.get("/drafts/{id}").status()}",
      by => by.delete("/drafts/{id}?revision=1"),
    )
  })
}

test "whatever fails, the staff and the public agree on whether an amendment went out" {
  with_server(() => {
    cora = set_up()
    id = announce(cora, "zlib/1")
    expect cora.put("/drafts/{id}?revision=1", draft_json("Wider", "zlib/1 app/1")).status() == 200
    expect_whole_and_durable(
      cora,
      "1 Overflow []",
      "2 Wider [1]",
      () => {
        revision = cora.get("/drafts/{id}").int_at("published_revision")
        title = anonymous().get("/advisories/1").text_at("title")
        "{revision} {title} {check_on("stable", "app/1").json_at("packages.0.advisories")}"
      },
      by => publish_draft(by, id, revision: 2),
    )
  })
}

test "whatever fails, an advisory and its staged builds go out together" {
  set_time_limit(120s)
  is_amendment = each(false, true)
  with_server(() => {
    cora = set_up()
    id = cora.post("/drafts", draft_json("Overflow", "zlib/1", "zlib/3")).text_at("id")
    if is_amendment { expect publish_draft(cora, id).status() == 200 }
    staged = draft_json("Overflow", "zlib/1", "zlib/3", staged: "stable/zlib/3 stable/app/2")
    expect cora.put("/drafts/{id}?revision=1", staged).status() == 200
    expect_whole_and_durable(
      cora,
      if is_amendment { "1 200, 1 2, 1" } else { "null 404, 1 2, 1" },
      "2 200, 1 2 3, 1 2",
      () => {
        revision = cora.get("/drafts/{id}").json_at("published_revision")
        "{revision} {anonymous().get("/advisories/1").status()}, {releases()}"
      },
      by => publish_draft(by, id, revision: 2),
    )
  })
}

test "whatever fails, new staff are saved once, along with their role" {
  set_time_limit(120s)
  with_server(() => {
    root = signed_in("root").with_header("idempotency-key", "the-write")
    reply = simulate(() => post_staff(root, "cora", "coordinator"))

    power_loss()
    start([])
    is_saved = log_in("cora", "cora password").status() == 200
    expect is_saved or reply.end is not :status(201)

    // The request holds a password, so a repeat is told that it's done, and not sent the reply.
    retry = post_staff(root, "cora", "coordinator")
    expect if is_saved { refusal(retry) == "409 already_done" } else { retry.status() == 201 }
    set_support(signed_in("cora"), "stable", true)
  })
}

test "whatever fails, someone who was removed has neither their session nor their password" {
  with_server(() => {
    cora = set_up()
    expect_whole_and_durable(
      signed_in("root"),
      "200 200",
      "401 401",
      () => "{cora.get("/drafts").status()} {log_in("cora", "cora password").status()}",
      by => by.delete("/staff/cora"),
    )
  })
}

// A retry can't be sent here, since the change ends the session that made it.
test "whatever fails, a new password and the end of the old sessions are saved together" {
  with_server(() => {
    cora = set_up()
    change = `{"old_password":"cora password","new_password":"hers-alone"}`
    reply = simulate(() => cora.post("/password", change))

    power_loss()
    start([])
    found = [
      cora.get("/drafts").status(),
      log_in("cora", "cora password").status(),
      log_in("cora", "hers-alone").status(),
    ]

    expect found == [401, 401, 200] or (found == [200, 200, 401] and reply.end is not :status(200))
  })
}

test "whatever fails, a server that's told to remove an admin never serves them again" {
  set_time_limit(120s)
  with_server(() => {
    root = signed_in("root")
    kill()
    during = simulate(() => {
      start(["ADMIN_NAME=bea", "ADMIN_PASSWORD=bea password", "REMOVE_ADMIN=root"])
      root.get("/drafts")
    })

    expect during.end is not :status(200)
    expect root.get("/drafts").status() == 401

    power_loss()
    start(["ADMIN_NAME=root", "ADMIN_PASSWORD=root password", "REMOVE_ADMIN="])
    expect root.get("/drafts").status() == 401 and log_in("root", "root password").status() == 401
    expect signed_in("bea").get("/drafts").status() == 200
  })
}
