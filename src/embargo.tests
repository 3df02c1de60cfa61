// Each scene runs in two worlds, with a secret and without it. The public then tries every route,
// and has to be sent the same bytes in both.
import server/scenarios { Reply, TestClient, anonymous, checkpoint, power_loss, start, wait }
import server/two_worlds
import ./samples { build, draft_json }
import ./scenes { announce, check_on, publish_draft, record, refusal, stable_with, with_server }

with scenarios

// Advisory 1 is published, and zlib 2 is its fix. Returns a coordinator and the draft's id.
fn set_up() -> (TestClient, Text) {
  builds = [build("zlib/1"), build("zlib/2", "zlib/1"), build("app/1")]
  cora = stable_with(builds, "zlib/1 zlib/2 app/1")
  (cora, announce(cora, "zlib/1", "zlib/2"))
}

const public_paths: List<Text> = [
  "/advisories?limit=1",
  "/advisories/1",
  "/advisories/2",
  "/advisories/3",
  "/branches/stable/packages/zlib",
  "/branches/stable/packages/app",
]

fn check_everything() {
  expect check_on("stable", "zlib/1 zlib/2 zlib/3 app/1 app/2").status() == 200
}

test "the public can't tell that a draft exists, even against the update that it's offered" {
  two_worlds.run(with_server, worlds => {
    (cora, _) = set_up()
    _ = worlds.secretly(
      owner: cora,
      outsiders: [anonymous()],
      () => cora.post("/drafts", draft_json("Secret", "zlib/2 app/1")),
    )

    // An advisory that's published later has no gap before its number.
    _ = announce(cora, "app/1")
    check_everything()
    worlds.also_get(public_paths)
  })
}

test "the public can't tell that a published advisory is being amended" {
  two_worlds.run(with_server, worlds => {
    (cora, id) = set_up()
    _ = worlds.secretly(
      owner: cora,
      outsiders: [anonymous()],
      () => cora.put("/drafts/{id}?revision=1", draft_json("Secret", "zlib/1 app/1")),
    )

    check_everything()
    worlds.also_get(public_paths)
  })
}

test "the public can't tell that an advisory's severity is being changed, whichever it asks about" {
  set_time_limit(5m)
  severity = each("low", "critical")
  two_worlds.run(with_server, worlds => {
    (cora, id) = set_up()
    _ = worlds.secretly(owner: cora, outsiders: [anonymous()], () => {
      cora.put(
        "/drafts/{id}?revision=1",
        draft_json("Overflow", "zlib/1", "zlib/2", severity: severity),
      )
    })

    for asked in ["high", "critical"] { expect check_on("stable", "zlib/1", asked).status() == 200 }
    worlds.also_get(public_paths)
  })
}

test "the public can't tell that a fix is being prepared" {
  two_worlds.run(with_server, worlds => {
    (cora, _) = set_up()
    _ = worlds.secretly(owner: cora, outsiders: [anonymous()], () => {
      builds = [build("zlib/3", "zlib/2"), build("app/2", "app/1", "zlib/1")]
      expect record(cora, builds).status() == 204
      cora.post("/drafts", draft_json("Secret", "zlib/1", "zlib/3"))
    })

    check_everything()
    worlds.also_get(public_paths)
  })
}

// Scenes begin on 2027-03-01.
const soon = "2027-03-01T10:00:00Z"
const far_off = "9999-12-31T00:00:00Z"

type Fate = held | refused | stale | moved | lifted | expired | discarded | discarded_once_refused

// Drafts a secret that's under embargo, and meets it with a fate that leaves it unpublished.
fn draft_secret(cora: TestClient, fate: Fate) -> Reply {
  created = cora.post("/drafts", draft_json("Secret", "zlib/2 app/1", embargo_ends: soon))
  path = "/drafts/{created.text_at("id")}?revision=1"
  if fate is :refused | :discarded_once_refused {
    expect refusal(publish_draft(cora, created.text_at("id"))) == "409 embargoed"
  }

  match fate {
    :held | :refused => {}
    :stale => {
      expect cora.put(path, draft_json("Secret", "app/1")).status() == 200
      expect refusal(publish_draft(cora, created.text_at("id"))) == "409 stale_revision"
    }
    :moved => expect cora.put(path, draft_json("Secret", "app/1", "", far_off)).status() == 200
    :lifted => expect cora.put(path, draft_json("Secret", "app/1")).status() == 200
    :expired => wait(2h)
    :discarded | :discarded_once_refused => {
      expect cora.delete(path).status() == 204

      // The owner has to be able to tell the worlds apart, so an unreleased fix is left behind.
      expect record(cora, [build("zlib/3", "zlib/2")]).status() == 204
    }
  }

  created
}

test "the public can't tell of an embargo that holds, is tried, moves, ends or is discarded" {
  set_time_limit(5m)
  fate = each(Fate.all)
  two_worlds.run(with_server, worlds => {
    (cora, _) = set_up()
    _ = worlds.secretly(owner: cora, outsiders: [anonymous()], () => draft_secret(cora, fate))

    _ = announce(cora, "app/1")
    check_everything()
    worlds.also_get(public_paths)
  })
}

test "the public can't tell that an amendment or a retraction was refused, even after a restart" {
  set_time_limit(5m)
  is_retraction = each(false, true)
  two_worlds.run(with_server, worlds => {
    (cora, id) = set_up()
    _ = worlds.secretly(owner: cora, outsiders: [anonymous()], () => {
      held = draft_json("Secret", "zlib/2 app/1", "", far_off, is_retraction)
      amended = cora.put("/drafts/{id}?revision=1", held)
      expect refusal(publish_draft(cora, id, revision: 2)) == "409 embargoed"
      expect refusal(publish_draft(cora, id, revision: 1)) == "409 stale_revision"
      expect refusal(cora.delete("/drafts/{id}?revision=2")) == "409 published"
      amended
    })

    power_loss()
    start([])
    check_everything()
    worlds.also_get(public_paths)
  })
}

test "an advisory shows nothing of its earlier revisions, or of when its embargo ended" {
  two_worlds.run(with_server, worlds => {
    (cora, _) = set_up()
    id = cora.post("/drafts", draft_json("Public", "app/1")).text_at("id")
    last = worlds.secretly(owner: cora, outsiders: [anonymous()], () => {
      _ = cora.put("/drafts/{id}?revision=1", draft_json("Secret", "zlib/2", "", far_off))
      cora.put("/drafts/{id}?revision=2", draft_json("Public", "app/1", "", soon))
    })

    expect last.int_at("revision") == 3
    wait(2h)
    expect publish_draft(cora, id, cora.get("/drafts/{id}").int_at("revision")).status() == 200
    check_everything()
    worlds.also_get(public_paths)
  })
}

test "the public can't tell what a draft or an amendment stages, even once it's tried or refused" {
  set_time_limit(5m)
  is_amendment = each(false, true)
  two_worlds.run(with_server, worlds => {
    (cora, published) = set_up()
    expect record(cora, [build("zlib/3", "zlib/2"), build("app/2", "app/1", "zlib/1")]).status()
      == 204
    id = if is_amendment {
      published
    } else {
      cora.post("/drafts", draft_json("Held", "app/1")).text_at("id")
    }

    _ = worlds.secretly(owner: cora, outsiders: [anonymous()], () => {
      staged = draft_json("Overflow", "zlib/1", "zlib/2", staged: "stable/zlib/3 stable/app/2")
      revised = cora.put("/drafts/{id}?revision=1", staged)
      expect cora.get("/drafts/{id}/status").text_at("staged.0.state") == "ready"
      expect cora.get("/drafts").status() == 200
      expect refusal(publish_draft(cora, id, revision: 2)) == "409 not_ready staged[1]"
      revised
    })

    _ = announce(cora, "app/1")
    check_everything()
    worlds.also_get(public_paths)
  })
}

test "a draft's words and builds aren't logged, and its replies aren't cached" {
  with_server(() => {
    (cora, _) = set_up()
    since = checkpoint()
    held = draft_json(
      "Secret overflow",
      "zlib/2",
      embargo_ends: "2030-01-01T00:00:00Z",
      staged: "stable/zlib/1",
    )
    id = cora.post("/drafts", held).text_at("id")
    expect publish_draft(cora, id).status() == 409
    expect cora.post("/drafts", draft_json("Secret overflow", "zlib/3")).status() == 422
    unknown = draft_json("Secret overflow", "zlib/2", staged: "stable/zlib/3")
    expect cora.post("/drafts", unknown).status() == 422
    expect cora.get("/drafts/{id}/status").status() == 200
    expect cora.get("/packages/zlib").status() == 200
    expect cora.get("/drafts/{id}").header("cache-control").contains("no-store")
    expect since.was_logged("POST /drafts")
    for secret in ["Secret", "zlib", "2030"] { expect since.places_reached(secret).is_empty() }
  })
}
