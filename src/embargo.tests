// Each scene runs in two worlds, with a secret and without it. The public then tries every route,
// and has to be sent the same bytes in both.
import server/scenarios { TestClient, anonymous, checkpoint }
import server/two_worlds
import ./samples { build, draft_json }
import ./scenes {
  announce, check_on, hire, publish_draft, record, release_to, set_support, with_server,
}

with scenarios

// Advisory 1 is published, and zlib 2 is its fix. Returns a coordinator and the draft's id.
fn set_up() -> (TestClient, Text) {
  cora = hire("cora", "coordinator")
  set_support(cora, "stable", true)
  builds = [build("zlib/1"), build("zlib/2", "zlib/1"), build("app/1")]
  expect record(cora, builds).status() == 204
  expect release_to(cora, "stable", "zlib/1 zlib/2 app/1").status() == 204
  (cora, announce(cora, "zlib/1", "zlib/2"))
}

const public_paths: List<Text> = [
  "/advisories?limit=1",
  "/advisories/1",
  "/advisories/2",
  "/advisories/3",
  "/branches/stable/packages/zlib",
  "/branches/stable/packages/app",
]

fn check_everything() {
  expect check_on("stable", "zlib/1 zlib/2 zlib/3 app/1 app/2").status() == 200
}

test "the public can't tell that a draft exists, even against the update that it's offered" {
  two_worlds.run(with_server, worlds => {
    (cora, _) = set_up()
    _ = worlds.secretly(
      owner: cora,
      outsiders: [anonymous()],
      () => cora.post("/drafts", draft_json("Secret", "zlib/2 app/1")),
    )

    // An advisory that's published later has no gap before its number.
    _ = announce(cora, "app/1")
    check_everything()
    worlds.also_get(public_paths)
  })
}

test "the public can't tell that a published advisory is being amended" {
  two_worlds.run(with_server, worlds => {
    (cora, id) = set_up()
    _ = worlds.secretly(
      owner: cora,
      outsiders: [anonymous()],
      () => cora.put("/drafts/{id}?revision=1", draft_json("Secret", "zlib/1 app/1")),
    )

    check_everything()
    worlds.also_get(public_paths)
  })
}

test "the public can't tell that a fix is being prepared" {
  two_worlds.run(with_server, worlds => {
    (cora, _) = set_up()
    _ = worlds.secretly(owner: cora, outsiders: [anonymous()], () => {
      builds = [build("zlib/3", "zlib/2"), build("app/2", "app/1", "zlib/1")]
      expect record(cora, builds).status() == 204
      cora.post("/drafts", draft_json("Secret", "zlib/1", "zlib/3"))
    })

    check_everything()
    worlds.also_get(public_paths)
  })
}

test "a draft's words and builds aren't logged, and its replies aren't cached" {
  with_server(() => {
    (cora, _) = set_up()
    since = checkpoint()
    held = draft_json("Secret overflow", "zlib/2", embargo_ends: "2030-01-01T00:00:00Z")
    id = cora.post("/drafts", held).text_at("id")
    expect publish_draft(cora, id).status() == 409
    expect cora.post("/drafts", draft_json("Secret overflow", "zlib/3")).status() == 422
    expect cora.get("/packages/zlib").status() == 200
    expect cora.get("/drafts/{id}").header("cache-control").contains("no-store")
    expect since.was_logged("POST /drafts")
    for secret in ["Secret", "zlib"] { expect since.places_reached(secret).is_empty() }
  })
}
