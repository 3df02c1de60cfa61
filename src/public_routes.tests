import server/scenarios { TestClient, anonymous }
import ./samples { build, draft_json }
import ./scenes {
  announce, check_on, finding, hire, publish_draft, record, refusal, release_to, set_support,
  with_server, withdraw_from,
}

with scenarios

// zlib 1 to 4 each derive from the one before, and 99 derives from 1. Only 1 is released.
fn set_up() -> TestClient {
  cora = hire("cora", "coordinator")
  for branch in ["stable", "testing"] { set_support(cora, branch, true) }
  builds = [
    build("zlib/1"),
    build("zlib/2", "zlib/1"),
    build("zlib/3", "zlib/2"),
    build("zlib/4", "zlib/3"),
    build("zlib/99", "zlib/1"),
    build("app/1", bundles: "zlib/1"),
    build("app/2", "app/1", "zlib/2"),
  ]

  expect record(cora, builds).status() == 204
  expect release_to(cora, "stable", "zlib/1").status() == 204
  cora
}

test "a user gets the advisories and updates for a library and for a copy of it" {
  with_server(() => {
    cora = set_up()
    expect release_to(cora, "stable", "zlib/2 app/1 app/2").status() == 204
    _ = announce(cora, "zlib/1", "zlib/2")
    _ = announce(cora, "app/1")
    reply = check_on("stable", "app/1 zlib/2 vim/9 zlib/1")
    expect reply.json_at("packages")
      == "["
        + [
          `{"package":"app","version":"1","status":"affected","advisories":[1,2],"update":{"version":"2","fixes":[1],"leaves":[2]}}`,
          `{"package":"zlib","version":"2","status":"clear","advisories":[],"update":null}`,
          `{"package":"vim","version":"9","status":"unknown","advisories":[],"update":null}`,
          `{"package":"zlib","version":"1","status":"affected","advisories":[1],"update":{"version":"2","fixes":[1],"leaves":[]}}`,
        ].join(",")
        + "]"
    expect reply.int_at("advisories.size") == 2
      and reply.text_at("advisories.0.title") == "Overflow"
  })
}

test "neither a higher version nor an unreleased fix is suggested" {
  with_server(() => {
    cora = set_up()
    _ = announce(cora, "zlib/1", "zlib/2")
    expect release_to(cora, "stable", "zlib/99").status() == 204
    expect finding(check_on("stable", "zlib/1")) == "affected [1] null"
    expect finding(check_on("stable", "zlib/99")) == "affected [1] null"
    expect finding(check_on("stable", "zlib/2")) == "unknown [] null"
    expect release_to(cora, "stable", "zlib/2").status() == 204
    expect finding(check_on("stable", "zlib/99"))
      == `affected [1] {"version":"2","fixes":[1],"leaves":[]}`
  })
}

test "an update that lost an earlier fix isn't suggested, once that flaw is published" {
  with_server(() => {
    cora = set_up()
    expect release_to(cora, "stable", "zlib/2 zlib/3 zlib/99").status() == 204
    _ = announce(cora, "zlib/1", "zlib/3 zlib/99")
    lost = cora.post("/drafts", draft_json("Lost fix", "zlib/1", "zlib/2")).text_at("id")
    expect finding(check_on("stable", "zlib/2"))
      == `affected [1] {"version":"99","fixes":[1],"leaves":[]}`
    expect publish_draft(cora, lost).status() == 200
    expect finding(check_on("stable", "zlib/2"))
      == `affected [1] {"version":"3","fixes":[1],"leaves":[]}`
    expect withdraw_from(cora, "stable", "zlib/3").status() == 204
    expect finding(check_on("stable", "zlib/2")) == "affected [1] null"
  })
}

test "an older release is only suggested in place of a withdrawn one" {
  with_server(() => {
    cora = set_up()
    expect release_to(cora, "stable", "zlib/2").status() == 204
    _ = announce(cora, "zlib/2")
    expect finding(check_on("stable", "zlib/2")) == "affected [1] null"
    expect withdraw_from(cora, "stable", "zlib/2").status() == 204
    expect finding(check_on("stable", "zlib/2"))
      == `affected [1] {"version":"1","fixes":[1],"leaves":[]}`
  })
}

test "a build from another branch can only move to one that derives from it" {
  with_server(() => {
    cora = set_up()
    expect release_to(cora, "testing", "zlib/2 zlib/3").status() == 204
    expect release_to(cora, "stable", "zlib/99").status() == 204
    _ = announce(cora, "zlib/2", "zlib/3")
    expect finding(check_on("stable", "zlib/2")) == "affected [1] null"
    expect release_to(cora, "stable", "zlib/4").status() == 204
    expect finding(check_on("stable", "zlib/2"))
      == `affected [1] {"version":"4","fixes":[1],"leaves":[]}`
  })
}

test "a retracted advisory stays listed, and applies to nobody" {
  with_server(() => {
    cora = set_up()
    id = announce(cora, "zlib/1")
    _ = cora.put("/drafts/{id}?revision=1", draft_json("Overflow", "zlib/1", retracted: true))
    expect finding(check_on("stable", "zlib/1")) == "affected [1] null"
    expect publish_draft(cora, id, revision: 2).status() == 200
    expect finding(check_on("stable", "zlib/1")) == "clear [] null"
    expect anonymous().get("/advisories").json_at("advisories.0.retracted") == "true"
  })
}

test "odd lists get an answer, or a reason" {
  with_server(() => {
    set_support(set_up(), "stable", false)
    expect check_on("stable", "").body
      == `{"branch":"stable","supported":false,"packages":[],"advisories":[]}`
    expect refusal(check_on("next", "zlib/1")) == "422 unknown_branch branch"
    expect check_on("stable", "zlib/1 ".repeat(100)).int_at("packages.size") == 100
    expect check_on("stable", "zlib/1 ".repeat(101)).status() == 400

    odd = json.object().put("package", "é /".repeat(5_000)).put("version", "").finish()
    reply = anonymous().post("/check", "\{\"branch\":\"stable\",\"installed\":[{odd}]\}")
    expect reply.text_at("packages.0.status") == "unknown"
  })
}
