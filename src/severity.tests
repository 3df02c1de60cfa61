// Checks that ask only about the flaws at or above a severity.
import json
import server/scenarios { Reply, TestClient, anonymous }
import ./samples { build, draft_json }
import ./scenes {
  announce, check_on, finding, publish_draft, record, release_to, stable_with, with_server,
}

with scenarios

// Returns a coordinator, and the ids of the drafts of advisories 1 to 4.
fn set_up() -> (TestClient, List<Text>) {
  builds = [
    build("zlib/1"),
    build("zlib/2", "zlib/1"),
    build("zlib/3", "zlib/1"),
    build("png/1"),
    build("png/2", "png/1"),
    build("app/1", bundles: "zlib/1"),
    build("app/2", "app/1", "zlib/2"),
  ]

  cora = stable_with(builds, "zlib/1 zlib/2 zlib/3 png/1 png/2 app/1 app/2")
  drafts: List<Text> = [
    announce(cora, "zlib/1", "zlib/2", "critical"),
    announce(cora, "zlib/1", "zlib/3", "low"),
    announce(cora, "zlib/1", "zlib/3", "medium"),
    announce(cora, "png/1", "png/2", "low"),
  ]

  (cora, drafts)
}

// Returns the numbers of the reply's own `advisories`.
fn headlines(reply: Reply) -> List<Int> {
  report = json.parse(reply.body)
  report.at("advisories").items().map(headline => headline.at("id").int())
}

test "a check with no min_severity is one with low, and is told of every flaw" {
  with_server(() => {
    _ = set_up()
    reply = check_on("stable", "zlib/1")
    expect finding(reply) == `affected [1,2,3] {"version":"3","fixes":[2,3],"leaves":[1]}`
    expect headlines(reply) == [1, 2, 3]
    expect check_on("stable", "zlib/1", "low").body == reply.body
  })
}

test "the update that fixes a critical flaw wins over one that fixes two lesser ones" {
  with_server(() => {
    _ = set_up()
    reply = check_on("stable", "zlib/1 app/1", "high")
    for at in 0..2 {
      expect finding(reply, at) == `affected [1] {"version":"2","fixes":[1],"leaves":[]}`
    }

    expect headlines(reply) == [1]
    expect check_on("stable", "zlib/1 app/1", "critical").body == reply.body
  })
}

test "of two updates that each leave one serious flaw, the newer wins" {
  with_server(() => {
    _ = set_up()
    reply = check_on("stable", "zlib/1 app/1", "medium")
    expect finding(reply, 0) == `affected [1,3] {"version":"3","fixes":[3],"leaves":[1]}`
    expect finding(reply, 1) == `affected [1,3] {"version":"2","fixes":[1],"leaves":[3]}`
    expect headlines(reply) == [1, 3]
  })
}

test "a build with only lesser flaws is still affected, with no advisories and no update" {
  with_server(() => {
    _ = set_up()
    reply = check_on("stable", "png/1 png/2 png/9 zlib/3", "high")
    expect finding(reply, 0) == "affected [] null"
    expect finding(reply, 1) == "clear [] null"
    expect finding(reply, 2) == "unknown [] null"
    expect finding(reply, 3) == "affected [1] null"
    expect headlines(reply) == [1]
  })
}

test "a new severity counts once it's published" {
  with_server(() => {
    (cora, drafts) = set_up()
    raised = draft_json("Overflow", "png/1", "png/2", severity: "high")
    expect cora.put("/drafts/{drafts[3]}?revision=1", raised).status() == 200
    expect finding(check_on("stable", "png/1", "high")) == "affected [] null"

    expect publish_draft(cora, drafts[3], revision: 2).status() == 200
    expect finding(check_on("stable", "png/1", "high"))
      == `affected [4] {"version":"2","fixes":[4],"leaves":[]}`
    expect finding(check_on("stable", "png/1", "critical")) == "affected [] null"
  })
}

test "the newest update wins a tie, even if it leaves more of the lesser flaws" {
  with_server(() => {
    (cora, drafts) = set_up()
    expect record(cora, [build("zlib/4", "zlib/3"), build("zlib/2.1", "zlib/2")]).status() == 204
    expect release_to(cora, "stable", "zlib/4 zlib/2.1").status() == 204
    amended = draft_json("Overflow", "zlib/1", "zlib/2 zlib/4", severity: "critical")
    expect cora.put("/drafts/{drafts[0]}?revision=1", amended).status() == 200
    expect publish_draft(cora, drafts[0], revision: 2).status() == 200

    expect finding(check_on("stable", "zlib/1", "medium"))
      == `affected [1,3] {"version":"4","fixes":[1,3],"leaves":[]}`
    expect finding(check_on("stable", "zlib/1", "high"))
      == `affected [1] {"version":"2.1","fixes":[1],"leaves":[]}`
  })
}

test "an update never adds a flaw, even one that's below min_severity" {
  with_server(() => {
    (cora, _) = set_up()
    expect record(cora, [build("zlib/2.1", "zlib/2")]).status() == 204
    expect release_to(cora, "stable", "zlib/2.1").status() == 204
    _ = announce(cora, "zlib/2.1", severity: "low")
    expect finding(check_on("stable", "zlib/1", "high"))
      == `affected [1] {"version":"2","fixes":[1],"leaves":[]}`

    // Now every fix of the critical flaw adds a low one.
    _ = announce(cora, "zlib/2", severity: "low")
    expect finding(check_on("stable", "zlib/1", "high")) == "affected [1] null"
  })
}

test "a min_severity that isn't a severity is refused" {
  with_server(() => {
    _ = set_up()
    for value in [`"urgent"`, `"HIGH"`, "3", `""`, "null", `["high"]`, `{"high":null}`] {
      body = "\{\"branch\":\"stable\",\"installed\":[],\"min_severity\":{value}\}"
      reply = anonymous().post("/check", body)
      expect reply.status() == 400 and reply.text_at("field") == "min_severity"
    }
  })
}
