import json
import tasks
import server/scenarios { anonymous }
import ./samples { build }
import ./scenes { hire, record, refusal, release_to, set_support, with_server, withdraw_from }

with scenarios

test "only a coordinator sets a branch" {
  with_server(() => {
    (mia, cora) = (hire("mia", "maintainer"), hire("cora", "coordinator"))
    expect anonymous().put("/branches/stable", `{"supported":true}`).status() == 401
    expect mia.put("/branches/stable", `{"supported":true}`).status() == 403
    expect cora.put("/branches/stable", `{"supported":true}`).status() == 204
    expect cora.put("/branches/-stable", `{"supported":true}`).status() == 404
    expect cora.post("/logout", "").status() == 204
    expect cora.put("/branches/stable", `{"supported":true}`).status() == 401
  })
}

test "builds are recorded with their sources, and a repeat changes nothing" {
  with_server(() => {
    mia = hire("mia", "maintainer")
    builds = [build("zlib/1"), build("zlib/1:2~rc1+b1", "zlib/1"), build("zlib-ng/1", "zlib/1")]
    for _ in 0..2 { expect record(mia, builds).status() == 204 }
    expect mia.get("/packages/zlib").json_at("builds") == json.encode(builds[..2])
    next = mia.get("/packages/zlib?limit=1").text_at("next")
    expect mia.get("/packages/zlib?from={next}").json_at("builds") == json.encode(builds[1..2])
    expect anonymous().get("/packages/zlib").status() == 401
  })
}

test "a repeat may list the same sources in another order" {
  with_server(() => {
    mia = hire("mia", "maintainer")
    first = build("app/1", bundles: "zlib/1 png/1")
    expect record(mia, [build("zlib/1"), build("png/1"), first]).status() == 204
    expect record(mia, [build("app/1", bundles: "png/1 zlib/1")]).status() == 204
    expect mia.get("/packages/app").json_at("builds") == json.encode([first])
  })
}

test "a batch with a bad record saves nothing" {
  with_server(() => {
    mia = hire("mia", "maintainer")
    expect record(mia, [build("zlib/1"), build("zlib/2", "zlib/1")]).status() == 204
    for (bad, why) in [
      (build("app/2", "app/9"), "422 unknown_build builds[1].parents[0]"),
      (build("app/2", "app/2"), "422 unknown_build builds[1].parents[0]"),
      (build("app/2", "app/1", "zlib/1 zlib/9"), "422 unknown_build builds[1].bundles[1]"),
      (build("zlib/2", "zlib/1", "app/1"), "409 recorded builds[1]"),
      (build("zlib/99"), "409 no_ancestry builds[1]"),
      (build("zlib/99", "app/1"), "409 no_ancestry builds[1]"),
    ] {
      expect refusal(record(mia, [build("app/1"), bad])) == why
    }

    expect mia.post("/builds", `{"builds":[{"package":"a b","version":"1"}]}`).status() == 400
    expect mia.get("/packages/app").int_at("builds.size") == 0
  })
}

test "a name has up to 200 letters, and a batch with a longer one saves nothing" {
  with_server(() => {
    (mia, longest) = (hire("mia", "maintainer"), "a".repeat(200))
    builds = [build("b/0"), build("{longest}/0")]
    expect record(mia, builds[1..]).status() == 204

    too_long = json.object().put("builds", builds).finish().replace(longest, "{longest}a")
    expect refusal(mia.post("/builds", too_long)) == "400 bad_request builds[1].package"
    expect record(mia, [build("b/1")]).status() == 204
  })
}

test "a correction can put an older build first, but can't close a cycle or cut a history" {
  with_server(() => {
    mia = hire("mia", "maintainer")
    builds = [build("zlib/1"), build("zlib/2", "zlib/1"), build("app/1", bundles: "zlib/2")]
    expect record(mia, builds).status() == 204
    for (bad, why) in [
      (build("zlib/1", "zlib/1"), "409 cycle corrections[0]"),
      (build("zlib/1", bundles: "app/1"), "409 cycle corrections[0]"),
      (build("zlib/2"), "409 no_ancestry corrections[0]"),
      (build("zlib/3", "zlib/2"), "422 unknown_build corrections[0]"),
    ] {
      expect refusal(record(mia, [], [bad])) == why
    }

    expect record(mia, [build("zlib/0")], [build("zlib/1", "zlib/0")]).status() == 204
    expect mia.get("/packages/zlib").text_at("builds.1.parents.0.version") == "0"
  })
}

test "the public sees a branch's releases in the order that they were made" {
  with_server(() => {
    cora = hire("cora", "coordinator")
    set_support(cora, "stable", true)
    set_support(cora, "old", false)
    expect anonymous().get("/branches").json_at("branches")
      == `[{"name":"old","supported":false},{"name":"stable","supported":true}]`

    builds = [build("zlib/9"), build("zlib/1", "zlib/9"), build("zlib/5", "zlib/1")]
    expect record(cora, builds).status() == 204
    expect release_to(cora, "stable", "zlib/9 zlib/1 zlib/9").status() == 204
    expect withdraw_from(cora, "stable", "zlib/9").status() == 204
    expect anonymous().get("/branches/stable/packages/zlib").json_at("releases")
      == `[{"version":"9","withdrawn":true},{"version":"1","withdrawn":false}]`

    expect release_to(cora, "stable", "zlib/9").status() == 204
    expect anonymous().get("/branches/stable/packages/zlib").json_at("releases")
      == `[{"version":"9","withdrawn":false},{"version":"1","withdrawn":false}]`

    expect refusal(release_to(cora, "old", "zlib/1 zlib/7")) == "422 unknown_build builds[1]"
    expect refusal(withdraw_from(cora, "old", "zlib/1")) == "409 not_released builds[0]"
    expect release_to(cora, "next", "zlib/1").status() == 404
    expect anonymous().get("/branches/old/packages/zlib").json_at("releases") == "[]"
    expect anonymous().get("/branches/next/packages/zlib").status() == 404
  })
}

test "of two corrections that would only close a cycle together, one is refused" {
  with_server(() => {
    mia = hire("mia", "maintainer")
    expect record(mia, [build("zlib/1"), build("app/1")]).status() == 204
    corrections = [build("zlib/1", bundles: "app/1"), build("app/1", bundles: "zlib/1")]
    replies = simulate(only: [], () => tasks.map_index(2, i => record(mia, [], [corrections[i]])))
    expect replies.count(reply => reply.status() == 204) == 1
    expect replies.any(
      reply => reply.status() != 204 and refusal(reply) == "409 cycle corrections[0]"
    )
  })
}

test "releases that are made at the same time each get a turn" {
  with_server(() => {
    cora = hire("cora", "coordinator")
    set_support(cora, "stable", true)
    builds = [build("zlib/0"), build("zlib/1", "zlib/0"), build("zlib/2", "zlib/1")]
    expect record(cora, builds).status() == 204
    statuses = simulate(only: [], () => tasks.map_index(3, i => {
      release_to(cora, "stable", "zlib/{i}").status()
    }))

    expect statuses == [204, 204, 204]
    expect anonymous().get("/branches/stable/packages/zlib").int_at("releases.size") == 3
  })
}
