import server/scenarios {
  Reply, anonymous, as_user, checkpoint, day, kill, power_loss, start, wait,
}
import ./samples { build, draft_json }
import ./scenes { announce, hire, log_in, record, signed_in, with_server }

with scenarios

// A setting lasts through a scene's later starts, so each of these gives all three.
fn start_with(add: Str = "", remove: Str = "") {
  start(["ADMIN_NAME={add}", "ADMIN_PASSWORD={add} password", "REMOVE_ADMIN={remove}"])
}

fn can_sign_in(name: Str) -> Bool {
  status = log_in(name, "{name} password").status()
  expect status is 200 | 401
  status == 200
}

test "an admin who is removed loses every way in, and their work stays" {
  with_server(() => {
    (root, laptop, ann) = (signed_in("root"), signed_in("root"), hire("ann", "maintainer"))
    expect record(root, [build("zlib/1")]).status() == 204
    _ = announce(root, "zlib/1")
    draft = root.post("/drafts", draft_json("Secret", "zlib/1")).text_at("id")

    start_with(add: "bea", remove: "root")
    for session in [root, laptop] { expect session.get("/drafts/{draft}").status() == 401 }
    expect not can_sign_in("root")
    for staff in [ann, signed_in("bea")] {
      expect staff.get("/drafts/{draft}").text_at("title") == "Secret"
      expect staff.get("/packages/zlib").int_at("builds.size") == 1
    }

    expect anonymous().get("/advisories/1").status() == 200
  })
}

test "no later start brings a removed admin back" {
  (add, remove) = (each("", "root", " ROOT ", "bea"), each("", "root"))
  with_server(() => {
    root = signed_in("root")
    start_with(add: "bea", remove: "root")
    kill()
    start_with(add, remove)
    expect root.get("/drafts").status() == 401
    expect not can_sign_in("root") and not can_sign_in(" ROOT ") and can_sign_in("bea")
  })
}

test "a removed admin is still remembered once their account has been erased from the files" {
  with_server(() => {
    start_with(add: "bea", remove: "root")
    wait(day * 60)
    start_with(add: "root")
    expect not can_sign_in("root")
  })
}

test "an admin is removed even while ADMIN_NAME still names them" {
  with_server(() => {
    start_with(add: "bea")
    for _ in 0..2 {
      start_with(add: "root", remove: "root")
      expect not can_sign_in("root") and can_sign_in("bea")
    }
  })
}

test "REMOVE_ADMIN matches just the names that sign in as that admin" {
  (name, is_match) = each(
    ("ZOË", true),
    ("Zoë", true),
    ("zoe\u{308}", true),
    (" zoë ", true),
    ("zoe", false),
    ("zo", false),
  )
  with_server(() => {
    start_with(add: "zoë")
    expect (log_in(name, "zoë password").status() == 200) == is_match
    start_with(remove: name)
    expect can_sign_in("zoë") == not is_match
  })
}

test "the only admin isn't removed, and the server doesn't start" {
  // None of these adds an admin, since root and ann are taken, and bea was removed.
  add = each("", "root", "ann", "bea")
  with_server(() => {
    (root, _) = (signed_in("root"), hire("ann", "coordinator"))
    start_with(add: "bea")
    start_with(remove: "bea")
    kill()

    since = checkpoint()
    start_with(add, remove: "root")
    expect since.exit_codes() == [2] and since.was_logged("would leave no admin")
    expect not since.output().contains("ready") and root.get("/healthz").end is not :status(_)

    start_with()
    expect root.delete("/staff/ann").status() == 204
  })
}

test "a name that's no admin's gets a warning, and removes nobody" {
  name = each("ann", "mia", "nobody", "not/a name")
  with_server(() => {
    staff = [signed_in("root"), hire("ann", "coordinator"), hire("mia", "maintainer")]
    since = checkpoint()
    start_with(add: "bea", remove: name)
    expect since.was_logged("REMOVE_ADMIN names no admin")
    expect staff.all(session => session.get("/drafts").status() == 200)
    expect ["root", "bea", "ann", "mia"].all(can_sign_in)
  })
}

test "a removed admin's name can go to new staff, whom the old settings leave alone" {
  with_server(() => {
    former = signed_in("root")
    start_with(add: "bea", remove: "root")
    bea = signed_in("bea")
    newcomer = `{"name":"root","password":"another password","role":"maintainer"}`
    expect bea.post("/staff", newcomer).status() == 201

    start_with(add: "root", remove: "root")
    expect former.get("/drafts").status() == 401 and not can_sign_in("root")
    expect log_in("root", "another password").int_at("role") == Role.maintainer.rank
  })
}
