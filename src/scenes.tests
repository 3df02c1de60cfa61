// Helpers for the tests that run the real server on a simulated network, disk and clock.
import json
import server/scenarios { Reply, TestClient, anonymous, as_user }
import ./main
import ./recording { BuildRecord, SentBuilds }
import ./samples { draft_json, ids }

pub fn with_server(scene: fn()) {
  scenarios.run(main.main, settings: ["ADMIN_NAME=root", "ADMIN_PASSWORD=root password"], scene)
}

pub fn log_in(name: Str, password: Str) -> Reply {
  anonymous().post("/login", json.object().put("name", name).put("password", password).finish())
}

pub fn signed_in(name: Str) -> TestClient {
  as_user(name)
    .with_login(anonymous().post("/login", "name={name}&password={name}+password", :form))
}

pub fn post_staff(by: TestClient, name: Str, role: Str) -> Reply {
  staff = json.object().put("name", name).put("password", "{name} password").put("role", role)
  by.post("/staff", staff.finish())
}

// Adds a member of staff, and returns them signed in.
pub fn hire(name: Str, role: Str) -> TestClient {
  expect post_staff(signed_in("root"), name, role).status() == 201
  signed_in(name)
}

pub fn record(
  by: TestClient,
  builds: List<BuildRecord>,
  corrections: List<BuildRecord> = [],
) -> Reply {
  by.post("/builds", json.encode(SentBuilds { builds, corrections }))
}

pub fn set_support(by: TestClient, branch: Str, supported: Bool) {
  expect by.put("/branches/{branch}", json.object().put("supported", supported).finish()).status()
    == 204
}

pub fn release_to(by: TestClient, branch: Str, builds: Str) -> Reply {
  by.post("/branches/{branch}/releases", json.object().put("builds", ids(builds)).finish())
}

pub fn withdraw_from(by: TestClient, branch: Str, builds: Str) -> Reply {
  by.post("/branches/{branch}/withdrawals", json.object().put("builds", ids(builds)).finish())
}

// Records the builds, and releases some to stable, which is supported. Returns a coordinator.
pub fn stable_with(builds: List<BuildRecord>, released: Str) -> TestClient {
  cora = hire("cora", "coordinator")
  set_support(cora, "stable", true)
  expect record(cora, builds).status() == 204
  expect release_to(cora, "stable", released).status() == 204
  cora
}

pub fn publish_draft(by: TestClient, id: Str, revision: Int = 1) -> Reply {
  by.post("/drafts/{id}/publish?revision={revision}", "")
}

// Drafts an advisory and publishes it, and returns the draft's id.
pub fn announce(by: TestClient, introduced: Str, fixed: Str = "", severity: Str = "high") -> Text {
  id = by.post("/drafts", draft_json("Overflow", introduced, fixed, severity: severity))
    .text_at("id")
  expect publish_draft(by, id).status() == 200
  id
}

pub fn check_on(branch: Str, installed: Str, min_severity: Str? = none) -> Reply {
  var body = json.object().put("branch", branch).put("installed", ids(installed))
  if min_severity is some(severity) { body = body.put("min_severity", severity) }
  anonymous().post("/check", body.finish())
}

// Returns a finding's status, advisories and update, as in "affected [1] null".
pub fn finding(reply: Reply, at: Int = 0) -> Text {
  status = reply.text_at("packages.{at}.status")
  "{status} {reply.json_at("packages.{at}.advisories")} {reply.json_at("packages.{at}.update")}"
}

// Returns a refusal's status, code and field, as in "409 cycle corrections[0]".
pub fn refusal(reply: Reply) -> Text {
  field = json.parse(reply.body).at("field").opt_text() else ""
  "{reply.status()} {reply.text_at("error")} {field}".trim()
}
