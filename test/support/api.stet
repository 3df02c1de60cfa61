// What the scripts use to start the built server and to call it.
import exec
import json { Json }
import settings
import web

pub data Id is Json { package: Text, version: Text }

pub data Build is Json {
  package: Text,
  version: Text,
  parents: List<Id>,
  bundles: List<Id> = [],
  drops: List<Text> = [],
}

pub data Entry is Json { branch: Text, package: Text, version: Text }

pub data Draft {
  title: Text = "Flaw",
  description: Text = "",
  severity: Text = "high",
  introduced: List<Id>,
  fixed: List<Id>,
  embargo_ends: Text? = none,
  staged: List<Entry> = [],
}

pub Draft is Json { writes_null = true }

pub fn id(package: Str, version: Int) -> Id { Id { package, version: "{version}" } }

// Returns builds 0 to count - 1 of a package, each of which derives from the one before.
pub fn chain(package: Str, count: Size) -> List<Build> {
  List.filled_by(count, version => {
    parents: List<Id> = if version == 0 { [] } else { [id(package, version - 1)] }
    Build { package, version: "{version}", parents }
  })
}

// Starts the server on a folder of data, and waits until it says that it's ready.
pub fn start(folder: Setting = "data") -> exec.Child {
  program = settings.program("PROGRAM") else panic("PROGRAM isn't set")
  options = exec.Start {
    output: :pipe,
    overrides: exec.any_environment(),
    settings: [
      exec.EnvVar { name: "ADMIN_NAME", value: "root" },
      exec.EnvVar { name: "ADMIN_PASSWORD", value: "a long password" },
      exec.EnvVar { name: "DATA", value: folder },
    ],
  }

  :started(server) = exec.start(program, options) else panic("the server didn't start")
  if Exec.stream(server, :output)?.next() is none { panic("the server didn't start") }
  server
}

// Runs a case on a server that has no data yet.
pub fn afresh<E>(name: Setting, case: fn(web.Client, web.Client) fails E) {
  Console.print(name)
  var server = start(folder: name)
  case(anyone(), admin())
  verify(exec.stop(server, :term, 10s) is :exited(0), "the server stops cleanly")
}

// Fails unless the reply is a 2xx.
pub fn send(api: web.Client, method: Str, path: Url, body: Str = "") -> List<u8> {
  content: web.Body = if body.is_empty() { :empty } else { :bytes("application/json", body.bytes) }
  api.request(path, web.Request { method, body: content, max_body: 64 << 20 }).body
}

pub fn anyone() -> web.Client { web.Client { site: web.site(address()) } }

pub fn admin() -> web.Client {
  login = send(anyone(), "POST", "/login", `{"name":"root","password":"a long password"}`)
  token = json.parse(login).at("token").text()
  web.Client { site: web.site(address()), auth: web.bearer_from_secret(token, address()) }
}

fn address() -> Url { settings.url("URL") else panic("URL isn't set") }

pub fn record(api: web.Client, builds: [Build], batch_size: Size = 1_000) {
  for batch in builds.chunks(batch_size) {
    _ = send(api, "POST", "/builds", json.object().put("builds", batch).finish())
  }
}

// Releases the builds to stable, which is supported.
pub fn release(api: web.Client, ids: [Id]) {
  _ = send(api, "PUT", "/branches/stable", `{"supported":true}`)
  for batch in ids.chunks(1_000) {
    _ = send(api, "POST", "/branches/stable/releases", json.object().put("builds", batch).finish())
  }
}

// Records the builds, and releases them to stable.
pub fn ship(api: web.Client, builds: [Build], batch_size: Size = 1_000) {
  record(api, builds, batch_size)
  release(api, builds.map(build => Id { package: build.package, version: build.version }))
}

pub fn check_on_stable(api: web.Client, installed: [Id], min_severity: Str? = none) -> List<u8> {
  var body = json.object().put("branch", "stable").put("installed", installed)
  if min_severity is some(severity) { body = body.put("min_severity", severity) }
  send(api, "POST", "/check", body.finish())
}

// Returns the draft's id.
pub fn publish(api: web.Client, draft: Draft) -> Text {
  draft_id = json.parse(send(api, "POST", "/drafts", json.encode(draft))).at("id").text()
  _ = send(api, "POST", "/drafts/{draft_id}/publish?revision=1")
  draft_id
}

pub fn timed<T, E>(what: Literal, step: fn() -> T fails E) -> T {
  began = Clock.monotonic()
  result = step()
  Console.print("{what}: {(Clock.monotonic() - began).ms()} ms")
  result
}

pub fn promptly<E>(what: Literal, ask: fn() -> List<u8> fails E) -> List<u8> {
  began = Clock.monotonic()
  reply = timed(what, ask)
  verify(Clock.monotonic() - began <= 10s, "the reply comes within 10 seconds")
  reply
}

pub fn verify(holds: Bool, what: Literal) {
  if not holds { panic("expected that {what}") }
}
