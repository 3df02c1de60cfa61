// What the scripts use to start the built server and to call it.
import exec
import json { Json }
import settings
import web

pub data Id is Json { package: Text, version: Text }

pub data Build is Json {
  package: Text,
  version: Text,
  parents: List<Id>,
  bundles: List<Id> = [],
  drops: List<Text> = [],
}

pub fn Build.id(self) -> Id { Id { package: @package, version: @version } }

pub data Entry is Json { branch: Text, package: Text, version: Text }

pub data Draft {
  title: Text = "Flaw",
  description: Text = "",
  severity: Text = "high",
  introduced: List<Id>,
  fixed: List<Id>,
  embargo_ends: Text? = none,
  staged: List<Entry> = [],
}

pub Draft is Json { writes_null = true }

pub fn id(package: Str, version: Int) -> Id { Id { package, version: "{version}" } }

// Runs a case on a server that has no data yet.
pub fn afresh<E>(name: Setting, case: fn(web.Client, web.Client) fails E) {
  serve(name, :cleanly, case)
}

pub type Ending = cleanly | by_a_crash

// Runs a case on a folder of data, as the public and as an admin, and then stops the server.
pub fn serve<T: Owned, E>(
  folder: Setting,
  ending: Ending,
  case: fn(web.Client, web.Client) -> T fails E,
) -> T {
  Console.print(folder)
  var server = start(folder)
  result = case(anyone(), admin())
  match ending {
    :cleanly => verify(exec.stop(server, :term, 10s) is :exited(0), "the server stops cleanly")
    :by_a_crash => _ = exec.stop(server, :kill, 0s)
  }

  result
}

// Starts the server on a folder of data, and waits until it says that it's ready.
fn start(folder: Setting) -> exec.Child {
  program = settings.program("PROGRAM") else panic("PROGRAM isn't set")
  options = exec.Start {
    output: :pipe,
    overrides: exec.any_environment(),
    settings: [
      exec.EnvVar { name: "ADMIN_NAME", value: "root" },
      exec.EnvVar { name: "ADMIN_PASSWORD", value: "a long password" },
      exec.EnvVar { name: "DATA", value: folder },
    ],
  }

  :started(server) = exec.start(program, options) else panic("the server didn't start")
  if Exec.stream(server, :output)?.next() is none { panic("the server didn't start") }
  server
}

// Fails unless the reply is a 2xx.
pub fn send(api: web.Client, method: Str, path: Url, body: Str = "") -> List<u8> {
  content: web.Body = if body.is_empty() { :empty } else { :bytes("application/json", body.bytes) }
  api.request(path, web.Request { method, body: content, max_body: 64 << 20 }).body
}

fn anyone() -> web.Client { web.Client { site: web.site(address()) } }

fn admin() -> web.Client {
  login = send(anyone(), "POST", "/login", `{"name":"root","password":"a long password"}`)
  token = json.parse(login).at("token").text()
  web.Client { site: web.site(address()), auth: web.bearer_from_secret(token, address()) }
}

fn address() -> Url { settings.url("URL") else panic("URL isn't set") }

pub fn record(api: web.Client, builds: [Build], batch_size: Size = 1_000) {
  for batch in builds.chunks(batch_size) {
    _ = send(api, "POST", "/builds", json.object().put("builds", batch).finish())
  }
}

// This also adds the branch.
pub fn release(api: web.Client, ids: [Id], branch: Str = "stable", supported: Bool = true) {
  _ = send(api, "PUT", "/branches/{branch}", json.object().put("supported", supported).finish())
  for batch in ids.chunks(1_000) {
    _ = send(
      api,
      "POST",
      "/branches/{branch}/releases",
      json.object().put("builds", batch).finish(),
    )
  }
}

// Records the builds, and releases them to stable.
pub fn ship(api: web.Client, builds: [Build], batch_size: Size = 1_000) {
  record(api, builds, batch_size)
  release(api, builds.map(build => build.id()))
}

// Returns the draft's path.
pub fn create(api: web.Client, draft: Draft) -> Url {
  "/drafts/{json.parse(send(api, "POST", "/drafts", json.encode(draft))).at("id").text()}"
}

// Returns the advisory's number.
pub fn publish(api: web.Client, draft: Url) -> Int {
  json.parse(send(api, "POST", "{draft}/publish?revision=1")).at("advisory").int()
}

// Creates a draft and publishes it, and returns its path.
pub fn announce(api: web.Client, draft: Draft) -> Url {
  path = create(api, draft)
  _ = publish(api, path)
  path
}

pub fn verify(holds: Bool, what: Literal) {
  if not holds { panic("expected that {what}") }
}
