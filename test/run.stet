// Runs the built server with a whole distribution's data, and sends each route its largest request.
// Tests of behavior, races and failures are in src/.
import exec
import json { Json }
import settings
import web

const package_count = 20_000  // Each has five builds, and every tenth bundles zlib.
const kernel_builds = 2_000   // Each but the first fixes one advisory.
const batch_size = 1_000

data Id is Json { package: Text, version: Text }
data Build is Json { package: Text, version: Text, parents: List<Id>, bundles: List<Id> = [] }

data Draft {
  title: Text = "Flaw",
  description: Text = "",
  severity: Text = "high",
  introduced: List<Id>,
  fixed: List<Id>,
  embargo_ends: Text? = none,
}

Draft is Json { writes_null = true }

fn id(package: Str, version: Int) -> Id { Id { package, version: "{version}" } }

// Returns builds 0 to count - 1 of a package, each of which derives from the one before.
fn chain(package: Str, count: Size) -> List<Build> {
  List.filled_by(count, version => {
    parents: List<Id> = if version == 0 { [] } else { [id(package, version - 1)] }
    Build { package, version: "{version}", parents }
  })
}

fn distribution() -> List<Build> {
  var builds = chain("zlib", 2) + chain("kernel", kernel_builds)
  for number in 0..package_count {
    var own = chain("p{number}", 5)
    if number % 10 == 0 {
      own[0].bundles = [id("zlib", 0)]
      own[4].bundles = [id("zlib", 1)]
    }

    builds.append(own)
  }

  builds + [Build { ..chain("suite", 1)[0], bundles: List.filled_by(5_000, n => id("p{n}", 0)) }]
}

// Starts the server, and waits until it says that it's ready.
fn start() -> exec.Child {
  program = settings.program("PROGRAM") else panic("PROGRAM isn't set")
  options = exec.Start {
    output: :pipe,
    overrides: exec.any_environment(),
    settings: [
      exec.EnvVar { name: "ADMIN_NAME", value: "root" },
      exec.EnvVar { name: "ADMIN_PASSWORD", value: "a long password" },
    ],
  }

  :started(server) = exec.start(program, options) else panic("the server didn't start")
  if Exec.stream(server, :output)?.next() is none { panic("the server didn't start") }
  server
}

// Fails unless the reply is a 2xx.
fn send(api: web.Client, method: Str, path: Url, body: Str = "") -> List<u8> {
  content: web.Body = if body.is_empty() { :empty } else { :bytes("application/json", body.bytes) }
  api.request(path, web.Request { method, body: content, max_body: 64 << 20 }).body
}

// Returns the draft's id.
fn publish(api: web.Client, draft: Draft) -> Text {
  draft_id = json.parse(send(api, "POST", "/drafts", json.encode(draft))).at("id").text()
  _ = send(api, "POST", "/drafts/{draft_id}/publish?revision=1")
  draft_id
}

fn timed<T, E>(what: Literal, step: fn() -> T fails E) -> T {
  began = Clock.monotonic()
  result = step()
  Console.print("{what}: {(Clock.monotonic() - began).ms()} ms")
  result
}

fn verify(holds: Bool, what: Literal) {
  if not holds { panic("expected that {what}") }
}

fn load(api: web.Client) {
  _ = send(api, "PUT", "/branches/stable", `{"supported":true}`)
  for batch in distribution().chunks(batch_size) {
    ids = batch.map(build => Id { package: build.package, version: build.version })
    _ = send(api, "POST", "/builds", json.object().put("builds", batch).finish())
    _ = send(api, "POST", "/branches/stable/releases", json.object().put("builds", ids).finish())
  }

  for version in 1..kernel_builds {
    _ = publish(api, Draft { introduced: [id("kernel", 0)], fixed: [id("kernel", version)] })
  }
}

fn send_largest_staff_requests(api: web.Client) {
  corrections = chain("kernel", kernel_builds)[kernel_builds - batch_size..]
  _ = send(api, "POST", "/builds", json.object().put("corrections", corrections).finish())

  last_builds = List.filled_by(batch_size, n => id("p{n * 10 + 1}", 4))
  _ = send(
    api,
    "POST",
    "/branches/stable/withdrawals",
    json.object().put("builds", last_builds).finish(),
  )
  first_builds = List.filled_by(batch_size, n => id("p{n * 10 + 1}", 0))
  _ = publish(api, Draft {
    description: "x".repeat(20_000),
    introduced: first_builds,
    fixed: last_builds,
  })

  zlib = publish(api, Draft { introduced: [id("zlib", 0)], fixed: [id("zlib", 1)] })
  status = json.parse(send(api, "GET", "/drafts/{zlib}/status"))
  verify(
    status.at("builds").items().count() == 2 + package_count / 10 * 5 + 1,
    "every copy is found",
  )
  verify(status.at("branches").item(0).at("lacks_fix").bool(), "the suite lacks a fix")
  _ = send(api, "GET", "/drafts?limit=200")
  _ = send(api, "GET", "/advisories/{kernel_builds + 1}")
}

// Checks 100 kernels, and the first build of each of the first packages.
fn check_machine(api: web.Client, size: Size) -> List<u8> {
  installed = List.filled_by(size, n => if n < 100 { id("kernel", n) } else { id("p{n - 100}", 0) })
  body = json.object().put("branch", "stable").put("installed", installed).finish()
  reply = send(api, "POST", "/check", body)

  packages = json.parse(reply).at("packages")
  kernel_update = packages.item(0).at("update")
  verify(
    kernel_update.at("version").text() == "{kernel_builds - 1}",
    "the last kernel is suggested",
  )
  verify(kernel_update.at("fixes").items().count() == kernel_builds - 1, "it fixes every flaw")
  verify(packages.item(100).at("update").at("version").text() == "4", "a copy's fix is suggested")
  verify(packages.item(101).at("status").text() == "affected", "a withdrawn fix leaves its flaw")
  verify(packages.item(102).at("status").text() == "clear", "other packages are clear")
  reply
}

fn main() {
  url = settings.url("URL") else panic("URL isn't set")
  public = web.Client { site: web.site(url) }
  var server = start()
  login = send(public, "POST", "/login", `{"name":"root","password":"a long password"}`)
  staff = web.Client {
    site: web.site(url),
    auth: web.bearer_from_secret(json.parse(login).at("token").text(), url),
  }

  timed("loading", () => load(staff))
  timed("the largest staff requests", () => send_largest_staff_requests(staff))
  _ = timed("a check of 3,000 builds", () => check_machine(public, 3_000))
  before = timed("a check of 20,000 builds", () => check_machine(public, 20_000))

  _ = exec.stop(server, :kill, 0s)
  server = timed("restarting", start)
  verify(check_machine(public, 20_000) == before, "the answer is the same after a crash")
  verify(exec.stop(server, :term, 10s) is :exited(0), "the server stops cleanly")
}
