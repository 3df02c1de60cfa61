// Runs the built server with a whole distribution's data, and sends each route its largest request.
// Tests of behavior, races and failures are in src/.
import json
import web
import ./support/api { Build, Draft, Id, announce, id, send, serve, ship, verify }
import ./support/distribution { build, chain, check }
import ./support/timing { timed }

const package_count = 20_000  // Each has five builds, and every tenth bundles zlib.
const kernel_builds = 2_000   // Each but the first fixes one advisory.
const critical_fix = 1_000    // The kernel that fixes the only critical one.
const batch_size = 1_000

fn distribution() -> List<Build> {
  var builds = chain("zlib", 2) + chain("kernel", kernel_builds)
  for number in 0..package_count {
    var own = chain("p{number}", 5)
    if number % 10 == 0 {
      own[0].bundles = [id("zlib", 0)]
      own[4].bundles = [id("zlib", 1)]
    }

    builds.append(own)
  }

  builds + [build("suite", 0, List.filled_by(5_000, n => id("p{n}", 0)))]
}

fn load(client: web.Client) {
  ship(client, distribution())
  for version in 1..kernel_builds {
    severity = if version == critical_fix { "critical" } else { "high" }
    _ = announce(client, Draft {
      severity,
      introduced: [id("kernel", 0)],
      fixed: [id("kernel", version)],
    })
  }
}

fn send_largest_staff_requests(client: web.Client) {
  corrections = chain("kernel", kernel_builds)[kernel_builds - batch_size..]
  _ = send(client, "POST", "/builds", json.object().put("corrections", corrections).finish())

  last_builds = List.filled_by(batch_size, n => id("p{n * 10 + 1}", 4))
  _ = send(
    client,
    "POST",
    "/branches/stable/withdrawals",
    json.object().put("builds", last_builds).finish(),
  )
  first_builds = List.filled_by(batch_size, n => id("p{n * 10 + 1}", 0))
  _ = announce(client, Draft {
    description: "x".repeat(20_000),
    introduced: first_builds,
    fixed: last_builds,
  })

  zlib = announce(client, Draft { introduced: [id("zlib", 0)], fixed: [id("zlib", 1)] })
  status = json.parse(send(client, "GET", "{zlib}/status"))
  verify(
    status.at("builds").items().count() == 2 + package_count / 10 * 5 + 1,
    "every copy is found",
  )
  verify(status.at("branches").item(0).at("lacks_fix").bool(), "the suite lacks a fix")
  _ = send(client, "GET", "/drafts?limit=200")
  _ = send(client, "GET", "/advisories/{kernel_builds + 1}")
}

// Returns 100 kernels, and the first build of each of the first packages.
fn machine(size: Size) -> List<Id> {
  List.filled_by(size, n => if n < 100 { id("kernel", n) } else { id("p{n - 100}", 0) })
}

fn check_machine(client: web.Client, size: Size) -> List<u8> {
  reply = check(client, machine(size))

  packages = json.parse(reply).at("packages")
  kernel_update = packages.item(0).at("update")
  verify(
    kernel_update.at("version").text() == "{kernel_builds - 1}",
    "the last kernel is suggested",
  )
  verify(kernel_update.at("fixes").items().count() == kernel_builds - 1, "it fixes every flaw")
  verify(packages.item(100).at("update").at("version").text() == "4", "a copy's fix is suggested")
  verify(packages.item(101).at("status").text() == "affected", "a withdrawn fix leaves its flaw")
  verify(packages.item(102).at("status").text() == "clear", "other packages are clear")
  reply
}

fn check_for_critical_flaws(client: web.Client, size: Size) {
  report = json.parse(check(client, machine(size), "critical"))
  verify(report.at("advisories").items().count() == 1, "only the critical advisory is shown")

  packages = report.at("packages")
  fixes = packages.item(0).at("update").at("fixes").decode<List<Int>>()
  verify(fixes == [critical_fix], "the kernel's update is for the critical flaw")
  verify(packages.item(100).at("status").text() == "affected", "a lesser flaw still affects a copy")
  verify(packages.item(100).at("update").at("version").opt_text() is none, "that earns no update")
}

// Returns the answer to the largest check.
fn load_and_check(public: web.Client, staff: web.Client) -> List<u8> {
  timed("loading", () => load(staff))
  timed("the largest staff requests", () => send_largest_staff_requests(staff))
  _ = check_machine(public, 3_000)
  answer = check_machine(public, 20_000)
  check_for_critical_flaws(public, 20_000)
  answer
}

fn main() {
  before = serve("distribution", :by_a_crash, load_and_check)
  after = serve("distribution", :cleanly, (public, _) => check_machine(public, 20_000))
  verify(after == before, "the answer is the same after a crash")
}
