// Short ways to fill the built server with many packages, and to read what it says of them.
import json
import web
import ./api { Build, Draft, Entry, Id, announce, id, send, ship }
import ./timing { promptly }

pub fn names(prefix: Str, count: Size) -> List<Text> { List.filled_by(count, n => "{prefix}{n}") }

pub fn version_of_each(packages: [Text], version: Int) -> List<Id> {
  packages.map(package => id(package, version))
}

pub fn ship_chains(staff: web.Client, packages: [Text], builds_of_each: Size) {
  ship(staff, packages.flat_map(package => chain(package, builds_of_each)))
}

// It derives from the version before, unless it's version 0.
pub fn build(package: Str, version: Int, bundles: List<Id> = []) -> Build {
  parents: List<Id> = if version == 0 { [] } else { [id(package, version - 1)] }
  Build { package, version: "{version}", parents, bundles }
}

// Returns builds 0 to count - 1 of a package.
pub fn chain(package: Str, count: Size) -> List<Build> {
  List.filled_by(count, version => build(package, version))
}

pub fn for_stable(ids: [Id]) -> List<Entry> {
  ids.map(it => Entry { branch: "stable", package: it.package, version: it.version })
}

// Publishes a flaw that entered each package's version 0, and was fixed in its 15.
pub fn announce_flaws(staff: web.Client, packages: [Text]) {
  for package in packages {
    _ = announce(staff, Draft { introduced: [id(package, 0)], fixed: [id(package, 15)] })
  }
}

// The builds are checked on stable.
pub fn check(public: web.Client, installed: [Id], min_severity: Str? = none) -> List<u8> {
  var body = json.object().put("branch", "stable").put("installed", installed)
  if min_severity is some(severity) { body = body.put("min_severity", severity) }
  sent = body.finish()
  promptly("a check", () => send(public, "POST", "/check", sent))
}

pub fn statuses(reply: [u8]) -> List<Text> {
  json.parse(reply).at("packages").items().map(finding => finding.at("status").text())
}

// Returns the status, the advisories and the update of one build, as JSON.
pub fn finding(public: web.Client, installed: Id) -> Text {
  described(json.parse(check(public, [installed])).at("packages").item(0))
}

pub fn described(finding: json.Node) -> Text {
  "{finding.at("status").text()} {finding.at("advisories").json()} {finding.at("update").json()}"
}

// Returns the list of 1 to `last`, as JSON.
pub fn numbers_to(last: Size) -> Text { json.encode(List.filled_by(last, n => n + 1)) }

// Returns the state of each staged entry, followed by any advisories that it adds.
pub fn states(staff: web.Client, draft: Url) -> List<Text> {
  status = json.parse(promptly("the status", () => send(staff, "GET", "{draft}/status")))
  status.at("staged").items().map(entry => {
    state = entry.at("state").text()
    if state == "adds_flaw" { "{state} {entry.at("advisories").json()}" } else { state }
  })
}

pub fn list_drafts(staff: web.Client, path: Url = "/drafts?limit=200") -> json.Doc {
  json.parse(promptly("the list of drafts", () => send(staff, "GET", path)))
}

// Returns the branches that lack each draft's fix now and after publishing, and whether it's
// blocked.
pub fn outlooks(page: json.Doc) -> List<Text> {
  page.at("drafts").items().map(draft => {
    fields = ["branches_lacking_fix", "branches_not_ready", "blocked"]
    fields.map(field => "{draft.at(field).json()}").join(" ")
  })
}
