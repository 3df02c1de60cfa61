// Short ways to fill the built server with many packages, and to read what it says of them.
import json
import web
import ./api { Build, Draft, Id, chain, check_on_stable, id, promptly, publish, ship }

pub fn names(prefix: Str, count: Size) -> List<Text> { List.filled_by(count, n => "{prefix}{n}") }

pub fn version_of_each(packages: [Text], version: Int) -> List<Id> {
  packages.map(package => id(package, version))
}

pub fn ship_chains(staff: web.Client, packages: [Text], builds_of_each: Size) {
  ship(staff, packages.flat_map(package => chain(package, builds_of_each)))
}

// It derives from the version before, unless it's version 0.
pub fn bundling(package: Str, version: Int, bundles: List<Id>) -> Build {
  parents: List<Id> = if version == 0 { [] } else { [id(package, version - 1)] }
  Build { package, version: "{version}", parents, bundles }
}

// Publishes a flaw that entered each package's version 0, and was fixed in its 15.
pub fn announce_flaws(staff: web.Client, packages: [Text]) {
  for package in packages {
    _ = publish(staff, Draft { introduced: [id(package, 0)], fixed: [id(package, 15)] })
  }
}

pub fn check(public: web.Client, installed: [Id], min_severity: Str? = none) -> List<u8> {
  promptly("  a check", () => check_on_stable(public, installed, min_severity))
}

pub fn statuses(reply: [u8]) -> List<Text> {
  json.parse(reply).at("packages").items().map(finding => finding.at("status").text())
}
