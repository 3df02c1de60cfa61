// The fixes that a draft holds back, to be released when it's published.
import error
import json { Json }
import ./catalog { BuildId, Catalog, Name, unknown_branch, unknown_build }

// A build, and the branch that it's meant for.
pub data Staged { branch: Name, package: Name, version: Name }
pub Staged is Json

pub fn Staged.id(self) -> BuildId { BuildId { package: @package, version: @version } }

// For entries that came from a request.
pub fn check_entries(catalog: Catalog, staged: [Staged]) {
  var places = Set<(Name, Name)>()
  for at, entry in staged {
    if not catalog.branches.has(entry.branch) { refuse(at, unknown_branch()) }
    if not catalog.builds.has(entry.id()) { refuse(at, unknown_build()) }
    if places.has((entry.branch, entry.package)) {
      refuse(
        at,
        error.new(422, "that package is already staged for that branch", code: "duplicate"),
      )
    }

    places.add((entry.branch, entry.package))
  }
}

fn refuse(at: Size, take why: error.Error) { fail error.with_field(why, "staged[{at}]") }
