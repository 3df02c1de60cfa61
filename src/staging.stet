// The fixes that a draft holds back. readiness.stet judges them, and rollout.stet releases them
// when the draft is published.
import error
import json { Json }
import ./advisory { Advisory }
import ./catalog { BuildId, Catalog, Name, unknown_branch, unknown_build }

// A build, and the branch that it's meant for.
pub data Staged { branch: Name, package: Name, version: Name }
pub Staged is Json

pub fn Staged.id(self) -> BuildId { BuildId { package: @package, version: @version } }

pub fn Staged.is_for(self, branch: Str, id: BuildId) -> Bool {
  @branch == branch and @package == id.package and @version == id.version
}

// What a draft would publish. `own` is the number that it's published under, if it is, whose words
// it would replace.
pub data Plan { advisory: Advisory, own: Int?, staged: List<Staged> }

// For entries that came from a request.
pub fn check_entries(catalog: Catalog, staged: [Staged]) {
  var places = Set<(Name, Name)>()
  for at, entry in staged {
    if not catalog.branches.has(entry.branch) { refuse_entry(at, unknown_branch()) }
    if not catalog.builds.has(entry.id()) { refuse_entry(at, unknown_build()) }
    if places.has((entry.branch, entry.package)) {
      refuse_entry(
        at,
        error.new(422, "that package is already staged for that branch", code: "duplicate"),
      )
    }

    places.add((entry.branch, entry.package))
  }
}

pub fn refuse_entry(at: Size, take why: error.Error) { fail error.with_field(why, "staged[{at}]") }
