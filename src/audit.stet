// Answers a user's list of installed packages with the advisories and updates that apply.
import json { Json }
import ./catalog { BuildId, Catalog, Name, Release }
import ./family { Family }
import ./lineage { Status }
import ./releases
import ./updates { Assessment }

// These aren't Names, so that one odd local package doesn't get a whole list refused.
pub data Installed is Json { package: Text, version: Text }

// `unknown` says nothing of a build's safety. It's also the answer for one that isn't released.
pub type Verdict = affected | clear | unknown

pub data Update is Json { version: Text, fixes: List<Int>, leaves: List<Int> }

pub data Finding {
  package: Text,
  version: Text,
  status: Verdict,
  advisories: List<Int> = [],
  update: Update? = none,
}

pub Finding is Json { writes_null = true }

// Returns a finding for each item, in the same order.
pub fn audit(catalog: Catalog, branch: Str, installed: [Installed]) -> List<Finding> {
  var findings = installed.map(item => {
    Finding { package: item.package, version: item.version, status: :unknown }
  })

  // Several versions of one package, such as a kernel, share the work of reading its history.
  var known = Map<Text, List<(Size, BuildId)>>()
  for at, item in installed {
    id = public_build(catalog, item) else continue
    known.get_or_insert(item.package, []).push((at, id))
  }

  for package, items in known {
    history = History.read(catalog, branch, package, items.map(((_, id)) => id))
    for (at, id) in items { findings[at] = history.finding(id) }
  }

  findings
}

fn public_build(catalog: Catalog, item: Installed) -> BuildId? {
  id = BuildId { package: try Name.of(item.package), version: try Name.of(item.version) }
  if releases.is_public(catalog, id) { id } else { none }
}

// One package's installed builds and its releases to one branch, under each published advisory
// whose flaw entered any of their sources.
type History {
  family: Family,
  released: List<(BuildId, Release)>,  // Newest first.
  numbers: List<Int>,                  // The advisories, in order.
  assessment: Assessment,              // Has the statuses under each of those.
}

fn History.read(catalog: Catalog, branch: Str, package: Str, installed: [BuildId]) -> History {
  released = releases.newest_first(catalog, branch, package)
  family = Family.of(catalog, released.map(((id, _)) => id) + installed)

  var found = Set<Int>()
  for id in family.ids {
    found.extend(catalog.published.all_with_key(it => it.introduced, id).keys())
  }

  numbers = found.keys().sorted()
  statuses = numbers.map(number => {
    flaw = catalog.published.read(number, row => family.flaw(row.advisory))
    family.lineage.statuses(flaw else panic("an index names no advisory"))
  })

  assessment = Assessment(family.ids.size, statuses)
  History { family, released, numbers, assessment }
}

fn History.finding(self, id: BuildId) -> Finding {
  installed = @family.position(id)
  advisories = @numbers_where(flaw => flaw[installed] is :affected)
  update = @assessment.choose(installed, @candidates(id)).map(chosen => Update {
    version: @family.ids[chosen].version,
    fixes: @numbers_where(flaw => flaw[installed] is :affected and flaw[chosen] is not :affected),
    leaves: @numbers_where(flaw => flaw[chosen] is :affected),
  })

  status: Verdict = if advisories.is_empty() { :clear } else { :affected }
  Finding { package: id.package, version: id.version, status, advisories, update }
}

fn History.numbers_where(self, matches: fn([Status]) -> Bool) -> List<Int> {
  var numbers = List<Int>()
  for at, flaw in @assessment.statuses {
    if matches(flaw) { numbers.push(@numbers[at]) }
  }

  numbers
}

// Returns the builds on offer that the installed one may move to, newest first.
fn History.candidates(self, installed: BuildId) -> List<Size> {
  on_offer = @released.filter(((_, release)) => not release.is_withdrawn)
  (_, own) = @released.first_where(((id, _)) => id == installed) else {
    // It came from another branch, so only descent can show that a build here is newer.
    is_descendant = @family.lineage.descendants(@family.position(installed))
    return on_offer.map(((id, _)) => @family.position(id)).filter(at => is_descendant[at])
  }

  // From a withdrawn build, the way forward may be back.
  on_offer
    .filter(((_, release)) => own.is_withdrawn or release.turn > own.turn)
    .map(((id, _)) => @family.position(id))
}
