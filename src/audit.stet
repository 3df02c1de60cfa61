// Answers a user's list of installed packages with the advisories and updates that apply.
part proofs/audit

import bitset { BitSet }
import json { Json }
import ./advisory { Severity }
import ./batching { Batch, Batches, Item, Released, has_item_at }
import ./catalog { BuildId, Catalog, Name }
import ./family { Family }
import ./meaning { applies, helps, is_listed, is_released, is_serious, may_move }
import ./releases
import ./survey { PublishedFlaws }
import ./updates

// These aren't Names, so that one odd local package doesn't get a whole list refused.
pub data Installed is Json { package: Text, version: Text }

// `unknown` says nothing of a build's safety. It's also the answer for one that isn't released.
pub type Verdict = affected | clear | unknown

pub data Update is Json { version: Text, fixes: List<Int>, leaves: List<Int> }

pub data Finding {
  package: Text,
  version: Text,
  status: Verdict,
  advisories: List<Int> = [],
  update: Update? = none,
}

pub Finding is Json { writes_null = true }

// Whether this is the right answer for an item. One that isn't released is just echoed as unknown.
pub spec fn Finding.answers(
  self,
  catalog: Catalog,
  branch: Str,
  min_severity: Severity,
  item: Installed,
) -> Bool {
  if item.is_known(catalog) {
    every id: BuildId {
      if item.names(id) { @is_about(catalog, branch, min_severity, id) }
    }
  } else {
    @is_blank_for(item)
  }
}

spec fn Installed.names(self, id: BuildId) -> Bool {
  id.package == @package and id.version == @version
}

spec fn Installed.is_known(self, catalog: Catalog) -> Bool {
  any id: BuildId { @names(id) and is_released(catalog, id) }
}

spec fn Finding.is_blank_for(self, item: Installed) -> Bool {
  @package == item.package
    and @version == item.version
    and @status is :unknown
    and @advisories.size == 0
    and @update is none
}

// Whether this is the truth about a build that the service knows. Its status goes by every flaw.
spec fn Finding.is_about(
  self,
  catalog: Catalog,
  branch: Str,
  min_severity: Severity,
  id: BuildId,
) -> Bool {
  @package == id.package
    and @version == id.version
    and (every number: Int {
      @advisories.has(number) == is_listed(catalog, min_severity, number, id)
    })
    and @status is not :unknown
    and (@status is :affected) == (any number: Int { applies(catalog, number, id) })
    and is_update_for(catalog, branch, min_severity, id, @update)
}

// An update names a build that helps, and there's none only if no build would.
spec fn is_update_for(
  catalog: Catalog,
  branch: Str,
  min_severity: Severity,
  installed: BuildId,
  update: Update?,
) -> Bool {
  match update {
    some(it) => any id: BuildId {
      may_move(catalog, branch, installed, id)
        and helps(catalog, min_severity, installed, id)
        and it.describes(catalog, min_severity, installed, id)
    }
    none => every id: BuildId {
      not (may_move(catalog, branch, installed, id) and helps(catalog, min_severity, installed, id))
    }
  }
}

spec fn Update.describes(
  self,
  catalog: Catalog,
  min_severity: Severity,
  installed: BuildId,
  id: BuildId,
) -> Bool {
  @version == id.version and every number: Int {
    @leaves.has(number) == is_listed(catalog, min_severity, number, id)
      and @fixes.has(number)
        == (is_listed(catalog, min_severity, number, installed)
          and not applies(catalog, number, id))
  }
}

// Returns a finding for each item, in the same order.
pub fn audit(
  catalog: Catalog,
  branch: Str,
  min_severity: Severity,
  installed: [Installed],
) -> List<Finding> {
  claim result.size == installed.size
  claim every at, item in installed { result[at].answers(catalog, branch, min_severity, item) }

  var findings = installed.map(item => {
    Finding { package: item.package, version: item.version, status: :unknown }
  })

  known = installed.map(item => public_build(catalog, item))
  for batch in Batches(catalog, branch, known) {
    invariant every item in _rest.waiting { item.is_of(known) }
    invariant findings.size == installed.size and every at, item in installed {
      findings[at].answers(catalog, branch, min_severity, item) or has_item_at(_rest.waiting, at)
    }

    Batch { items, family: builds, released } = take batch
    auditor = Auditor.of(catalog, branch, min_severity, builds, released, items)
    spec later = _rest.waiting
    for done, next in items {
      invariant findings.size == installed.size and every at, item in installed {
        findings[at].answers(catalog, branch, min_severity, item)
          or has_item_at(items[done..], at)
          or has_item_at(later, at)
      }

      findings[next.at] = auditor.finding(next.id)
    }
  }

  findings
}

// Asking about fewer flaws never makes a build look any safer.
pub proof fn min_severity_changes_no_status(
  catalog: Catalog,
  branch: Str,
  one: Severity,
  other: Severity,
  installed: [Installed],
) {
  claim if audit(catalog, branch, one, installed) returns first {
    if audit(catalog, branch, other, installed) returns second {
      every at in 0..installed.size { first[at].status == second[at].status }
    }
  }
}

fn public_build(catalog: Catalog, item: Installed) -> BuildId? {
  claim if result is some(id) {
    item.names(id) and is_released(catalog, id)
  } else {
    not item.is_known(catalog)
  }

  id = BuildId { package: try Name.of(item.package), version: try Name.of(item.version) }
  if releases.is_public(catalog, id) { id } else { none }
}

// Answers a check for one batch of its builds.
type Auditor {
  // Of the installed builds and their packages' releases. The less severe flaws are here too, since
  // they count for a build's status and for an update's safety.
  flaws: PublishedFlaws,
  serious: BitSet,  // The places of those that the check asks about.
  released: Released,
  branch: Str,
  min_severity: Severity,
}
  claim batching.are_releases_to(@flaws.catalog, @branch, @released)
  claim every k, number in @flaws.numbers {
    @serious.has(k) == is_serious(@flaws.catalog, @min_severity, number)
  }

fn Auditor.of(
  catalog: Catalog,
  branch: Str,
  min_severity: Severity,
  take builds: Family,
  take released: Released,
  items: [Item],
) -> Auditor {
  proved require builds.mirrors(catalog) and batching.are_releases_to(catalog, branch, released)
  claim identical(result.flaws.catalog, catalog) and result.branch == branch
  claim result.min_severity == min_severity

  var ids = items.map(item => item.id)
  for _, listed in released { ids.append(listed.map(((id, _)) => id)) }
  flaws = PublishedFlaws.of(catalog, builds, ids)

  var serious = BitSet()
  for k, number in flaws.numbers {
    if severity_of(catalog, number).is_at_least(min_severity) { serious.add(k) }
  }

  Auditor { flaws, serious, released, branch, min_severity }
}

fn severity_of(catalog: Catalog, number: Int) -> Severity {
  catalog.published.read(number, row => row.advisory.severity)
    else panic("an index names no advisory")
}

fn Auditor.finding(self, id: BuildId) -> Finding {
  claim result.is_about(@flaws.catalog, @branch, @min_severity, id)

  advisories = @listed(id)
  status: Verdict = if @flaws.survey.flaws_in(id).first_from(0) is none {
    :clear
  } else {
    :affected
  }

  update = if advisories.is_empty() { none } else { @update(id) }
  Finding { package: id.package, version: id.version, status, advisories, update }
}

fn Auditor.update(self, id: BuildId) -> Update? {
  claim is_update_for(@flaws.catalog, @branch, @min_severity, id, result)

  installed = @flaws.survey.flaws_in(id)
  candidates = @candidates(id)
  offered = candidates.map(candidate => @flaws.survey.flaws_in(candidate))
  prove every at, candidate in candidates {
    updates.helps(@serious, installed, offered[at])
      == helps(@flaws.catalog, @min_severity, id, candidate)
  } by {
    helps_alike(self, id, installed, candidate, offered[at])
  }

  chosen = candidates[try updates.choose(@serious, installed, offered)]
  Update { version: chosen.version, fixes: @listed(id, not_in: chosen), leaves: @listed(chosen) }
}

// Returns the serious advisories that apply to one build, less any that apply to another.
fn Auditor.listed(self, id: BuildId, not_in: BuildId? = none) -> List<Int> {
  claim every number: Int {
    result.has(number)
      == (is_listed(@flaws.catalog, @min_severity, number, id)
        and not (not_in is some(other) and applies(@flaws.catalog, number, other)))
  }

  @flaws.numbers_of(id, not_in, among: @serious)
}

// Returns the builds on offer that the installed one may move to, newest first.
fn Auditor.candidates(self, installed: BuildId) -> List<BuildId> {
  claim every id: BuildId {
    result.has(id) == may_move(@flaws.catalog, @branch, installed, id)
  }

  released = @released.get(installed.package) else panic("the package isn't in the batch")
  on_offer = released.filter(((_, release)) => not release.is_withdrawn)
  (_, own) = released.first_where(((id, _)) => id == installed) else {
    // It came from another branch, so only descent can show that a build here is newer.
    return @flaws.family.descendants(installed, on_offer.map(((id, _)) => id), @flaws.catalog)
  }

  // From a withdrawn build, the way forward may be back.
  on_offer
    .filter(((_, release)) => own.is_withdrawn or release.turn > own.turn)
    .map(((id, _)) => id)
}
