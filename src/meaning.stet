// What the stored records say of a build, written for claims to use. None of this runs, and it
// calls nothing of the service's, so that a slip in the code can't change it too.
import ./advisory { Advisory, Severity }
import ./catalog { Build, BuildId, Catalog }
import ./lineage { Status }

pub spec fn is_affected(catalog: Catalog, advisory: Advisory, id: BuildId) -> Bool {
  any depth: Size { carries(catalog, advisory, id, [], depth) }
}

// Whether a build has the flaw anywhere but in its copies of the `replaced` packages, looking at
// chains of up to `depth` builds.
pub spec fn carries(
  catalog: Catalog,
  advisory: Advisory,
  id: BuildId,
  replaced: [Text],
  depth: Int,
) -> Bool {
  decreases depth

  if depth <= 0 or advisory.is_retracted or advisory.fixed.has(id) { return false }
  build = catalog.builds.row(id) else return false
  advisory.introduced.has(id)
    or (any bundled in build.bundles {
      not replaced.has(bundled.package) and carries(catalog, advisory, bundled, [], depth - 1)
    })
    or (any parent in build.parents {
      carries(catalog, advisory, parent, replaced + replaced_by(build), depth - 1)
    })
}

// The packages whose inherited copies a build doesn't keep.
pub spec fn replaced_by(build: Build) -> [Text] {
  build.drops.map(package => Text(package)) + build.bundles.map(bundled => Text(bundled.package))
}

// The harm that those definitions must rule out. Down any line of descent from where a flaw
// entered, only naming a build as fixed clears it: no import, drop or version number does.
pub proof fn descent_never_clears(catalog: Catalog, advisory: Advisory, line: List<BuildId>) {
  require is_unfixed_descent(catalog, advisory, line)
  claim is_affected(catalog, advisory, line[line.size - 1])

  descent_carries(catalog, advisory, line, line.size - 1, [])
}

spec fn is_unfixed_descent(catalog: Catalog, advisory: Advisory, line: [BuildId]) -> Bool {
  line.size > 0
    and advisory.introduced.has(line[0])
    and not advisory.is_retracted
    and every i, id in line {
      catalog.builds.row(id) is some(build)
        and not advisory.fixed.has(id)
        and (i == 0 or build.parents.has(line[i - 1]))
    }
}

proof fn descent_carries(
  catalog: Catalog,
  advisory: Advisory,
  line: [BuildId],
  at: Int,
  replaced: [Text],
) {
  require is_unfixed_descent(catalog, advisory, line) and 0 <= at < line.size
  claim carries(catalog, advisory, line[at], replaced, at + 1)
  decreases at

  if at > 0 and catalog.builds.row(line[at]) is some(build) {
    descent_carries(catalog, advisory, line, at - 1, replaced + replaced_by(build))
  }
}

// Whether the advisory names the build or one that it took code from, in a chain of up to `depth`.
pub spec fn has_met(catalog: Catalog, advisory: Advisory, id: BuildId, depth: Int) -> Bool {
  decreases depth

  if depth <= 0 or advisory.is_retracted { return false }
  build = catalog.builds.row(id) else return false
  advisory.introduced.has(id)
    or advisory.fixed.has(id)
    or (any parent in build.parents { has_met(catalog, advisory, parent, depth - 1) })
    or (any bundled in build.bundles { has_met(catalog, advisory, bundled, depth - 1) })
}

pub spec fn is_status_of(
  catalog: Catalog,
  advisory: Advisory,
  id: BuildId,
  status: Status,
) -> Bool {
  (status is :affected) == is_affected(catalog, advisory, id)
    and (status is :unaffected) == not any depth: Size { has_met(catalog, advisory, id, depth) }
}

// Every build's sources are recorded, and none takes code from itself, however indirectly.
pub spec fn is_well_founded(catalog: Catalog) -> Bool {
  (every id: BuildId {
    if catalog.builds.row(id) is some(build) { catalog.has_sources_of(build) }
  }) and every ids: List<BuildId> { not is_knot(catalog, ids) }
}

// Whether each of these builds takes code from one of them, as those on a cycle do.
pub spec fn is_knot(catalog: Catalog, ids: [BuildId]) -> Bool {
  ids.size > 0 and every id in ids { takes_from_any(catalog, id, ids) }
}

pub spec fn takes_from_any(catalog: Catalog, id: BuildId, ids: [BuildId]) -> Bool {
  any source in ids { takes_from(catalog, id, source) }
}

pub spec fn takes_from(catalog: Catalog, id: BuildId, source: BuildId) -> Bool {
  catalog.builds.row(id) is some(build) and (build.parents.has(source) or build.bundles.has(source))
}

pub spec fn is_released(catalog: Catalog, id: BuildId) -> Bool {
  any branch: Text { catalog.releases.row((id, branch)) is not none }
}

pub spec fn is_on_offer(catalog: Catalog, branch: Str, id: BuildId) -> Bool {
  catalog.releases.row((id, branch)) is some(release) and not release.is_withdrawn
}

// Whether the build is on offer, and no other of its package that is has a later turn.
pub spec fn is_current(catalog: Catalog, branch: Str, id: BuildId) -> Bool {
  is_on_offer(catalog, branch, id) and every other: BuildId {
    if other.package == id.package and is_on_offer(catalog, branch, other) {
      turn(catalog, branch, other) <= turn(catalog, branch, id)
    }
  }
}

// The same, with no tie. A unique index keeps the store from saving one.
pub spec fn is_sole_current(catalog: Catalog, branch: Str, id: BuildId) -> Bool {
  is_current(catalog, branch, id) and every other: BuildId {
    other == id or other.package != id.package or not is_current(catalog, branch, other)
  }
}

// Whether the build was released to a branch that now has nothing of its package on offer.
pub spec fn is_pulled(catalog: Catalog, branch: Str, id: BuildId) -> Bool {
  catalog.releases.row((id, branch)) is not none and every other: BuildId {
    other.package != id.package or not is_on_offer(catalog, branch, other)
  }
}

// Whether a branch's users may have the flaw in this build, and be offered no build without it.
pub spec fn is_stranded(catalog: Catalog, advisory: Advisory, branch: Str, id: BuildId) -> Bool {
  catalog.releases.row((id, branch)) is not none
    and is_affected(catalog, advisory, id)
    and every other: BuildId {
      if other.package == id.package and is_on_offer(catalog, branch, other) {
        is_affected(catalog, advisory, other)
      }
    }
}

pub spec fn turn(catalog: Catalog, branch: Str, id: BuildId) -> Int {
  catalog.releases.row((id, branch))?.turn else 0
}

// Whether a published advisory says that the build is affected.
pub spec fn applies(catalog: Catalog, number: Int, id: BuildId) -> Bool {
  catalog.published.row(number) is some(published) and is_affected(catalog, published.advisory, id)
}

// Whether an advisory's published severity is at or above the one that a check asks about.
pub spec fn is_serious(catalog: Catalog, min_severity: Severity, number: Int) -> Bool {
  published = catalog.published.row(number) else return false
  severity = published.advisory.severity
  match min_severity {
    :low => true
    :medium => severity is :medium | :high | :critical
    :high => severity is :high | :critical
    :critical => severity is :critical
  }
}

// Whether a check should name an advisory for a build.
pub spec fn is_listed(catalog: Catalog, min_severity: Severity, number: Int, id: BuildId) -> Bool {
  applies(catalog, number, id) and is_serious(catalog, min_severity, number)
}

// The harm that those must rule out: an advisory is hidden from someone who didn't ask to leave any
// out, or it's critical, or it has the very severity that they asked about.
pub proof fn only_lesser_flaws_are_left_out(
  catalog: Catalog,
  min_severity: Severity,
  number: Int,
  id: BuildId,
) {
  claim if applies(catalog, number, id) and not is_listed(catalog, min_severity, number, id) {
    min_severity is not :low
      and catalog.published.row(number) is some(published)
      and published.advisory.severity is not :critical
      and published.advisory.severity != min_severity
  }
}

// Whether moving from one build to another removes a serious flaw, and adds no published flaw of
// any severity.
pub spec fn helps(
  catalog: Catalog,
  min_severity: Severity,
  installed: BuildId,
  update: BuildId,
) -> Bool {
  (any number: Int {
    is_listed(catalog, min_severity, number, installed) and not applies(catalog, number, update)
  })
    and every number: Int {
      applies(catalog, number, installed) or not applies(catalog, number, update)
    }
}

// Whether the branch offers the update, and it's no step back from a build that's still good.
pub spec fn may_move(catalog: Catalog, branch: Str, installed: BuildId, update: BuildId) -> Bool {
  is_forward = match catalog.releases.row((installed, branch)) {
    some(own) => own.is_withdrawn or turn(catalog, branch, update) > own.turn
    none => any depth: Size { derives_from(catalog, update, installed, depth) }
  }

  update.package == installed.package and is_on_offer(catalog, branch, update) and is_forward
}

pub spec fn derives_from(catalog: Catalog, id: BuildId, ancestor: BuildId, depth: Int) -> Bool {
  decreases depth

  if depth <= 0 { return false }
  build = catalog.builds.row(id) else return false
  any parent in build.parents {
    parent == ancestor or derives_from(catalog, parent, ancestor, depth - 1)
  }
}

pub spec fn descends(catalog: Catalog, id: BuildId, ancestor: BuildId) -> Bool {
  any depth: Size { derives_from(catalog, id, ancestor, depth) }
}

// Whether a published advisory other than `own` affects a build, and not the one that it replaces.
pub spec fn adds(catalog: Catalog, own: Int?, number: Int, id: BuildId, replaced: BuildId) -> Bool {
  own != some(number) and applies(catalog, number, id) and not applies(catalog, number, replaced)
}

// The harm to rule out when a build is released with an advisory: the branch's users get its flaw,
// lose work, or get some other published flaw that they were free of.
pub spec fn is_safe_to_release(
  catalog: Catalog,
  advisory: Advisory,
  own: Int?,
  branch: Str,
  id: BuildId,
) -> Bool {
  not is_affected(catalog, advisory, id) and every replaced: BuildId {
    if replaced.package == id.package and is_sole_current(catalog, branch, replaced) {
      is_step_forward(catalog, own, id, replaced)
    }
  }
}

// Whether there's nothing to stop a staged build, whichever build is taken as current in a tie.
pub spec fn is_unblocked(
  catalog: Catalog,
  advisory: Advisory,
  own: Int?,
  branch: Str,
  id: BuildId,
) -> Bool {
  if catalog.releases.row((id, branch)) is not none { return true }
  not is_affected(catalog, advisory, id) and every replaced: BuildId {
    if replaced.package == id.package and is_current(catalog, branch, replaced) {
      is_step_forward(catalog, own, id, replaced)
    }
  }
}

pub spec fn is_step_forward(catalog: Catalog, own: Int?, id: BuildId, replaced: BuildId) -> Bool {
  descends(catalog, id, replaced)
    and every number: Int { not adds(catalog, own, number, id, replaced) }
}
