// Why a status that's worked out in a Family is the one that the stored records give.
part of family

pub proof fn status_carries_over(
  family: Family,
  catalog: Catalog,
  advisory: Advisory,
  flaw: Flaw,
  at: Int,
  status: Status,
) {
  require family.mirrors(catalog)
    and family.is_flaw_of(advisory, flaw)
    and 0 <= at < family.ids.size
  require lineage.is_status_of(family.lineage.nodes, flaw, at, status)
  claim meaning.is_status_of(catalog, advisory, family.ids[at], status)

  (nodes, id) = (family.lineage.nodes, family.ids[at])
  prove every depth: Size {
    if meaning.has_met(catalog, advisory, id, depth) { lineage.has_met(nodes, flaw, at) }
  } by {
    has_met_alike(family, catalog, advisory, flaw, at, depth)
  }

  flaw_carries_over(family, catalog, advisory, flaw, at)
  has_met_alike(family, catalog, advisory, flaw, at, family.ids.size)
}

pub proof fn flaw_carries_over(
  family: Family,
  catalog: Catalog,
  advisory: Advisory,
  flaw: Flaw,
  at: Int,
) {
  require family.mirrors(catalog)
    and family.is_flaw_of(advisory, flaw)
    and 0 <= at < family.ids.size
  claim meaning.is_affected(catalog, advisory, family.ids[at])
    == lineage.carries(family.lineage.nodes, flaw, at, [])

  (nodes, id) = (family.lineage.nodes, family.ids[at])
  prove every depth: Size {
    if meaning.carries(catalog, advisory, id, [], depth) { lineage.carries(nodes, flaw, at, []) }
  } by {
    carries_alike(family, catalog, advisory, flaw, at, [], depth)
  }

  carries_alike(family, catalog, advisory, flaw, at, [], family.ids.size)
}

proof fn carries_alike(
  family: Family,
  catalog: Catalog,
  advisory: Advisory,
  flaw: Flaw,
  at: Int,
  replaced: [Text],
  depth: Int,
) {
  require family.mirrors(catalog)
    and family.is_flaw_of(advisory, flaw)
    and 0 <= at < family.ids.size
  claim is_found_by(
    at,
    depth,
    meaning.carries(catalog, advisory, family.ids[at], replaced, depth),
    lineage.carries(family.lineage.nodes, flaw, at, replaced),
  )
  decreases at

  (nodes, ids) = (family.lineage.nodes, family.ids)
  if catalog.builds.row(ids[at]) is some(build) {
    further = replaced + meaning.replaced_by(build)
    prove lineage.replaced_by(nodes, nodes[at]) == meaning.replaced_by(build)
    prove every i, bundled in nodes[at].bundles {
      is_found_by(
        bundled,
        depth - 1,
        meaning.carries(catalog, advisory, build.bundles[i], [], depth - 1),
        lineage.carries(nodes, flaw, bundled, []),
      )
    } by {
      carries_alike(family, catalog, advisory, flaw, bundled, [], depth - 1)
    }

    prove every i, parent in nodes[at].parents {
      is_found_by(
        parent,
        depth - 1,
        meaning.carries(catalog, advisory, build.parents[i], further, depth - 1),
        lineage.carries(nodes, flaw, parent, further),
      )
    } by {
      carries_alike(family, catalog, advisory, flaw, parent, further, depth - 1)
    }
  }
}

proof fn has_met_alike(
  family: Family,
  catalog: Catalog,
  advisory: Advisory,
  flaw: Flaw,
  at: Int,
  depth: Int,
) {
  require family.mirrors(catalog)
    and family.is_flaw_of(advisory, flaw)
    and 0 <= at < family.ids.size
  claim is_found_by(
    at,
    depth,
    meaning.has_met(catalog, advisory, family.ids[at], depth),
    lineage.has_met(family.lineage.nodes, flaw, at),
  )
  decreases at

  (nodes, ids) = (family.lineage.nodes, family.ids)
  if catalog.builds.row(ids[at]) is some(build) {
    prove every i, bundled in nodes[at].bundles {
      is_found_by(
        bundled,
        depth - 1,
        meaning.has_met(catalog, advisory, build.bundles[i], depth - 1),
        lineage.has_met(nodes, flaw, bundled),
      )
    } by {
      has_met_alike(family, catalog, advisory, flaw, bundled, depth - 1)
    }

    prove every i, parent in nodes[at].parents {
      is_found_by(
        parent,
        depth - 1,
        meaning.has_met(catalog, advisory, build.parents[i], depth - 1),
        lineage.has_met(nodes, flaw, parent),
      )
    } by {
      has_met_alike(family, catalog, advisory, flaw, parent, depth - 1)
    }
  }
}

proof fn derives_alike(
  family: Family,
  catalog: Catalog,
  root: Int,
  marks: [Bool],
  at: Int,
  depth: Int,
) {
  require family.mirrors(catalog) and 0 <= root < family.ids.size and 0 <= at < marks.size
  require lineage.marks_descendants(family.lineage.nodes, root, marks)
  claim is_found_by(
    at,
    depth,
    meaning.derives_from(catalog, family.ids[at], family.ids[root], depth),
    marks[at],
  )
  decreases at

  if catalog.builds.row(family.ids[at]) is some(build) {
    prove every i, parent in family.lineage.nodes[at].parents {
      is_found_by(
        parent,
        depth - 1,
        meaning.derives_from(catalog, build.parents[i], family.ids[root], depth - 1),
        marks[parent],
      )
    } by {
      derives_alike(family, catalog, root, marks, parent, depth - 1)
    }
  }
}

proof fn has_every_ancestor(
  family: Family,
  catalog: Catalog,
  at: Int,
  ancestor: BuildId,
  depth: Int,
) {
  require family.mirrors(catalog) and 0 <= at < family.ids.size
  claim family.ids.has(ancestor)
    or not meaning.derives_from(catalog, family.ids[at], ancestor, depth)
  decreases at

  node = family.lineage.nodes[at]
  if catalog.builds.row(family.ids[at]) is some(build) and not family.ids.has(ancestor) {
    prove every i, parent in build.parents {
      parent != ancestor and not meaning.derives_from(catalog, parent, ancestor, depth - 1)
    } by {
      has_every_ancestor(family, catalog, node.parents[i], ancestor, depth - 1)
    }
  }
}

// A search finds only what's there, and misses nothing once it's deeper than the build's position.
spec fn is_found_by(at: Int, depth: Int, is_found: Bool, is_there: Bool) -> Bool {
  if depth > at { is_found == is_there } else { is_there or not is_found }
}

// A Family has all of its builds' sources, so a flaw that entered none of them reaches none.
pub proof fn needs_an_entry(
  family: Family,
  catalog: Catalog,
  advisory: Advisory,
  at: Int,
  replaced: [Text],
  depth: Int,
) {
  require family.mirrors(catalog) and 0 <= at < family.ids.size
  require every id in family.ids { not advisory.introduced.has(id) }
  claim not meaning.carries(catalog, advisory, family.ids[at], replaced, depth)
  decreases at

  node = family.lineage.nodes[at]
  if catalog.builds.row(family.ids[at]) is some(build) {
    further = replaced + meaning.replaced_by(build)
    prove every i, bundled in build.bundles {
      not meaning.carries(catalog, advisory, bundled, [], depth - 1)
    } by {
      needs_an_entry(family, catalog, advisory, node.bundles[i], [], depth - 1)
    }

    prove every i, parent in build.parents {
      not meaning.carries(catalog, advisory, parent, further, depth - 1)
    } by {
      needs_an_entry(family, catalog, advisory, node.parents[i], further, depth - 1)
    }
  }
}

// A build in a Family comes after its sources, so it's on no cycle.
pub proof fn is_in_no_knot(family: Family, catalog: Catalog, knot: [BuildId], at: Int) {
  require family.mirrors(catalog) and meaning.is_knot(catalog, knot) and 0 <= at < family.ids.size
  claim not knot.has(family.ids[at])
  decreases at

  node = family.lineage.nodes[at]
  prove every parent in node.parents { not knot.has(family.ids[parent]) } by {
    is_in_no_knot(family, catalog, knot, parent)
  }

  prove every bundled in node.bundles { not knot.has(family.ids[bundled]) } by {
    is_in_no_knot(family, catalog, knot, bundled)
  }
}

// Each step that waits is for a source of the nearest unfinished build below it.
spec fn follows_sources(catalog: Catalog, steps: [Step]) -> Bool {
  every j in 0..steps.size {
    every i in 0..j {
      if steps[i] is :finish(heir) and every k in i + 1..j { steps[k] is :visit(_) } {
        meaning.takes_from(catalog, heir, steps[j].id())
      }
    }
  }
}

// If the last step returns to an unfinished build, the unfinished builds make a knot.
proof fn is_cycle(catalog: Catalog, steps: [Step], id: BuildId) {
  require follows_sources(catalog, steps) and steps.size <= 1 << 48
  require steps.last() == some(Step.visit(id)) and steps.has(:finish(id))
  claim not meaning.is_well_founded(catalog)

  knot = steps.filter(step => step is :finish(_)).map(step => step.id())
  prove every step in steps {
    if step is :finish(each) { knot.has(each) }
  }

  prove every i, step in steps {
    if step is :finish(heir) { meaning.takes_from_any(catalog, heir, knot) }
  } by {
    if step is :finish(heir) {
      next = i + 1 + (steps[i + 1..].find_where(it => it is :finish(_)) else steps.size - i - 2)
      prove every k in i + 1..next { steps[k] is :visit(_) }
    }
  }

  prove meaning.is_knot(catalog, knot)
}
