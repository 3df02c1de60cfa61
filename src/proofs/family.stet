// Why a status that's worked out in a Family is the one that the stored records give.
part of family

pub proof fn status_carries_over(
  family: Family,
  catalog: Catalog,
  advisory: Advisory,
  flaw: Flaw,
  at: Int,
  status: Status,
) {
  require family.mirrors(catalog)
    and family.is_flaw_of(advisory, flaw)
    and 0 <= at < family.ids.size
  require lineage.is_status_of(family.lineage.nodes, flaw, at, status)
  claim meaning.is_status_of(catalog, advisory, family.ids[at], status)

  (nodes, id) = (family.lineage.nodes, family.ids[at])
  prove every depth: Size {
    if meaning.carries(catalog, advisory, id, [], depth) { lineage.carries(nodes, flaw, at, []) }
  } by {
    carries_alike(family, catalog, advisory, flaw, at, [], depth)
  }

  prove every depth: Size {
    if meaning.has_met(catalog, advisory, id, depth) { lineage.has_met(nodes, flaw, at) }
  } by {
    has_met_alike(family, catalog, advisory, flaw, at, depth)
  }

  carries_alike(family, catalog, advisory, flaw, at, [], family.ids.size)
  has_met_alike(family, catalog, advisory, flaw, at, family.ids.size)
}

proof fn carries_alike(
  family: Family,
  catalog: Catalog,
  advisory: Advisory,
  flaw: Flaw,
  at: Int,
  replaced: [Text],
  depth: Int,
) {
  require family.mirrors(catalog)
    and family.is_flaw_of(advisory, flaw)
    and 0 <= at < family.ids.size
  claim is_found_by(
    at,
    depth,
    meaning.carries(catalog, advisory, family.ids[at], replaced, depth),
    lineage.carries(family.lineage.nodes, flaw, at, replaced),
  )
  decreases at

  (nodes, ids) = (family.lineage.nodes, family.ids)
  if catalog.builds.row(ids[at]) is some(build) {
    further = replaced + meaning.replaced_by(build)
    prove lineage.replaced_by(nodes, nodes[at]) == meaning.replaced_by(build)
    prove every i, bundled in nodes[at].bundles {
      is_found_by(
        bundled,
        depth - 1,
        meaning.carries(catalog, advisory, build.bundles[i], [], depth - 1),
        lineage.carries(nodes, flaw, bundled, []),
      )
    } by {
      carries_alike(family, catalog, advisory, flaw, bundled, [], depth - 1)
    }

    prove every i, parent in nodes[at].parents {
      is_found_by(
        parent,
        depth - 1,
        meaning.carries(catalog, advisory, build.parents[i], further, depth - 1),
        lineage.carries(nodes, flaw, parent, further),
      )
    } by {
      carries_alike(family, catalog, advisory, flaw, parent, further, depth - 1)
    }
  }
}

proof fn has_met_alike(
  family: Family,
  catalog: Catalog,
  advisory: Advisory,
  flaw: Flaw,
  at: Int,
  depth: Int,
) {
  require family.mirrors(catalog)
    and family.is_flaw_of(advisory, flaw)
    and 0 <= at < family.ids.size
  claim is_found_by(
    at,
    depth,
    meaning.has_met(catalog, advisory, family.ids[at], depth),
    lineage.has_met(family.lineage.nodes, flaw, at),
  )
  decreases at

  (nodes, ids) = (family.lineage.nodes, family.ids)
  if catalog.builds.row(ids[at]) is some(build) {
    prove every i, bundled in nodes[at].bundles {
      is_found_by(
        bundled,
        depth - 1,
        meaning.has_met(catalog, advisory, build.bundles[i], depth - 1),
        lineage.has_met(nodes, flaw, bundled),
      )
    } by {
      has_met_alike(family, catalog, advisory, flaw, bundled, depth - 1)
    }

    prove every i, parent in nodes[at].parents {
      is_found_by(
        parent,
        depth - 1,
        meaning.has_met(catalog, advisory, build.parents[i], depth - 1),
        lineage.has_met(nodes, flaw, parent),
      )
    } by {
      has_met_alike(family, catalog, advisory, flaw, parent, depth - 1)
    }
  }
}

// A search finds only what's there, and misses nothing once it's deeper than the build's position.
spec fn is_found_by(at: Int, depth: Int, is_found: Bool, is_there: Bool) -> Bool {
  if depth > at { is_found == is_there } else { is_there or not is_found }
}
