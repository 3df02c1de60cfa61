// Why it's enough to look at the builds that an advisory names, and at their heirs.
part of reach

spec fn has_heirs_of(catalog: Catalog, found: Set<BuildId>, source: BuildId) -> Bool {
  every heir: BuildId {
    if takes_from(catalog, heir, source) { found.has(heir) }
  }
}

spec fn has_all_heirs(catalog: Catalog, ids: [BuildId]) -> Bool {
  every source in ids {
    every heir: BuildId {
      if takes_from(catalog, heir, source) { ids.has(heir) }
    }
  }
}

spec fn has_all_reached(catalog: Catalog, advisory: Advisory, ids: [BuildId]) -> Bool {
  has_all_heirs(catalog, ids)
    and (every id in advisory.introduced { ids.has(id) })
    and (every id in advisory.fixed { ids.has(id) })
}

proof fn only_heirs_are_reached(catalog: Catalog, advisory: Advisory, ids: [BuildId], id: BuildId) {
  require has_all_reached(catalog, advisory, ids)
  claim ids.has(id) or is_status_of(catalog, advisory, id, :unaffected)

  if not ids.has(id) {
    prove every depth: Size { is_out_of_reach(catalog, advisory, id, [], depth) } by {
      no_search_finds_flaw(catalog, advisory, ids, id, [], depth)
    }
  }
}

spec fn is_out_of_reach(
  catalog: Catalog,
  advisory: Advisory,
  id: BuildId,
  replaced: [Text],
  depth: Int,
) -> Bool {
  not meaning.carries(catalog, advisory, id, replaced, depth)
    and not meaning.has_met(catalog, advisory, id, depth)
}

proof fn no_search_finds_flaw(
  catalog: Catalog,
  advisory: Advisory,
  ids: [BuildId],
  id: BuildId,
  replaced: [Text],
  depth: Int,
) {
  require has_all_reached(catalog, advisory, ids) and not ids.has(id)
  claim is_out_of_reach(catalog, advisory, id, replaced, depth)
  decreases depth

  if depth > 0 and catalog.builds.row(id) is some(build) {
    further = replaced + meaning.replaced_by(build)
    prove every parent in build.parents {
      is_out_of_reach(catalog, advisory, parent, further, depth - 1)
    } by {
      no_search_finds_flaw(catalog, advisory, ids, parent, further, depth - 1)
    }

    prove every bundled in build.bundles {
      is_out_of_reach(catalog, advisory, bundled, [], depth - 1)
    } by {
      no_search_finds_flaw(catalog, advisory, ids, bundled, [], depth - 1)
    }
  }
}
