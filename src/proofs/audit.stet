// Why a History's lists say the same as the published advisories.
part of audit

proof fn applies_only_if_it_entered(catalog: Catalog, builds: Family, at: Int, number: Int) {
  require builds.mirrors(catalog) and 0 <= at < builds.ids.size
  claim not applies(catalog, number, builds.ids[at])
    or (catalog.published.row(number) is some(row)
      and any id in builds.ids { row.advisory.introduced.has(id) })

  if catalog.published.row(number) is some(row)
      and every id in builds.ids { not row.advisory.introduced.has(id) } {
    prove every depth: Size {
      not meaning.carries(catalog, row.advisory, builds.ids[at], [], depth)
    } by {
      family.needs_an_entry(builds, catalog, row.advisory, at, [], depth)
    }
  }
}

proof fn helps_alike(history: History, installed: Int, update: Int) {
  require 0 <= installed < history.family.ids.size and 0 <= update < history.family.ids.size
  claim updates.helps(history.assessment.flaws, installed, update) == helps(
    history.catalog,
    history.min_severity,
    history.family.ids[installed],
    history.family.ids[update],
  )
}
