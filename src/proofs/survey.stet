// Why it's enough to survey the advisories whose flaws entered a Family.
part of survey

proof fn applies_only_if_it_entered(catalog: Catalog, builds: Family, at: Int, number: Int) {
  require builds.mirrors(catalog) and 0 <= at < builds.ids.size
  claim not applies(catalog, number, builds.ids[at])
    or (catalog.published.row(number) is some(row)
      and any id in builds.ids { row.advisory.introduced.has(id) })

  if catalog.published.row(number) is some(row)
      and every id in builds.ids { not row.advisory.introduced.has(id) } {
    prove every depth: Size {
      not meaning.carries(catalog, row.advisory, builds.ids[at], [], depth)
    } by {
      family.needs_an_entry(builds, catalog, row.advisory, at, [], depth)
    }
  }
}
