// Why a survey of a Family says the same as the stored records.
part of survey

proof fn applies_only_if_it_entered(catalog: Catalog, builds: Family, at: Int, number: Int) {
  require builds.mirrors(catalog) and 0 <= at < builds.ids.size
  claim not applies(catalog, number, builds.ids[at])
    or (catalog.published.row(number) is some(row)
      and any id in builds.ids { row.advisory.introduced.has(id) })

  if catalog.published.row(number) is some(row)
      and every id in builds.ids { not row.advisory.introduced.has(id) } {
    prove every depth: Size {
      not meaning.carries(catalog, row.advisory, builds.ids[at], [], depth)
    } by {
      family.needs_an_entry(builds, catalog, row.advisory, at, [], depth)
    }
  }
}

spec fn are_all_carried(builds: Family, flaws: [Flaw], id: BuildId, found: BitSet) -> Bool {
  any at in 0..builds.ids.size {
    builds.ids[at] == id and every k: Int {
      found.has(k)
        == (0 <= k < flaws.size and lineage.carries(builds.lineage.nodes, flaws[k], at, []))
    }
  }
}

spec fn is_traced_by(catalog: Catalog, builds: Family, advisory: Advisory, flaw: Flaw) -> Bool {
  every at, id in builds.ids {
    is_affected(catalog, advisory, id) == lineage.carries(builds.lineage.nodes, flaw, at, [])
  }
}

proof fn is_traced(catalog: Catalog, builds: Family, advisory: Advisory, flaw: Flaw) {
  require builds.mirrors(catalog) and builds.is_flaw_of(advisory, flaw)
  claim is_traced_by(catalog, builds, advisory, flaw)

  prove every at, id in builds.ids {
    is_affected(catalog, advisory, id) == lineage.carries(builds.lineage.nodes, flaw, at, [])
  } by {
    family.flaw_carries_over(builds, catalog, advisory, flaw, at)
  }
}
