// Why a batch that's accepted leaves no cycle.
part of recording

// Nothing takes code from a build that's new, so a knot would still be one without it.
proof fn new_build_closes_no_cycle(before: Catalog, after: Catalog, new: BuildId) {
  require every id: BuildId { id == new or after.builds.row(id) == before.builds.row(id) }
  require after.builds.row(new) is some(build) and before.has_sources_of(build)
  require before.builds.row(new) is none
  claim if is_well_founded(before) { is_well_founded(after) }

  if is_well_founded(before) {
    prove every ids: List<BuildId> { not is_knot(after, ids) } by {
      if is_knot(after, ids) {
        older = ids.filter(id => before.builds.row(id) is not none)
        prove every id in ids { meaning.takes_from_any(after, id, older) }
      }
    }
  }
}

spec fn differs_only_by(before: Catalog, after: Catalog, corrections: [BuildRecord]) -> Bool {
  after.adds_to(before) and every id: BuildId {
    after.builds.row(id) == before.builds.row(id) or any each in corrections { each.id() == id }
  }
}

spec fn are_in_no_knot(catalog: Catalog, corrections: [BuildRecord]) -> Bool {
  every ids: List<BuildId> {
    if is_knot(catalog, ids) {
      every each in corrections { not ids.has(each.id()) }
    }
  }
}

proof fn family_is_in_no_knot(members: Family, catalog: Catalog, corrections: [BuildRecord]) {
  require members.mirrors(catalog) and every each in corrections { members.ids.has(each.id()) }
  claim are_in_no_knot(catalog, corrections)

  prove every ids: List<BuildId> {
    if is_knot(catalog, ids) {
      every id in members.ids { not ids.has(id) }
    }
  } by {
    prove every at in 0..members.ids.size { not ids.has(members.ids[at]) } by {
      family.is_in_no_knot(members, catalog, ids, at)
    }
  }
}

// A knot with no corrected build in it was there before.
proof fn corrections_close_no_cycle(before: Catalog, after: Catalog, corrections: [BuildRecord]) {
  require differs_only_by(before, after, corrections) and are_in_no_knot(after, corrections)
  claim if is_well_founded(before) { is_well_founded(after) }
}
