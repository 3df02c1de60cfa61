// One advisory's flaw, followed through some builds and all that they took code from. Unlike a
// survey, a trace tells fixed builds from unaffected ones, and says where in a build the flaw is.
import ./advisory { Advisory }
import ./catalog { BuildId, Catalog }
import ./family { Family }
import ./lineage { Exposure, Spread }
import ./meaning { is_status_of }

pub type Trace { family: Family, spread: Spread }
  claim @spread.exposures.size == @family.ids.size

pub spec fn Trace.is_under(self, catalog: Catalog, advisory: Advisory) -> Bool {
  every at, id in @family.ids {
    is_status_of(catalog, advisory, id, @spread.exposures[at].status)
  }
}

pub fn Trace.of(catalog: Catalog, advisory: Advisory, ids: [BuildId]) -> Trace {
  claim result.is_under(catalog, advisory)

  builds = Family.of(catalog, ids)
  flaw = builds.flaw(advisory)
  spread = builds.lineage.trace_flaw(flaw)
  prove every at, id in builds.ids {
    is_status_of(catalog, advisory, id, spread.exposures[at].status)
  } by {
    family.status_carries_over(builds, catalog, advisory, flaw, at, spread.exposures[at].status)
  }

  Trace { family: builds, spread }
}

pub fn Trace.exposure(self, id: BuildId) -> read Exposure {
  @spread.exposures[@family.position(id)]
}

pub fn Trace.flawed_copies(self, id: BuildId) -> List<BuildId> {
  @spread.flawed_copies(@family.position(id)).map(held => @family.ids[held])
}
