// The status of each build that a draft's flaw reaches, a page at a time.
import json { Json }
import ./advisory { Advisory }
import ./catalog { BuildId, Catalog }
import ./lineage { Status }
import ./meaning { is_status_of }
import ./reach
import ./tracing { Trace }

pub data BuildStatus is Json {
  package: Text,
  version: Text,
  status: Status,
  in_own_code: Bool,
  in_copies: List<BuildId>,
}

// `next` is the first build that didn't fit.
pub data StatusPage { builds: List<BuildStatus>, next: BuildId? }

// Returns the builds that are affected or fixed, released or not, in order. All others are
// unaffected. A page ends once it names `page_size` builds, counting those in `in_copies`.
pub fn page(catalog: Catalog, advisory: Advisory, from: BuildId?, page_size: Int) -> StatusPage {
  claim every build in result.builds { build.is_under(catalog, advisory) }
  claim every id: BuildId {
    if (from else id) <= id and (result.next is none or id < (result.next else id)) {
      is_status_of(catalog, advisory, id, :unaffected)
        or any build in result.builds { build.names(id) }
    }
  }

  ids = reach.builds(catalog, advisory).filter(id => (from else id) <= id).sorted()
  traced = Trace.of(catalog, advisory, ids)
  var builds = List<BuildStatus>(), named = 0
  for done, id in ids {
    invariant every each in ids[..done] {
      is_status_of(catalog, advisory, each, :unaffected)
        or any build in builds { build.names(each) }
    }

    exposure = traced.exposure(id)
    if exposure.status is :unaffected { continue }
    if named >= page_size { return StatusPage { builds, next: id } }
    in_copies = traced.flawed_copies(id)
    named += 1 + in_copies.size
    builds.push(BuildStatus {
      package: id.package,
      version: id.version,
      status: exposure.status,
      in_own_code: exposure.in_own_code,
      in_copies,
    })
  }

  StatusPage { builds, next: none }
}

spec fn BuildStatus.names(self, id: BuildId) -> Bool {
  @package == id.package and @version == id.version
}

spec fn BuildStatus.is_under(self, catalog: Catalog, advisory: Advisory) -> Bool {
  @status is not :unaffected
    and any id: BuildId { @names(id) and is_status_of(catalog, advisory, id, @status) }
}
