// Reads builds from the catalog into a Lineage, along with all that they took code from.
import ./advisory { Advisory }
import ./catalog { BuildId, Catalog }
import ./lineage { Flaw, Lineage, Node }

pub type Family {
  pub readonly lineage: Lineage = Lineage(),
  pub readonly ids: List<BuildId> = [],  // By position in the lineage.
  positions: Map<BuildId, Size> = Map(),
}

pub fn Family.new() -> Family { Family {} }

// Every build has to be in the catalog.
pub fn Family.of(catalog: Catalog, ids: [BuildId]) -> Family {
  var family = Family()
  for id in ids {
    family.add(catalog, id) catch Cycle {} { panic("a cycle of builds was recorded") }
  }

  family
}

// Some build is among its own sources.
pub data Cycle {}

// A build waits on the stack as `finish` while the sources above it are added.
type Step = visit(BuildId) | finish(BuildId)

// Adds a recorded build after its sources. A history can be too long for recursion.
pub fn Family.add(edit self, catalog: Catalog, start: BuildId) {
  var steps: List<Step> = [:visit(start)], entered = Set<BuildId>()
  while steps.pop() is some(step) {
    match step {
      :visit(id) => {
        if @positions.has(id) { continue }
        if entered.has(id) { fail Cycle {} }
        entered.add(id)
        steps.push(:finish(id))
        for source in catalog.build(id).sources() { steps.push(:visit(source)) }
      }
      :finish(id) => {
        build = catalog.build(id)
        node = Node {
          package: id.package,
          parents: build.parents.map(parent => @position(parent)),
          bundles: build.bundles.map(bundled => @position(bundled)),
          drops: build.drops.map(package => Text(package)),
        }

        // allow(slow-guard): it only goes over the sources that were just looked up.
        @positions[id] = @lineage.add(node)
        @ids.push(id)
      }
    }
  }
}

pub fn Family.position(self, id: BuildId) -> Size {
  @positions.get(id) else panic("the build wasn't added to the family")
}

// A build outside the family is no source of one inside it, so it can be left out.
pub fn Family.flaw(self, advisory: Advisory) -> Flaw {
  if advisory.is_retracted { return Flaw { introduced: [], fixed: [] } }
  Flaw {
    introduced: advisory.introduced.filter_map(id => @positions.get(id)),
    fixed: advisory.fixed.filter_map(id => @positions.get(id)),
  }
}
