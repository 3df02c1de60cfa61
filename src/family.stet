// Reads builds from the catalog into a Lineage, along with all that they took code from.
part proofs/family

import ./advisory { Advisory }
import ./catalog { Build, BuildId, Catalog }
import ./lineage { Flaw, Lineage, Node, Status }
import ./meaning

pub type Family {
  pub readonly lineage: Lineage = Lineage(),
  pub readonly ids: List<BuildId> = [],  // By position in the lineage.
  positions: Map<BuildId, Size> = Map(),
}
  claim @ids.size == @lineage.nodes.size
  claim every id, at in @positions { at < @ids.size and @ids[at] == id }
  claim every at, id in @ids { @positions.get(id) == at }

// Each node says just what its build's record does.
pub spec fn Family.mirrors(self, catalog: Catalog) -> Bool {
  every at, id in @ids {
    catalog.builds.row(id) is some(build) and is_node_of(@ids, @lineage.nodes[at], id, build)
  }
}

spec fn is_node_of(ids: [BuildId], node: Node, id: BuildId, build: Build) -> Bool {
  node.package == id.package
    and node.drops == build.drops.map(package => Text(package))
    and are_positions_of(ids, node.parents, build.parents)
    and are_positions_of(ids, node.bundles, build.bundles)
}

spec fn are_positions_of(ids: [BuildId], positions: [Size], builds: [BuildId]) -> Bool {
  positions.size == builds.size
    and every i, at in positions { at < ids.size and ids[at] == builds[i] }
}

pub fn Family.new() -> Family { Family {} }

// Every build has to be in the catalog.
pub fn Family.of(catalog: Catalog, ids: [BuildId]) -> Family {
  claim result.mirrors(catalog) and every id in ids { result.ids.has(id) }

  var family = Family()
  family.extend(catalog, ids)
  family
}

// Every build has to be in the catalog.
pub fn Family.extend(edit self, catalog: Catalog, ids: [BuildId]) {
  claim if (old self).mirrors(catalog) { @mirrors(catalog) }
  claim every id in ids { @ids.has(id) }

  for id in ids {
    @add(catalog, id) catch Cycle {} { panic("a cycle of builds was recorded") }
  }
}

// Some build is among its own sources.
pub data Cycle {}

// A build waits on the stack as `finish` while the sources above it are added.
type Step = visit(BuildId) | finish(BuildId)

spec fn Step.id(self) -> BuildId {
  match self {
    :visit(id) | :finish(id) => id
  }
}

// Adds a recorded build after its sources. A history can be too long for recursion.
pub fn Family.add(edit self, catalog: Catalog, start: BuildId) {
  claim if (old self).mirrors(catalog) { @mirrors(catalog) }
  claim every id in old @ids { @ids.has(id) }
  claim if succeeds { @ids.has(start) } else { not meaning.is_well_founded(catalog) }

  var steps: List<Step> = [:visit(start)], entered = Set<BuildId>()
  while steps.pop() is some(step) {
    invariant if (old self).mirrors(catalog) { @mirrors(catalog) }
    invariant every id in old @ids { @ids.has(id) }
    invariant @positions.has(start) or (steps.size > 0 and steps[0].id() == start)
    invariant follows_sources(catalog, steps)
    invariant every id in entered { @positions.has(id) or steps.has(:finish(id)) }
    invariant every i, waiting in steps {
      if waiting is :finish(id) {
        entered.has(id) and not @positions.has(id) and every j in 0..i { steps[j] != waiting }
      }
    }

    match step {
      :visit(id) => {
        if @positions.has(id) { continue }
        if entered.has(id) {
          proof is_cycle(catalog, steps + [step], id)
          fail Cycle {}
        }

        entered.add(id)
        steps.push(:finish(id))
        for source in catalog.build(id).sources() { steps.push(:visit(source)) }
      }
      :finish(id) => {
        build = catalog.build(id)
        node = Node {
          package: id.package,
          parents: build.parents.map(parent => @position(parent)),
          bundles: build.bundles.map(bundled => @position(bundled)),
          drops: build.drops.map(package => Text(package)),
        }

        // allow(slow-guard): it only goes over the sources that were just looked up.
        @positions[id] = @lineage.add(node)
        @ids.push(id)
      }
    }
  }
}

pub fn Family.has(self, id: BuildId) -> Bool { @positions.has(id) }

pub fn Family.position(self, id: BuildId) -> Size {
  claim result < @ids.size and @ids[result] == id

  @positions.get(id) else panic("the build wasn't added to the family")
}

// A build outside the family is no source of one inside it, so it can be left out.
pub fn Family.flaw(self, advisory: Advisory) -> Flaw {
  claim @is_flaw_of(advisory, result)

  if advisory.is_retracted { return Flaw { introduced: [], fixed: [] } }
  Flaw {
    introduced: advisory.introduced.filter_map(id => @positions.get(id)),
    fixed: advisory.fixed.filter_map(id => @positions.get(id)),
  }
}

pub spec fn Family.is_flaw_of(self, advisory: Advisory, flaw: Flaw) -> Bool {
  every at, id in @ids {
    flaw.introduced.has(at) == (advisory.introduced.has(id) and not advisory.is_retracted)
      and flaw.fixed.has(at) == (advisory.fixed.has(id) and not advisory.is_retracted)
  }
}

// Returns those of these builds that derive from `ancestor`, in any number of steps.
pub fn Family.descendants(
  self,
  ancestor: BuildId,
  ids: [BuildId],
  catalog: ProofOnly<Catalog>,
) -> List<BuildId> {
  proved require @mirrors(catalog)
  claim every id: BuildId {
    result.has(id) == (ids.has(id) and meaning.descends(catalog, id, ancestor))
  }

  root = @position(ancestor)
  last = ids.map(id => @position(id)).max() else return []
  marks = @lineage.descendants(root, last + 1)
  prove every at in 0..marks.size {
    marks[at] == meaning.descends(catalog, @ids[at], ancestor)
  } by {
    prove every depth: Size {
      marks[at] or not meaning.derives_from(catalog, @ids[at], ancestor, depth)
    } by {
      derives_alike(self, catalog, root, marks, at, depth)
    }

    derives_alike(self, catalog, root, marks, at, @ids.size)
  }

  ids.filter(id => marks[@position(id)])
}

// A build outside the family is no ancestor of one inside it.
pub fn Family.derives(self, id: BuildId, ancestor: BuildId, catalog: ProofOnly<Catalog>) -> Bool {
  proved require @mirrors(catalog)
  claim result == meaning.descends(catalog, id, ancestor)

  at = @position(id)
  prove every depth: Size {
    @ids.has(ancestor) or not meaning.derives_from(catalog, id, ancestor, depth)
  } by {
    has_every_ancestor(self, catalog, at, ancestor, depth)
  }

  @positions.has(ancestor) and @descendants(ancestor, [id], catalog).has(id)
}
