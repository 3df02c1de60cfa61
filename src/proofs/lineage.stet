// Why tracing a flaw forward gives the statuses that a search back from each build would.
part of lineage

spec fn is_traced(nodes: [Node], flaw: Flaw, exposures: [Exposure]) -> Bool {
  exposures.size == nodes.size and every at in 0..nodes.size {
    nodes[at].has_sources_before(at) and follows_rules(nodes, flaw, exposures[..at], exposures[at])
  }
}

proof fn tracing_finds_flaw(
  nodes: [Node],
  flaw: Flaw,
  exposures: [Exposure],
  at: Int,
  replaced: [Text],
) {
  require is_traced(nodes, flaw, exposures) and 0 <= at < nodes.size
  claim carries(nodes, flaw, at, replaced) == exposures[at].reaches_past(nodes, replaced)
  decreases at

  node = nodes[at]
  further = replaced + replaced_by(nodes, node)
  prove every bundled in node.bundles {
    carries(nodes, flaw, bundled, []) == (exposures[bundled].status is :affected)
  } by {
    tracing_finds_flaw(nodes, flaw, exposures, bundled, [])
  }

  prove every parent in node.parents {
    carries(nodes, flaw, parent, further) == exposures[parent].reaches_past(nodes, further)
  } by {
    tracing_finds_flaw(nodes, flaw, exposures, parent, further)
  }

  prove every held in 0..at {
    further.has(nodes[held].package)
      == (replaced.has(nodes[held].package) or not leaves_alone(nodes, node, held))
  }
}

spec fn Exposure.reaches_past(self, nodes: [Node], replaced: [Text]) -> Bool {
  @in_own_code
    or any held in @in_copies { held < nodes.size and not replaced.has(nodes[held].package) }
}

proof fn tracing_finds_history(nodes: [Node], flaw: Flaw, exposures: [Exposure], at: Int) {
  require is_traced(nodes, flaw, exposures) and 0 <= at < nodes.size
  claim has_met(nodes, flaw, at) == (exposures[at].status is not :unaffected)
  decreases at

  node = nodes[at]
  prove every parent in node.parents {
    has_met(nodes, flaw, parent) == (exposures[parent].status is not :unaffected)
  } by {
    tracing_finds_history(nodes, flaw, exposures, parent)
  }

  prove every bundled in node.bundles {
    has_met(nodes, flaw, bundled) == (exposures[bundled].status is not :unaffected)
  } by {
    tracing_finds_history(nodes, flaw, exposures, bundled)
  }

  copies = exposures[at].in_copies
  prove if copies.size > 0 { gets_flawed_copy(nodes, exposures[..at], node, copies[0]) }
}

proof fn rules_do_no_harm(
  nodes: [Node],
  flaw: Flaw,
  exposures: [Exposure],
  statuses: [Status],
  at: Int,
) {
  require 0 <= at < nodes.size and exposures.size == nodes.size and statuses.size == nodes.size
  require nodes[at].has_sources_before(at)
  require every each in 0..nodes.size { statuses[each] == exposures[each].status }
  require every each in 0..at { exposures[each].is_consistent(each) }
  require follows_rules(nodes, flaw, exposures[..at], exposures[at])
  claim misses_no_flaw(nodes[at], flaw, statuses, at)
  claim is_no_false_alarm(nodes[at], flaw, statuses, at)

  (node, earlier, copies) = (nodes[at], exposures[..at], exposures[at].in_copies)
  prove if copies.size > 0 {
    gets_flawed_copy(nodes, earlier, node, copies[0]) and not flaw.fixed.has(at)
  }

  if not flaw.fixed.has(at) {
    prove every parent in node.parents {
      if node.bundles.size == 0 and node.drops.size == 0 and earlier[parent].in_copies.size > 0 {
        copies.has(earlier[parent].in_copies[0])
      }
    }
  }
}
