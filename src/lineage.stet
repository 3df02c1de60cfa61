// How a flaw spreads from build to build. This module is never told a version number, so none can
// count as a fix. It knows a build by its position in a Lineage.
part proofs/lineage

import json { Json }
import ./holdings { Held, Holdings }

pub data Node {
  package: Text,
  parents: List<Size> = [],  // The builds that it derives from.
  bundles: List<Size> = [],  // The builds that it imports copies of.
  drops: List<Text> = [],    // The packages whose inherited copies it removes.
}

spec fn Node.has_sources_before(self, end: Int) -> Bool {
  (every parent in @parents { parent < end }) and (every bundled in @bundles { bundled < end })
}

// Some builds, each of which comes after all those that it took code from.
pub type Lineage {
  pub readonly nodes: List<Node> = [],

  // Those that any of them imports, which are numbered in this order.
  pub readonly packages: Set<Text> = Set(),
}
  claim every at, node in @nodes { node.has_sources_before(at) }
  claim every node in @nodes {
    every bundled in node.bundles {
      bundled < @nodes.size and @packages.has(@nodes[bundled].package)
    }
  }

// Whether one of these packages has this number.
pub spec fn Lineage.is_among(self, names: [Text], number: Int) -> Bool {
  any name in names { @packages.position(name) == some(number) }
}

pub fn Lineage.new() -> Lineage { Lineage {} }

// Adds a build whose sources have all been added, and returns its position.
pub fn Lineage.add(edit self, take node: Node) -> Size {
  require node.parents.all(parent => parent < @nodes.size)
  require node.bundles.all(bundled => bundled < @nodes.size)

  for bundled in node.bundles { @packages.add(@nodes[bundled].package) }
  @nodes.push(node)
  @nodes.size - 1
}

// Returns whether each build before `end` derives from `ancestor`, in any number of steps. Only
// those between the two are looked at, since a lineage may have many other packages.
pub fn Lineage.descendants(self, ancestor: Size, end: Size) -> List<Bool> {
  proved require end <= @nodes.size
  claim result.size == end and marks_descendants(@nodes, ancestor, result)

  var derives = List.filled(min(ancestor, end), false)
  while derives.size < end {
    derives.push(@nodes[derives.size].parents.any(parent => parent == ancestor or derives[parent]))
  }

  derives
}

pub spec fn marks_descendants(nodes: [Node], ancestor: Int, marks: [Bool]) -> Bool {
  marks.size <= nodes.size and every at, is_marked in marks {
    is_marked
      == any parent in nodes[at].parents { parent < at and (parent == ancestor or marks[parent]) }
  }
}

// The builds where an advisory says that its flaw entered, and those where it was fixed.
pub data Flaw { introduced: List<Size>, fixed: List<Size> }

// A build is `fixed` if it's free of a flaw that its history had, and `unaffected` if the flaw
// never reached its history.
pub type Status = affected | fixed | unaffected
pub Status is Json

// Where one build has a flaw. Its copies are tracked apart from its own code, since replacing a
// copy only fixes that copy. `copies` is the set that has them, and `in_copies` is their positions.
pub data Exposure {
  status: Status,
  in_own_code: Bool = false,
  copies: Size = holdings.empty,
  in_copies: ProofOnly<List<Size>> = proof_only([]),
}

// Each build's exposure to one flaw, and the sets of copies that those name.
pub type Spread { pub readonly exposures: List<Exposure>, holdings: Holdings }
  claim every exposure in @exposures {
    exposure.copies < @holdings.members.size
      and exposure.in_copies == builds_of(@holdings.members[exposure.copies])
  }

spec fn Spread.statuses(self) -> [Status] { @exposures.map(exposure => exposure.status) }

// Returns the positions of the flawed builds that one holds copies of.
pub fn Spread.flawed_copies(self, at: Size) -> List<Size> {
  require at < @exposures.size
  claim result == @exposures[at].in_copies

  @holdings.list(@exposures[at].copies).map(held => held.content)
}

spec fn Exposure.is_consistent(self, at: Int) -> Bool {
  (@status is :affected) == (@in_own_code or @in_copies.size > 0)
    and every held in @in_copies { held < at }
}

pub spec fn is_status_of(nodes: [Node], flaw: Flaw, at: Int, status: Status) -> Bool {
  (status is :affected) == carries(nodes, flaw, at, [])
    and (status is :unaffected) == not has_met(nodes, flaw, at)
}

// Whether a build has the flaw anywhere but in its copies of the `replaced` packages. This searches
// back from the build, where the code works forward from the flaw.
pub spec fn carries(nodes: [Node], flaw: Flaw, at: Int, replaced: [Text]) -> Bool {
  decreases at

  if not (0 <= at < nodes.size) or flaw.fixed.has(at) { return false }
  node = nodes[at]
  flaw.introduced.has(at)
    or (any bundled in node.bundles {
      bundled < at
        and not replaced.has(nodes[bundled].package)
        and carries(nodes, flaw, bundled, [])
    })
    or (any parent in node.parents {
      parent < at and carries(nodes, flaw, parent, replaced + replaced_by(nodes, node))
    })
}

// The packages whose inherited copies a build doesn't keep.
pub spec fn replaced_by(nodes: [Node], node: Node) -> [Text] {
  node.drops + node.bundles.map(bundled => nodes.get(bundled)?.package else "")
}

// Whether the advisory names the build, or any that it took code from.
pub spec fn has_met(nodes: [Node], flaw: Flaw, at: Int) -> Bool {
  decreases at

  if not (0 <= at < nodes.size) { return false }
  flaw.introduced.has(at)
    or flaw.fixed.has(at)
    or (any parent in nodes[at].parents { parent < at and has_met(nodes, flaw, parent) })
    or (any bundled in nodes[at].bundles { bundled < at and has_met(nodes, flaw, bundled) })
}

// No build that was handed the flawed code is cleared, unless the advisory names it as fixed.
spec fn misses_no_flaw(node: Node, flaw: Flaw, statuses: [Status], at: Int) -> Bool {
  keeps_every_copy = node.bundles.size == 0 and node.drops.size == 0
  was_handed_flaw = flaw.introduced.has(at)
    or (any bundled in node.bundles { statuses[bundled] is :affected })
    or (keeps_every_copy and any parent in node.parents { statuses[parent] is :affected })
  statuses[at] is :affected or flaw.fixed.has(at) or not was_handed_flaw
}

// An affected build isn't named as fixed, and the flaw entered it or came from one of its sources.
spec fn is_no_false_alarm(node: Node, flaw: Flaw, statuses: [Status], at: Int) -> Bool {
  has_cause = flaw.introduced.has(at)
    or (any parent in node.parents { statuses[parent] is :affected })
    or (any bundled in node.bundles { statuses[bundled] is :affected })
  statuses[at] is not :affected or (has_cause and not flaw.fixed.has(at))
}

// Returns each build's exposure to the flaw.
pub fn Lineage.trace_flaw(self, flaw: Flaw) -> Spread {
  claim result.exposures.size == @nodes.size
  claim every at, exposure in result.exposures {
    follows_rules(@nodes, flaw, result.exposures[..at], exposure)
  }

  claim every at, exposure in result.exposures { is_status_of(@nodes, flaw, at, exposure.status) }
  claim every at in 0..@nodes.size { misses_no_flaw(@nodes[at], flaw, result.statuses(), at) }
  claim every at in 0..@nodes.size { is_no_false_alarm(@nodes[at], flaw, result.statuses(), at) }

  var exposures = List<Exposure>(), sets = Holdings(@packages.size, @nodes.size)
  for at in 0..@nodes.size {
    invariant exposures.size == at and @are_held_in(sets, exposures)
    invariant every done in 0..at {
      follows_rules(@nodes, flaw, exposures[..done], exposures[done])
    }

    exposures.push(@next_exposure(flaw, exposures, edit sets))
  }

  prove every at in 0..@nodes.size { is_status_of(@nodes, flaw, at, exposures[at].status) } by {
    tracing_finds_flaw(@nodes, flaw, exposures, at, [])
    tracing_finds_history(@nodes, flaw, exposures, at)
  }

  spec statuses = exposures.map(exposure => exposure.status)
  prove every at in 0..@nodes.size {
    misses_no_flaw(@nodes[at], flaw, statuses, at)
      and is_no_false_alarm(@nodes[at], flaw, statuses, at)
  } by {
    rules_do_no_harm(@nodes, flaw, exposures, statuses, at)
  }

  Spread { exposures, holdings: sets }
}

// Whether `it` is the right exposure for the first build that `earlier` doesn't cover.
spec fn follows_rules(nodes: [Node], flaw: Flaw, earlier: [Exposure], it: Exposure) -> Bool {
  at = earlier.size
  node = nodes[at]
  is_named_fixed = flaw.fixed.has(at)
  gets_flawed_code =
    flaw.introduced.has(at) or (any parent in node.parents { earlier[parent].in_own_code })
  has_history = is_named_fixed
    or flaw.introduced.has(at)
    or (any parent in node.parents { earlier[parent].status is not :unaffected })
    or (any bundled in node.bundles { earlier[bundled].status is not :unaffected })

  it.in_own_code == (gets_flawed_code and not is_named_fixed)
    and it.is_consistent(at)
    and (every held in 0..at {
      it.in_copies.has(held)
        == (gets_flawed_copy(nodes, earlier, node, held) and not is_named_fixed)
    })
    and (it.status is :fixed) == (has_history and it.status is not :affected)
}

// A build has a flawed copy if it imports one, or if a parent had one that it leaves alone.
spec fn gets_flawed_copy(nodes: [Node], earlier: [Exposure], node: Node, held: Int) -> Bool {
  (node.bundles.has(held) and earlier[held].status is :affected)
    or (leaves_alone(nodes, node, held)
      and any parent in node.parents { earlier[parent].in_copies.has(held) })
}

spec fn leaves_alone(nodes: [Node], node: Node, held: Int) -> Bool {
  not node.drops.has(nodes[held].package)
    and every bundled in node.bundles { nodes[bundled].package != nodes[held].package }
}

// Each exposure's set has just its flawed copies.
spec fn Lineage.are_held_in(self, sets: Holdings, exposures: [Exposure]) -> Bool {
  every exposure in exposures {
    @is_set_before(sets, exposure.copies, exposures.size)
      and exposure.in_copies == builds_of(sets.members[exposure.copies])
  }
}

spec fn builds_of(copies: [Held]) -> [Size] { copies.map(held => held.content) }

// The set's copies are of builds before `end`, and each has its own package's number.
spec fn Lineage.is_set_before(self, sets: Holdings, set: Size, end: Int) -> Bool {
  set < sets.members.size and end <= @nodes.size and every held in sets.members[set] {
    held.content < end
      and @packages.position(@nodes[held.content].package) == some(Int(held.package))
  }
}

// Returns the exposure of the first build that `earlier` doesn't cover.
fn Lineage.next_exposure(self, flaw: Flaw, earlier: [Exposure], edit sets: Holdings) -> Exposure {
  proved require earlier.size < @nodes.size and @are_held_in(sets, earlier)
  claim follows_rules(@nodes, flaw, earlier, result)
  claim @are_held_in(sets, earlier + [result])

  at = earlier.size
  node = @nodes[at]
  if flaw.fixed.has(at) { return Exposure { status: :fixed } }

  in_own_code = flaw.introduced.has(at) or node.parents.any(parent => earlier[parent].in_own_code)
  copies = @copies_in(node, earlier, edit sets)
  if in_own_code or not sets.is_empty(copies) {
    spec positions = builds_of(sets.members[copies])
    return Exposure { status: :affected, in_own_code, copies, in_copies: proof_only(positions) }
  }

  has_history = node.parents.any(parent => earlier[parent].status is not :unaffected)
    or node.bundles.any(bundled => earlier[bundled].status is not :unaffected)
  Exposure { status: if has_history { :fixed } else { :unaffected } }
}

// Returns the set of the flawed copies that a build imports or inherits.
fn Lineage.copies_in(self, node: Node, earlier: [Exposure], edit sets: Holdings) -> Size {
  proved require earlier.size < @nodes.size and node.has_sources_before(earlier.size)
  proved require @are_held_in(sets, earlier)
  claim sets.adds_to(old sets) and @is_set_before(sets, result, earlier.size)
  claim every held in 0..earlier.size {
    builds_of(sets.members[result]).has(held) == gets_flawed_copy(@nodes, earlier, node, held)
  }

  inherited = @parents_copies(node, earlier, edit sets)
  replaced: List<Size> = if sets.is_empty(inherited) { [] } else { @replaced_packages(node) }
  imported = node.bundles
    .filter(bundled => earlier[bundled].status is :affected)
    .map(bundled => Held { package: @package_number(bundled), content: bundled })

  copies = sets.replace(inherited, replaced, imported)
  prove every held in imported { builds_of(sets.members[copies]).has(held.content) }
  prove every held in sets.members[inherited] {
    if leaves_alone(@nodes, node, held.content) {
      builds_of(sets.members[copies]).has(held.content)
    }
  }

  copies
}

// Returns the set of the flawed copies that any of a build's parents holds.
fn Lineage.parents_copies(self, node: Node, earlier: [Exposure], edit sets: Holdings) -> Size {
  proved require earlier.size < @nodes.size and node.has_sources_before(earlier.size)
  proved require @are_held_in(sets, earlier)
  claim sets.adds_to(old sets) and @is_set_before(sets, result, earlier.size)
  claim every held in 0..earlier.size {
    builds_of(sets.members[result]).has(held)
      == any parent in node.parents { earlier[parent].in_copies.has(held) }
  }

  var copies = holdings.empty
  for done, parent in node.parents {
    invariant sets.adds_to(old sets) and @is_set_before(sets, copies, earlier.size)
    invariant every held in 0..earlier.size {
      builds_of(sets.members[copies]).has(held)
        == any each in node.parents[..done] { earlier[each].in_copies.has(held) }
    }

    copies = sets.union(copies, earlier[parent].copies)
  }

  copies
}

pub fn Lineage.package_number(self, bundled: Size) -> Size {
  @packages.position(@nodes[bundled].package) else panic("an imported package has no number")
}

// Returns the packages whose inherited copies a build doesn't keep.
pub fn Lineage.replaced_packages(self, node: Node) -> List<Size> {
  proved require node.has_sources_before(@nodes.size)
  claim every held, other in @nodes {
    if @packages.position(other.package) is some(number) {
      result.has(number) == not leaves_alone(@nodes, node, held)
    }
  }

  claim every number: Int {
    (any each in result { each == number }) == @is_among(replaced_by(@nodes, node), number)
  }

  dropped: List<Size> = node.drops.filter_map(package => Size(try @packages.position(package)))
  dropped + node.bundles.map(bundled => @package_number(bundled))
}
