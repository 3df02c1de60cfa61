// What a sweep's sets mean, and why they give each flaw as a search back from the build would.
part of sweep

spec fn Sweep.adds_to(self, before: Sweep) -> Bool {
  @sets.adds_to(before.sets) and @holdings.adds_to(before.holdings)
}

spec fn Sweep.is_set(self, copies: Size) -> Bool { are_copies(@sets, @holdings, copies) }

spec fn are_copies(sets: FlawSets, kept: Holdings, copies: Size) -> Bool {
  copies < kept.members.size
    and every held in kept.members[copies] { held.content < sets.members.size }
}

// Whether a set of copies has a flaw in one of this package.
spec fn Sweep.has(self, copies: Size, package: Int, k: Int) -> Bool {
  copies < @holdings.members.size and has_flaw(@sets, @holdings.members[copies], package, k)
}

spec fn has_flaw(sets: FlawSets, copies: [Held], package: Int, k: Int) -> Bool {
  any held in copies {
    held.package == package
      and held.content < sets.members.size
      and sets.members[held.content].has(k)
  }
}

spec fn is_total(sets: FlawSets, kept: Holdings, copies: Size, total: Size) -> Bool {
  are_copies(sets, kept, copies) and total < sets.members.size and every k: Int {
    sets.members[total].has(k)
      == any held in kept.members[copies] { sets.members[held.content].has(k) }
  }
}

spec fn Sweep.are_right(self, lineage: Lineage, flaws: [Flaw], carried: [Carried]) -> Bool {
  every at, it in carried { @is_right(lineage, flaws, at, it) }
}

spec fn Sweep.is_right(self, lineage: Lineage, flaws: [Flaw], at: Int, it: Carried) -> Bool {
  is_own_set(@sets, lineage, flaws, at, it.own)
    and @is_copy_set(lineage, flaws, at, it.copies)
    and it.all < @sets.members.size
    and every k: Int {
      @sets.members[it.all].has(k)
        == (0 <= k < flaws.size and carries(lineage.nodes, flaws[k], at, []))
    }
}

spec fn is_own_set(sets: FlawSets, lineage: Lineage, flaws: [Flaw], at: Int, own: Size) -> Bool {
  own < sets.members.size and every k: Int {
    sets.members[own].has(k)
      == (0 <= k < flaws.size and is_in_own_code(lineage.nodes, flaws[k], at))
  }
}

spec fn Sweep.is_copy_set(self, lineage: Lineage, flaws: [Flaw], at: Int, copies: Size) -> Bool {
  @is_set(copies) and every package: Int {
    every k: Int {
      @has(copies, package, k)
        == (0 <= k < flaws.size and is_in_copy(lineage, flaws[k], at, package))
    }
  }
}

spec fn is_in_own_code(nodes: [Node], flaw: Flaw, at: Int) -> Bool {
  decreases at

  if not (0 <= at < nodes.size) or flaw.fixed.has(at) { return false }
  flaw.introduced.has(at)
    or any parent in nodes[at].parents { parent < at and is_in_own_code(nodes, flaw, parent) }
}

// Whether a build has the flaw in a copy of the package with this number.
spec fn is_in_copy(lineage: Lineage, flaw: Flaw, at: Int, package: Int) -> Bool {
  decreases at

  nodes = lineage.nodes
  if not (0 <= at < nodes.size) or flaw.fixed.has(at) { return false }
  (any bundled in nodes[at].bundles {
    bundled < at
      and lineage.packages.position(nodes[bundled].package) == some(package)
      and carries(nodes, flaw, bundled, [])
  })
    or (not lineage.is_among(replaced_by(nodes, nodes[at]), package)
      and any parent in nodes[at].parents {
        parent < at and is_in_copy(lineage, flaw, parent, package)
      })
}

proof fn is_in_own_code_or_a_copy(lineage: Lineage, flaw: Flaw, at: Int, replaced: [Text]) {
  require 0 <= at < lineage.nodes.size
  claim carries(lineage.nodes, flaw, at, replaced) == reaches_past(lineage, flaw, at, replaced)
  decreases at

  nodes = lineage.nodes
  further = replaced + replaced_by(nodes, nodes[at])
  prove every parent in nodes[at].parents {
    carries(nodes, flaw, parent, further) == reaches_past(lineage, flaw, parent, further)
  } by {
    is_in_own_code_or_a_copy(lineage, flaw, parent, further)
  }

  prove every bundled in nodes[at].bundles {
    lineage.packages.position(nodes[bundled].package) is some(package)
      and lineage.is_among(replaced, package) == replaced.has(nodes[bundled].package)
      and (is_in_copy(lineage, flaw, at, package)
        or flaw.fixed.has(at)
        or not carries(nodes, flaw, bundled, []))
  }
}

spec fn reaches_past(lineage: Lineage, flaw: Flaw, at: Int, replaced: [Text]) -> Bool {
  is_in_own_code(lineage.nodes, flaw, at) or any package: Int {
    is_in_copy(lineage, flaw, at, package) and not lineage.is_among(replaced, package)
  }
}

proof fn has_all_flaws(
  sweep: Sweep,
  lineage: Lineage,
  flaws: [Flaw],
  at: Int,
  it: Carried,
  total: Size,
) {
  require 0 <= at < lineage.nodes.size and it.all < sweep.sets.members.size
  require is_own_set(sweep.sets, lineage, flaws, at, it.own)
  require sweep.is_copy_set(lineage, flaws, at, it.copies)
  require is_total(sweep.sets, sweep.holdings, it.copies, total)
  require every k: Int {
    sweep.sets.members[it.all].has(k)
      == (sweep.sets.members[it.own].has(k) or sweep.sets.members[total].has(k))
  }

  claim sweep.is_right(lineage, flaws, at, it)

  prove every k: Int {
    sweep.sets.members[total].has(k) == any package: Int { sweep.has(it.copies, package, k) }
  } by {
    prove every held in sweep.holdings.members[it.copies] {
      if sweep.sets.members[held.content].has(k) { sweep.has(it.copies, held.package, k) }
    }
  }

  prove every k: Int {
    if 0 <= k < flaws.size {
      sweep.sets.members[it.all].has(k) == carries(lineage.nodes, flaws[k], at, [])
    }
  } by {
    is_in_own_code_or_a_copy(lineage, flaws[k], at, [])
  }
}

// Sets are only ever added, so what's known of the earlier builds still holds.
proof fn stay_right(
  before: Sweep,
  after: Sweep,
  lineage: Lineage,
  flaws: [Flaw],
  carried: [Carried],
) {
  require after.adds_to(before) and before.are_right(lineage, flaws, carried)
  claim after.are_right(lineage, flaws, carried)

  prove every at, it in carried { after.is_right(lineage, flaws, at, it) } by {
    keeps_set(before, after, it.copies)
  }
}

proof fn keeps_set(before: Sweep, after: Sweep, copies: Size) {
  require after.adds_to(before) and before.is_set(copies)
  claim after.is_set(copies) and every package: Int {
    every k: Int {
      after.has(copies, package, k) == before.has(copies, package, k)
    }
  }
}
