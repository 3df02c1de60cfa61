// Follows many flaws through a lineage at once. An image's history may have 100,000 builds and
// thousands of flaws, too many to trace one by one. A flaw is known by its place in a list.
part proofs/sweep

import bitset { BitSet }
import ./flaw_sets { FlawSets }
import ./holdings { Held, Holdings }
import ./lineage { Flaw, Lineage, Node, carries, replaced_by }

// More at once would take fewer sweeps, but more memory for each.
const flaws_per_sweep = 512

// Returns the flaws that affect each of these builds.
pub fn find_flaws(lineage: Lineage, flaws: [Flaw], builds: [Size]) -> List<BitSet> {
  proved require every at in builds { at < lineage.nodes.size }
  claim are_flaws_of(lineage, flaws, builds, result)

  var found = List.filled(builds.size, BitSet()), done: Size = 0
  while done < flaws.size {
    end = min(done + flaws_per_sweep, flaws.size)
    add_from(edit found, done, sweep_once(lineage, flaws[done..end], builds))
    done = end
  }

  found
}

pub spec fn are_flaws_of(lineage: Lineage, flaws: [Flaw], builds: [Size], found: [BitSet]) -> Bool {
  found.size == builds.size and every i, at in builds {
    every k: Int {
      found[i].has(k) == (0 <= k < flaws.size and carries(lineage.nodes, flaws[k], at, []))
    }
  }
}

// Adds one sweep's flaws to each build's. Their places in the whole list begin at `first`.
fn add_from(edit found: List<BitSet>, first: Size, swept: [BitSet]) {
  proved require swept.size == found.size
  claim found.size == swept.size and every i in 0..swept.size {
    every k: Int {
      found[i].has(k) == ((old found)[i].has(k) or has_from(swept[i], first, k))
    }
  }

  for i, flaws in swept { add_each(edit found[i], first, flaws) }
}

fn add_each(edit found: BitSet, first: Size, flaws: BitSet) {
  claim every k: Int {
    found.has(k) == ((old found).has(k) or has_from(flaws, first, k))
  }

  listed = flaws.list()
  for done, new in listed {
    invariant every k: Int {
      found.has(k) == ((old found).has(k) or any each in listed[..done] { first + each == k })
    }

    found.add(first + new)
  }
}

spec fn has_from(flaws: BitSet, first: Size, k: Int) -> Bool { first <= k and flaws.has(k - first) }

fn sweep_once(lineage: Lineage, flaws: [Flaw], builds: [Size]) -> List<BitSet> {
  proved require every at in builds { at < lineage.nodes.size }
  claim are_flaws_of(lineage, flaws, builds, result)

  named = Named.of(flaws)
  var sweep = Sweep(lineage), carried = List<Carried>()
  for at in 0..lineage.nodes.size {
    invariant carried.size == at and sweep.are_right(lineage, flaws, carried)

    spec before = sweep
    next = sweep.next(lineage, named, carried)
    proof stay_right(before, sweep, lineage, flaws, carried)
    carried.push(next)
  }

  builds.map(at => copy sweep.sets.members[carried[at].all])
}

// The flaws that entered each build, and those that are fixed in it, where there are any.
type Named { entered: Map<Size, BitSet>, fixed: Map<Size, BitSet>, flaws: ProofOnly<List<Flaw>> }
  claim every at: Size {
    every k: Int {
      names(@entered, at, k) == (0 <= k < @flaws.size and @flaws[k].introduced.has(at))
        and names(@fixed, at, k) == (0 <= k < @flaws.size and @flaws[k].fixed.has(at))
    }
  }

spec fn names(named: Map<Size, BitSet>, at: Size, k: Int) -> Bool {
  named.get(at) is some(flaws) and flaws.has(k)
}

fn Named.of(flaws: [Flaw]) -> Named {
  claim result.flaws == flaws

  var entered = Map<Size, BitSet>(), fixed = Map<Size, BitSet>()
  for done, flaw in flaws {
    invariant every at: Size {
      every k: Int {
        names(entered, at, k) == (0 <= k < done and flaws[k].introduced.has(at))
          and names(fixed, at, k) == (0 <= k < done and flaws[k].fixed.has(at))
      }
    }

    name(edit entered, flaw.introduced, done)
    name(edit fixed, flaw.fixed, done)
  }

  Named { entered, fixed, flaws: proof_only(flaws) }
}

fn name(edit named: Map<Size, BitSet>, builds: [Size], flaw: Size) {
  claim every at: Size {
    every k: Int {
      names(named, at, k) == (names(old named, at, k) or (k == flaw and builds.has(at)))
    }
  }

  for done, build in builds {
    invariant every at: Size {
      every k: Int {
        names(named, at, k) == (names(old named, at, k) or (k == flaw and builds[..done].has(at)))
      }
    }

    named.get_or_insert(build, BitSet()).add(flaw)
  }
}

// Where one build has flaws. `own` and `all` are sets of flaws, and `copies` is a set of copies.
data Carried { own: Size, copies: Size, all: Size }

// A copy's content is its set of flaws, so copies that have the same flaws are alike.
type Sweep {
  sets: FlawSets,
  holdings: Holdings,
  totals: Map<Size, Size> = Map(),  // The flaws in all of a set of copies, once that's been needed.
}
  claim every copies, total in @totals { is_total(@sets, @holdings, copies, total) }

// Holdings needs a bound on a copy's content, which here is the place of its set of flaws in
// `sets`. A request hasn't the memory for nearly this many.
const max_flaw_sets = 1 << 32

fn Sweep.new(lineage: Lineage) -> Sweep {
  Sweep { sets: FlawSets(), holdings: Holdings(lineage.packages.size, max_flaw_sets) }
}

// Returns where the first build that `earlier` doesn't cover has flaws.
fn Sweep.next(edit self, lineage: Lineage, named: Named, earlier: [Carried]) -> Carried {
  proved require earlier.size < lineage.nodes.size and @are_right(lineage, named.flaws, earlier)
  claim @adds_to(old self) and @is_right(lineage, named.flaws, earlier.size, result)

  at = earlier.size
  own = @own_flaws(lineage, named, earlier)
  copies = @copies_in(lineage, named, earlier)
  in_copies = @flaws_in_copies(copies)
  all = @union(own, in_copies)
  carried = Carried { own, copies, all }
  proof has_all_flaws(self, lineage, named.flaws, at, carried, in_copies)
  carried
}

fn Sweep.union(edit self, one: Size, other: Size) -> Size {
  proved require one < @sets.members.size and other < @sets.members.size
  claim @adds_to(old self) and result < @sets.members.size
  claim every k: Int {
    @sets.members[result].has(k) == (@sets.members[one].has(k) or @sets.members[other].has(k))
  }

  @sets.union(one, other)
}

// Returns the set of the flaws in the next build's own code.
fn Sweep.own_flaws(edit self, lineage: Lineage, named: Named, earlier: [Carried]) -> Size {
  proved require earlier.size < lineage.nodes.size and @are_right(lineage, named.flaws, earlier)
  claim @adds_to(old self) and is_own_set(@sets, lineage, named.flaws, earlier.size, result)

  at = earlier.size
  parents = lineage.nodes[at].parents
  var own = if named.entered.get(at) is some(new) { @sets.add(new) } else { flaw_sets.empty }
  for done, parent in parents {
    invariant @sets.adds_to(old @sets) and own < @sets.members.size
    invariant every k: Int {
      @sets.members[own].has(k)
        == (names(named.entered, at, k)
          or any each in parents[..done] { (old @sets).members[earlier[each].own].has(k) })
    }

    own = @sets.union(own, earlier[parent].own)
  }

  if named.fixed.get(at) is some(gone) { @sets.without(own, gone) } else { own }
}

// Returns the set of the flawed copies that the next build holds.
fn Sweep.copies_in(edit self, lineage: Lineage, named: Named, earlier: [Carried]) -> Size {
  proved require earlier.size < lineage.nodes.size and @are_right(lineage, named.flaws, earlier)
  claim @adds_to(old self) and @is_copy_set(lineage, named.flaws, earlier.size, result)

  at = earlier.size
  node = lineage.nodes[at]
  inherited = @merged(node.parents.map(parent => earlier[parent].copies))
  replaced: List<Size> = if inherited == holdings.empty {
    []
  } else {
    lineage.replaced_packages(node)
  }

  imported = node.bundles
    .filter(bundled => earlier[bundled].all != flaw_sets.empty)
    .map(bundled => Held {
      package: lineage.package_number(bundled),
      content: earlier[bundled].all,
    })

  copies = @replace(inherited, replaced, imported)
  if named.fixed.get(at) is some(gone) { @patched(copies, gone) } else { copies }
}

fn Sweep.merged(edit self, sets: [Size]) -> Size {
  proved require every set in sets { @is_set(set) }
  claim @adds_to(old self) and @is_set(result)
  claim every package: Int {
    every k: Int {
      @has(result, package, k) == any set in sets { (old self).has(set, package, k) }
    }
  }

  var all = holdings.empty
  for done, set in sets {
    invariant @holdings.adds_to(old @holdings) and all < @holdings.members.size
    invariant every held: Held {
      @holdings.members[all].has(held)
        == any each in sets[..done] { (old @holdings).members[each].has(held) }
    }

    all = @holdings.union(all, set)
  }

  all
}

fn Sweep.replace(edit self, set: Size, packages: [Size], added: [Held]) -> Size {
  proved require @is_set(set) and every held in added { held.content < @sets.members.size }
  claim @adds_to(old self) and @is_set(result)
  claim every package: Int {
    every k: Int {
      @has(result, package, k)
        == (has_flaw(old @sets, added, package, k)
          or ((old self).has(set, package, k) and every each in packages { each != package }))
    }
  }

  @holdings.replace(set, packages, added)
}

// Returns the copies without these flaws. Any of them may change, so the set is made afresh.
fn Sweep.patched(edit self, copies: Size, gone: BitSet) -> Size {
  proved require @is_set(copies)
  claim @adds_to(old self) and @is_set(result)
  claim every package: Int {
    every k: Int {
      @has(result, package, k) == ((old self).has(copies, package, k) and not gone.has(k))
    }
  }

  total = @flaws_in_copies(copies)
  if not @sets.members[total].has_any(gone) { return copies }
  left = without(edit @sets, @holdings.list(copies), gone)
  @holdings.set_of(left)
}

// The copies of one package become one, or lines that are patched and merged again and again would
// double them each time.
fn without(edit sets: FlawSets, copies: [Held], gone: BitSet) -> List<Held> {
  proved require every held in copies { held.content < sets.members.size }
  claim sets.adds_to(old sets) and every held in result { held.content < sets.members.size }
  claim every package: Int {
    every k: Int {
      has_flaw(sets, result, package, k)
        == (has_flaw(old sets, copies, package, k) and not gone.has(k))
    }
  }

  var left = Map<Size, Size>()
  for done, held in copies {
    invariant sets.adds_to(old sets) and every _, content in left { content < sets.members.size }
    invariant every package: Size {
      every k: Int {
        (left.get(package) is some(content) and sets.members[content].has(k))
          == (has_flaw(old sets, copies[..done], package, k) and not gone.has(k))
      }
    }

    rest = sets.without(held.content, gone)
    if rest == flaw_sets.empty { continue }
    left[held.package] = sets.union(left.get(held.package) else flaw_sets.empty, rest)
  }

  left.map((package, content) => Held { package, content })
}

// Returns the set of the flaws in any of these copies.
// allow(may-not-terminate): a part is made of parts that are older.
fn Sweep.flaws_in_copies(edit self, copies: Size) -> Size {
  proved require @is_set(copies)
  claim @adds_to(old self) and is_total(@sets, @holdings, copies, result)

  if copies == holdings.empty { return flaw_sets.empty }
  if @totals.get(copies) is some(known) { return known }
  total = match @holdings.part(copies) {
    :few(few) => @sets.add(flaws_in_each(@sets, few))
    :split(halves) => {
      (low, high) = (@flaws_in_copies(halves.low), @flaws_in_copies(halves.high))
      @union(low, high)
    }
  }

  @totals[copies] = total
  total
}

fn flaws_in_each(sets: FlawSets, copies: [Held]) -> BitSet {
  proved require every held in copies { held.content < sets.members.size }
  claim every k: Int {
    result.has(k) == any held in copies { sets.members[held.content].has(k) }
  }

  var flaws = BitSet()
  for held in copies { flaws.add_all(sets.members[held.content]) }

  flaws
}
