// Follows many flaws through a lineage at once. An image's history may have 100,000 builds and
// thousands of flaws, which is too many to trace one by one. A flaw is known by its place in a
// list.
import bitset { BitSet }
import ./flaw_sets { FlawSets }
import ./holdings { Held, Holdings }
import ./lineage { Flaw, Lineage, Node, carries }

// More at once would take fewer sweeps, but more memory for each.
const flaws_per_sweep = 512

// Returns the flaws that affect each of these builds.
pub fn flaws_in(history: Lineage, flaws: [Flaw], builds: [Size]) -> List<BitSet> {
  proved require every at in builds { at < history.nodes.size }
  claim result.size == builds.size
  claim every i, at in builds { are_flaws_of(history, flaws, at, result[i]) }

  var found = List.filled(builds.size, BitSet()), done: Size = 0
  while done < flaws.size {
    end = min(done + flaws_per_sweep, flaws.size)
    var sweep = Sweep(history)
    carried = sweep.run(history, flaws[done..end])
    for i, at in builds {
      for k in sweep.sets.members[carried[at].all].list() { found[i].add(done + k) }
    }

    done = end
  }

  found
}

pub spec fn are_flaws_of(history: Lineage, flaws: [Flaw], at: Int, found: BitSet) -> Bool {
  every k: Int {
    found.has(k) == (0 <= k < flaws.size and carries(history.nodes, flaws[k], at, []))
  }
}

// Where one build has flaws. `own` and `all` are sets of flaws, and `copies` is a set of copies.
data Carried { own: Size, copies: Size, all: Size }

// A copy's content is its set of flaws, so copies that have the same flaws are alike.
type Sweep {
  sets: FlawSets,
  holdings: Holdings,
  totals: Map<Size, Size> = Map(),  // The flaws in all of a set of copies, once that's been needed.
}

fn Sweep.new(history: Lineage) -> Sweep {
  // There isn't the memory for that many sets of flaws.
  Sweep { sets: FlawSets(), holdings: Holdings(history.packages.size, 1 << 32) }
}

fn Sweep.run(edit self, history: Lineage, flaws: [Flaw]) -> List<Carried> {
  var entered = Map<Size, BitSet>(), fixed = Map<Size, BitSet>()
  for k, flaw in flaws {
    for at in flaw.introduced { entered.get_or_insert(at, BitSet()).add(k) }
    for at in flaw.fixed { fixed.get_or_insert(at, BitSet()).add(k) }
  }

  var carried = List<Carried>()
  for at, node in history.nodes {
    var own = flaw_sets.empty, copies = holdings.empty
    for parent in node.parents {
      own = @sets.union(own, carried[parent].own)
      copies = @holdings.union(copies, carried[parent].copies)
    }

    if entered.get(at) is some(new) {
      added = @sets.add(new)
      own = @sets.union(own, added)
    }

    copies = @with_imports(history, node, carried, copies)
    if fixed.get(at) is some(gone) {
      own = @sets.without(own, gone)
      copies = @patched(copies, gone)
    }

    in_copies = @flaws_in_copies(copies)
    carried.push(Carried { own, copies, all: @sets.union(own, in_copies) })
  }

  carried
}

// Returns the copies that a build holds after its imports and drops.
fn Sweep.with_imports(
  edit self,
  history: Lineage,
  node: Node,
  carried: [Carried],
  inherited: Size,
) -> Size {
  replaced: List<Size> = if inherited == holdings.empty {
    []
  } else {
    history.replaced_packages(node)
  }

  imported = node.bundles
    .filter(bundled => carried[bundled].all != flaw_sets.empty)
    .map(bundled => Held {
      package: history.package_number(bundled),
      content: carried[bundled].all,
    })

  @holdings.replace(inherited, replaced, imported)
}

// Returns the copies without these flaws. Those of one package become one, or lines that are
// patched and merged again and again would double them each time.
fn Sweep.patched(edit self, copies: Size, gone: BitSet) -> Size {
  total = @flaws_in_copies(copies)
  if not @sets.members[total].has_any(gone) { return copies }

  var left = Map<Size, Size>()
  for held in @holdings.list(copies) {
    rest = @sets.without(held.content, gone)
    if rest == flaw_sets.empty { continue }
    left[held.package] = @sets.union(left.get(held.package) else flaw_sets.empty, rest)
  }

  @holdings.replace(holdings.empty, [], left.map((package, content) => Held { package, content }))
}

// allow(may-not-terminate): a part is made of parts that are older.
fn Sweep.flaws_in_copies(edit self, copies: Size) -> Size {
  if copies == holdings.empty { return flaw_sets.empty }
  if @totals.get(copies) is some(known) { return known }
  total = match @holdings.part(copies) {
    :few(few) => {
      var flaws = BitSet()
      for held in few { flaws.add_all(@sets.members[held.content]) }
      @sets.add(flaws)
    }
    :split(halves) => {
      (low, high) = (@flaws_in_copies(halves.low), @flaws_in_copies(halves.high))
      @sets.union(low, high)
    }
  }

  @totals[copies] = total
  total
}
