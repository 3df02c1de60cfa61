// The sets of flawed copies that builds hold. An image may hold thousands, and be rebuilt as often,
// so a set is a tree that shares its parts with the others. One that's made from another only adds
// the parts that differ. A set is known by its place in a Holdings.

// A copy, by the number of its package. `content` is any number that tells that package's copies
// apart, such as the position of the build that was copied.
pub data Held { package: Size, content: Size }

// `low` has the copies that come before `pivot`, and `high` has the rest.
pub type Part = few(List<Held>) | split(Split)
pub data Split { pivot: Held, low: Size, high: Size }

const max_few = 32

pub const empty: Size = 0

fn Held.is_before(self, other: Held) -> Bool {
  @package < other.package or (@package == other.package and @content < other.content)
}

// The copies that a part may have, out of all that there could be, in order. A part is always
// split in the middle of its span, so sets that are alike have the same parts.
data Span { from: Int, to: Int }

fn Span.middle(self) -> Int { (@from + @to) / 2 }
fn Span.low(self) -> Span { Span { from: @from, to: @middle() } }
fn Span.high(self) -> Span { Span { from: @middle(), to: @to } }

pub type Holdings {
  package_count: Size,
  content_count: Size,
  parts: Set<Part>,
  pub readonly members: ProofOnly<List<List<Held>>>,  // The copies in each of those.

  // Two lines that are merged again and again bring together the same parts each time.
  unions: Map<(Size, Size), Size> = Map(),
}
  claim @members.size == @parts.size and @members.size > 0 and @members[empty].size == 0
  claim every at in 0..@members.size { is_made_of(@members, @parts.key_at(at), @members[at]) }
  claim every (one, other), both in @unions {
    max(max(one, other), both) < @members.size
      and is_union(@members[one], @members[other], @members[both])
  }

pub spec fn is_made_of(sets: [List<Held>], part: Part, copies: [Held]) -> Bool {
  match part {
    :few(few) => copies == few
    :split(Split { pivot, low, high }) => low < sets.size
      and high < sets.size
      and copies == sets[low] + sets[high]
      and copies.size > 0
      and (every held in sets[low] { held.is_before(pivot) })
      and (every held in sets[high] { not held.is_before(pivot) })
  }
}

// Every set that there was is still there, and unchanged.
pub spec fn Holdings.adds_to(self, before: Holdings) -> Bool {
  before.members.size <= @members.size
    and every at, copies in before.members { @members[at] == copies }
}

// Every copy's package and content have to be below these counts.
pub fn Holdings.new(package_count: Size, content_count: Size) -> Holdings {
  Holdings {
    package_count,
    content_count,
    parts: Set.of([Part.few([])]),
    members: proof_only([[]]),
  }
}

pub fn Holdings.is_empty(self, set: Size) -> Bool {
  proved require set < @members.size
  claim result == (@members[set].size == 0)

  @parts.key_at(set) is :few(few) and few.is_empty()
}

// For a caller that works something out once for each part, and not again for each set.
pub fn Holdings.part(self, set: Size) -> read Part {
  proved require set < @members.size
  claim is_made_of(@members, result, @members[set])

  @parts.key_at(set)
}

// allow(may-not-terminate): each level halves a Span.
pub fn Holdings.list(self, set: Size) -> List<Held> {
  proved require set < @members.size
  claim result == @members[set]

  match @parts.key_at(set) {
    :few(few) => few
    :split(halves) => @list(halves.low) + @list(halves.high)
  }
}

// Returns the set of just these copies, which have no repeats.
pub fn Holdings.set_of(edit self, take copies: List<Held>) -> Size {
  claim @adds_to(old self) and result < @members.size
  claim every held: Held { @members[result].has(held) == (old copies).has(held) }

  @add_all(@whole(), copies)
}

// Returns the set with these copies in place of any that it has of these packages.
pub fn Holdings.replace(edit self, set: Size, packages: [Size], added: [Held]) -> Size {
  proved require set < @members.size
  claim @adds_to(old self) and result < @members.size
  claim is_replaced((old @members)[set], packages, added, @members[result])

  @replace_in(@whole(), set, packages, added)
}

pub spec fn is_replaced(before: [Held], packages: [Size], added: [Held], after: [Held]) -> Bool {
  every held: Held {
    after.has(held) == (added.has(held) or (before.has(held) and not packages.has(held.package)))
  }
}

pub fn Holdings.union(edit self, one: Size, other: Size) -> Size {
  proved require one < @members.size and other < @members.size
  claim @adds_to(old self) and result < @members.size
  claim is_union((old @members)[one], (old @members)[other], @members[result])

  @union_in(@whole(), one, other)
}

pub spec fn is_union(one: [Held], other: [Held], both: [Held]) -> Bool {
  every held: Held { both.has(held) == (one.has(held) or other.has(held)) }
}

fn Holdings.whole(self) -> Span { Span { from: 0, to: @package_count * @content_count } }

// allow(may-not-terminate): each level halves a Span.
fn Holdings.replace_in(edit self, span: Span, set: Size, packages: [Size], added: [Held]) -> Size {
  proved require set < @members.size
  claim @adds_to(old self) and result < @members.size
  claim is_replaced((old @members)[set], packages, added, @members[result])

  if packages.is_empty() and added.is_empty() { return set }
  Split { pivot, low, high } = match @parts.key_at(set) {
    :few(few) => {
      // The same copies in another order would be a new part.
      if packages.is_empty() and added.all(held => few.has(held)) { return set }
      copies = added + few.filter(held => not packages.has(held.package))
      return @add_all(span, if copies.size > 1 { Set.of(copies).keys() } else { copies })
    }
    :split(halves) => halves
  }

  new_low = @replace_in(
    span.low(),
    low,
    packages.filter(package => package <= pivot.package),
    added.filter(held => held.is_before(pivot)),
  )
  new_high = @replace_in(
    span.high(),
    high,
    packages.filter(package => package >= pivot.package),
    added.filter(held => not held.is_before(pivot)),
  )
  @join(Split { pivot, low: new_low, high: new_high })
}

// allow(may-not-terminate): each level halves a Span.
fn Holdings.union_in(edit self, span: Span, one: Size, other: Size) -> Size {
  proved require one < @members.size and other < @members.size
  claim @adds_to(old self) and result < @members.size
  claim is_union((old @members)[one], (old @members)[other], @members[result])

  if one == other or one == empty { return other }
  if @parts.key_at(one) is :split(first)
      and @parts.key_at(other) is :split(second)
      and first.pivot == second.pivot {
    low = @union_in(span.low(), first.low, second.low)
    high = @union_in(span.high(), first.high, second.high)
    return @join(Split { pivot: first.pivot, low, high })
  }

  if @unions.get((one, other)) is some(known) { return known }
  (small, large) = if @parts.key_at(one) is :few(_) { (one, other) } else { (other, one) }
  both = @replace_in(span, large, [], @list(small))
  @unions[(one, other)] = both
  both
}

// Returns the set of these copies, which have no repeats.
// allow(may-not-terminate): each level halves a Span.
fn Holdings.add_all(edit self, span: Span, take copies: List<Held>) -> Size {
  claim @adds_to(old self) and result < @members.size
  claim every held: Held { @members[result].has(held) == (old copies).has(held) }

  spec listed = copies
  if copies.size <= max_few { return @add(:few(copies), proof_only(listed)) }
  pivot = Held { package: span.middle() / @content_count, content: span.middle() % @content_count }
  low = @add_all(span.low(), copies.filter(held => held.is_before(pivot)))
  high = @add_all(span.high(), copies.filter(held => not held.is_before(pivot)))
  @join(Split { pivot, low, high })
}

fn Holdings.join(edit self, halves: Split) -> Size {
  proved require halves.low < @members.size and halves.high < @members.size
  proved require every held in @members[halves.low] { held.is_before(halves.pivot) }
  proved require every held in @members[halves.high] { not held.is_before(halves.pivot) }
  claim @adds_to(old self) and result < @members.size
  claim is_union((old @members)[halves.low], (old @members)[halves.high], @members[result])

  if @is_empty(halves.low) and @is_empty(halves.high) { return empty }
  @add(:split(halves), proof_only(@members[halves.low] + @members[halves.high]))
}

// Returns the part's place, which is an old one if any set already has that part.
fn Holdings.add(edit self, take part: Part, copies: ProofOnly<List<Held>>) -> Size {
  proved require is_made_of(@members, part, copies)
  claim @adds_to(old self) and result < @members.size and @members[result] == copies

  if @parts.position(part) is some(known) { return known }
  @parts.put(part)
  @members = proof_only(@members + [copies])
  @parts.size - 1
}
