// The model's worlds are too small to split a set, so large ones are compared with plain lists
// here.
import random { Rng }

const builds = 400

// One package has half of the builds, and the others have two each.
fn copy_of(build: Size) -> Held {
  Held { package: if build % 2 == 0 { 50 } else { build / 4 }, content: build }
}

fn some_below(edit rng: Rng, end: Size) -> List<Size> {
  count = [0, 1, 3, 40, 300][rng.below(5)]
  var chosen = List<Size>()
  for _ in 0..count { chosen.push(rng.below(end)) }
  chosen
}

test "every set lists each of its copies once, whatever is made from it later" (seed: u64) {
  var rng = random.new(seed), sets = Holdings(builds / 4, builds)
  var made: List<(Size, List<Held>)> = [(empty, [])]
  for _ in 0..30 {
    (set, copies) = made[rng.below(made.size)]
    if rng.below(3) == 0 {
      (other, more) = made[rng.below(made.size)]
      made.push((sets.union(set, other), copies + more.filter(held => not copies.has(held))))
    } else {
      packages = some_below(edit rng, builds / 4)
      added = some_below(edit rng, builds).map(copy_of)
      kept = copies.filter(held => not packages.has(held.package))
      made.push((sets.replace(set, packages, added), Set.of(kept + added).keys()))
    }
  }

  for (set, copies) in made {
    expect sets.list(set).sorted_by(held => held.content) == copies.sorted_by(held => held.content)
    expect sets.is_empty(set) == copies.is_empty()
  }
}
