// The model's worlds have too few flaws for a second sweep, and too few copies to split a set. So
// large lineages are compared here with tracing each flaw alone.
import random { Rng }
import tasks

fn some_below(edit rng: Rng, end: Size, counts: [Size]) -> List<Size> {
  var chosen = List<Size>()
  if end == 0 { return chosen }
  for _ in 0..counts[rng.below(counts.size)] { chosen.push(rng.below(end)) }
  chosen
}

// One package has half of the builds, so that a build may hold many copies of it.
fn random_package(edit rng: Rng) -> Text { "p{rng.below(2) * rng.below(60)}" }

fn random_lineage(edit rng: Rng, size: Size) -> Lineage {
  var lineage = Lineage()
  for at in 0..size {
    _ = lineage.add(Node {
      package: random_package(edit rng),
      parents: some_below(edit rng, at, [0, 1, 1, 1, 3]),
      bundles: some_below(edit rng, at, [0, 0, 0, 0, 1, 3, 90]),
      drops: some_below(edit rng, 60, [0, 0, 1, 20]).map(n => "p{n}"),
    })
  }

  lineage
}

test "a sweep finds just the flaws that tracing each one does" (seed: u64) {
  var rng = random.new(seed), flaws = List<Flaw>()
  lineage = random_lineage(edit rng, 120)
  for _ in 0..[0, 3, 70, flaws_per_sweep, 2 * flaws_per_sweep + 1][rng.below(5)] {
    flaws.push(Flaw {
      introduced: some_below(edit rng, 120, [0, 1, 1, 5]),
      fixed: some_below(edit rng, 120, [0, 1, 10]),
    })
  }

  builds = some_below(edit rng, 120, [100])
  spreads = flaws.map(flaw => lineage.trace_flaw(flaw))
  numbers = List.filled_by(flaws.size, k => Size(k))
  expect find_flaws(lineage, flaws, builds).map(found => found.list())
    == builds.map(at => numbers.filter(k => spreads[k].exposures[at].status is :affected))
}

test "two lines that each patch a copy, and are then merged, don't double it" {
  var lineage = Lineage(), flaws = List<Flaw>()
  zlib = lineage.add(Node { package: "zlib" })
  var merged = lineage.add(Node { package: "app", bundles: [zlib] })
  for _ in 0..100 {
    sides = List.filled_by(2, _ => lineage.add(Node { package: "app", parents: [merged] }))
    for side in sides { flaws.push(Flaw { introduced: [zlib], fixed: [side] }) }
    merged = lineage.add(Node { package: "app", parents: sides })
  }

  limits = tasks.Limits { memory: 1_000_000 }
  expect tasks.isolated(limits, () => find_flaws(lineage, flaws, [merged])[0].count()) == flaws.size
}
