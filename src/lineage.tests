fn lineage_of(nodes: [Node]) -> Lineage {
  var lineage = Lineage()
  for node in nodes { _ = lineage.add(node) }
  lineage
}

fn statuses_of(nodes: [Node], introduced: List<Size>, fixed: List<Size>) -> Text {
  spread = lineage_of(nodes).trace_flaw(Flaw { introduced, fixed })
  spread.exposures.map(exposure => exposure.status.name).join(" ")
}

fn zlib(parents: List<Size> = []) -> Node { Node { package: "zlib", parents } }

fn app(parents: List<Size> = [], bundles: List<Size> = [], drops: List<Text> = []) -> Node {
  Node { package: "app", parents, bundles, drops }
}

expect statuses_of([], [], []) == ""

test "a flaw passes down from where it entered to where it's fixed" {
  chain = [zlib(), zlib([0]), zlib([1]), zlib([2]), zlib([3])]
  expect statuses_of(chain, [1], [3]) == "unaffected affected affected fixed fixed"
}

test "a fix on one line of descent does nothing for another" {
  expect statuses_of([zlib(), zlib([0]), zlib([0])], [0], [1]) == "affected fixed affected"
}

test "a flaw can enter again after its fix" {
  chain = [zlib(), zlib([0]), zlib([1]), zlib([2])]
  expect statuses_of(chain, [0, 2], [1]) == "affected fixed affected affected"
}

test "merging an affected build with a fixed one isn't a fix" {
  nodes = [zlib(), zlib([0]), zlib([0]), zlib([1, 2])]
  expect statuses_of(nodes, [0], [1]) == "affected fixed affected affected"
}

test "a copy carries the flaw, through other copies and to later builds" {
  nodes = [zlib(), Node { package: "png", bundles: [0] }, app(bundles: [1]), app([2])]
  expect statuses_of(nodes, [0], []) == "affected affected affected affected"
  spread = lineage_of(nodes).trace_flaw(Flaw { introduced: [0], fixed: [] })
  expect not spread.exposures[3].in_own_code and spread.flawed_copies(3) == [1]
}

test "a copy that's recorded twice is held once" {
  nodes = [zlib(), app(bundles: [0, 0]), app([1])]
  spread = lineage_of(nodes).trace_flaw(Flaw { introduced: [0], fixed: [] })
  expect spread.flawed_copies(1) == [0] and spread.flawed_copies(2) == [0]
}

test "fixing a library leaves its copies affected, until they're replaced or dropped" {
  nodes = [zlib(), zlib([0]), app(bundles: [0]), app([2]), app([3], [1]), app([3], drops: ["zlib"])]
  expect statuses_of(nodes, [0], [1]) == "affected fixed affected affected fixed fixed"
}

test "importing or dropping another package leaves a flaw in a build's own code or other copies" {
  png = Node { package: "png" }
  nodes = [zlib(), png, app(bundles: [0]), app([2], [1]), app([3], drops: ["png"])]
  expect statuses_of(nodes, [2], []) == "unaffected unaffected affected affected affected"
  expect statuses_of(nodes, [0], []) == "affected unaffected affected affected affected"
}

test "a copy that's patched in place stays fixed, until a flawed one is imported again" {
  nodes = [zlib(), app(bundles: [0]), app([1]), app([2]), app([3], [0])]
  expect statuses_of(nodes, [0], [2]) == "affected affected fixed fixed affected"
}

test "replacing a copy fixes neither the build's own code nor a copy inside another copy" {
  own = [zlib(), zlib([0]), app(bundles: [0]), app([2], [1])]
  expect statuses_of(own, [0, 2], [1]) == "affected fixed affected affected"

  nested = [
    zlib(),
    zlib([0]),
    Node { package: "png", bundles: [0] },
    app(bundles: [0, 2]),
    app([3], [1]),
  ]
  expect statuses_of(nested, [0], [1]) == "affected fixed affected affected affected"
}
