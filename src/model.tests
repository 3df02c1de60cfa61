// Compares the service's answers with a slow, plain model's, in small random worlds. The model
// works on the records as they were sent, and calls nothing of the service's.
import random { Rng }
import ./advisory { Advisory }
import ./audit { Finding, Installed, Update }
import ./catalog { Branch, BuildId, Catalog }
import ./coverage
import ./drafts { Drafts }
import ./lineage { Status }
import ./recording { Batch, BuildRecord }
import ./releases
import ./samples { advisory_for, id }

const packages: List<Text> = ["zlib", "png", "app"]
const branches: List<Text> = ["stable", "testing"]

data Shipped { branch: Text, build: BuildId, is_withdrawn: Bool }

data World {
  builds: Map<BuildId, BuildRecord> = Map(),
  shipped: List<Shipped> = [],  // Oldest first.
  advisories: List<Advisory> = [],
}

fn World.record_of(self, build: BuildId) -> BuildRecord {
  @builds.get(build) else panic("no build")
}

fn World.has_own_flaw(self, flaw: Advisory, build: BuildId) -> Bool {
  if flaw.fixed.has(build) { return false }
  flaw.introduced.has(build) or @record_of(build).parents.any(parent => @has_own_flaw(flaw, parent))
}

fn World.has_flawed_copy(self, flaw: Advisory, build: BuildId, package: Str) -> Bool {
  if flaw.fixed.has(build) { return false }
  record = @record_of(build)
  imported = record.bundles.filter(bundled => bundled.package == package)
  if not imported.is_empty() { return imported.any(bundled => @is_affected(flaw, bundled)) }
  not record.drops.any(dropped => dropped == package)
    and record.parents.any(parent => @has_flawed_copy(flaw, parent, package))
}

fn World.is_affected(self, flaw: Advisory, build: BuildId) -> Bool {
  @has_own_flaw(flaw, build) or packages.any(package => @has_flawed_copy(flaw, build, package))
}

fn World.has_met(self, flaw: Advisory, build: BuildId) -> Bool {
  record = @record_of(build)
  flaw.introduced.has(build)
    or flaw.fixed.has(build)
    or (record.parents + record.bundles).any(source => @has_met(flaw, source))
}

fn World.status(self, flaw: Advisory, build: BuildId) -> Status {
  if @is_affected(flaw, build) { return :affected }
  if @has_met(flaw, build) { :fixed } else { :unaffected }
}

fn World.derives_from(self, build: BuildId, ancestor: BuildId) -> Bool {
  @record_of(build).parents.any(parent => parent == ancestor or @derives_from(parent, ancestor))
}

fn World.flaws(self, build: BuildId) -> List<Int> {
  var numbers = List<Int>()
  for at, flaw in @advisories {
    if @is_affected(flaw, build) { numbers.push(at + 1) }
  }

  numbers
}

fn World.line(self, branch: Str, package: Str) -> List<Shipped> {
  @shipped.filter(it => it.branch == branch and it.build.package == package)
}

fn World.lacks_fix(self, flaw: Advisory, branch: Str) -> Bool {
  packages.any(package => {
    offered = @line(branch, package).filter(it => not it.is_withdrawn)
    offered.last() is some(current) and @is_affected(flaw, current.build)
  })
}

fn World.finding(self, branch: Str, build: BuildId) -> Finding {
  var finding = Finding { package: build.package, version: build.version, status: :unknown }
  if not @shipped.any(it => it.build == build) { return finding }
  flaws = @flaws(build)
  finding.status = if flaws.is_empty() { :clear } else { :affected }
  finding.advisories = flaws

  line = @line(branch, build.package)
  var fewest = flaws.size
  for at, offer in reverse line {
    is_forward = match line.find_where(it => it.build == build) {
      some(own) => at > own or line[own].is_withdrawn
      none => @derives_from(offer.build, build)
    }

    leaves = @flaws(offer.build)
    is_safe = leaves.all(number => flaws.has(number))
    if is_forward and is_safe and not offer.is_withdrawn and leaves.size < fewest {
      fewest = leaves.size
      fixes = flaws.filter(number => not leaves.has(number))
      finding.update = Update { version: offer.build.version, fixes, leaves }
    }
  }

  finding
}

fn some_of(edit rng: Rng, builds: [BuildId], one_in: Size) -> List<BuildId> {
  var chosen = List<BuildId>()
  for build in builds {
    if rng.below(one_in) == 0 { chosen.push(build) }
  }

  chosen
}

fn random_world(edit rng: Rng) -> World {
  var world = World {}
  for count in 0..12 {
    // Versions are in no order, so that nothing can pass by comparing them.
    new = id("{packages[rng.below(3)]}/{rng.below(100)}.{count}")
    earlier = world.builds.keys()
    var parents = some_of(edit rng, earlier, 12)
    if rng.choice(earlier.filter(it => it.package == new.package)) is some(own) {
      parents.push(own)
    }

    bundles = some_of(edit rng, earlier, 8)
    drops = some_of(edit rng, earlier, 12).map(it => it.package)
    world.builds[new] = BuildRecord {
      package: new.package,
      version: new.version,
      parents,
      bundles,
      drops,
    }
  }

  all = world.builds.keys()
  for branch in branches {
    var shipped = all.filter(_ => rng.below(3) > 0)
    if rng.below(2) == 0 { rng.shuffle(edit shipped) }
    for build in shipped {
      world.shipped.push(Shipped { branch, build, is_withdrawn: rng.below(6) == 0 })
    }
  }

  for _ in 0..3 {
    introduced = [all[rng.below(6)]] + some_of(edit rng, all, 12)
    fixed = some_of(edit rng, all, 4).filter(it => not introduced.has(it))
    world.advisories.push(Advisory { ..advisory_for(""), introduced, fixed })
  }

  world
}

fn catalog_of(world: World) -> Catalog {
  var catalog = Catalog {}, drafts = Drafts()
  for branch in branches { catalog.branches.put(branch, Branch { is_supported: true }) }
  recording.record(edit catalog, Batch { builds: world.builds.values() })
  for it in world.shipped {
    releases.release(edit catalog, it.branch, [it.build])
    if it.is_withdrawn { releases.withdraw(edit catalog, it.branch, [it.build]) }
  }

  for at, flaw in world.advisories {
    drafts.add("{at}", flaw, none)
    _ = drafts.publish(edit catalog, "{at}", 1, Moment.epoch())
  }

  catalog
}

test "statuses and branches agree with the model" (seed: u64) {
  var rng = random.new(seed)
  world = random_world(edit rng)
  catalog = catalog_of(world)
  for flaw in world.advisories {
    statuses = coverage.of_builds(catalog, flaw)
    for build, _ in world.builds {
      expect (statuses.get(build)?.status else :unaffected) == world.status(flaw, build)
    }

    expect coverage.of_branches(catalog, statuses).map(it => (it.branch, it.lacks_fix))
      == branches.map(branch => (branch, world.lacks_fix(flaw, branch)))
  }
}

test "findings agree with the model, for a whole list or a build alone" (seed: u64) {
  var rng = random.new(seed)
  world = random_world(edit rng)
  catalog = catalog_of(world)
  installed = world.builds.keys().map(it => Installed { package: it.package, version: it.version })
  for branch in branches {
    expected = world.builds.keys().map(build => world.finding(branch, build))
    expect audit.audit(catalog, branch, installed) == expected
    expect installed.flat_map(item => audit.audit(catalog, branch, [item])) == expected
  }
}

test "the random worlds often have an update to suggest" {
  var rng = random.new(1), with_update = 0
  for _ in 0..50 {
    world = random_world(edit rng)
    if world.builds.any((build, _) => world.finding("stable", build).update is not none) {
      with_update += 1
    }
  }

  expect with_update >= 25
}
