// Compares the service's answers with a slow, plain model's, as small random worlds change. The
// model works on the records as they were sent, and calls nothing of the service's.
import error
import format
import random { Rng }
import ./advisory { Advisory, Severity }
import ./audit { Finding, Installed, Update }
import ./build_statuses { BuildStatus }
import ./catalog { Branch, BuildId, Catalog }
import ./coverage { BranchBuild, BranchStatus, Outlook, Preview }
import ./drafts { Drafts }
import ./lineage { Status }
import ./reach
import ./readiness { Readiness }
import ./recording { BuildRecord, SentBuilds }
import ./releases
import ./samples { advisory_for, id }
import ./shortfall { Shortfall }
import ./staging { Plan, Staged }

const packages: List<Text> = ["zlib", "png", "app"]
const branches: List<Text> = ["stable", "testing"]
const worst_first: List<Severity> = [:critical, :high, :medium, :low]

data Shipped { branch: Text, build: BuildId, is_withdrawn: Bool }

data World {
  builds: Map<BuildId, BuildRecord> = Map(),
  shipped: List<Shipped> = [],  // Oldest first.
  unsupported: Set<Text> = Set(),
  advisories: List<Advisory> = [],  // As they were last published, from number 1 on.
  drafts: List<Drafted> = [],
}

data Drafted {
  advisory: Advisory,
  staged: List<Staged> = [],
  revision: Int = 1,
  number: Size? = none,
}

fn Drafted.plan(self) -> Plan {
  Plan { advisory: @advisory, own: @number.map(number => Int(number)), staged: @staged }
}

fn World.record_of(self, build: BuildId) -> BuildRecord {
  @builds.get(build) else panic("no build")
}

fn World.has_own_flaw(self, flaw: Advisory, build: BuildId) -> Bool {
  if flaw.fixed.has(build) { return false }
  flaw.introduced.has(build) or @record_of(build).parents.any(parent => @has_own_flaw(flaw, parent))
}

fn World.has_flawed_copy(self, flaw: Advisory, build: BuildId, package: Str) -> Bool {
  if flaw.fixed.has(build) { return false }
  record = @record_of(build)
  imported = record.bundles.filter(bundled => bundled.package == package)
  if not imported.is_empty() { return imported.any(bundled => @is_affected(flaw, bundled)) }
  not record.drops.any(dropped => dropped == package)
    and record.parents.any(parent => @has_flawed_copy(flaw, parent, package))
}

fn World.is_affected(self, flaw: Advisory, build: BuildId) -> Bool {
  if flaw.is_retracted { return false }
  @has_own_flaw(flaw, build) or packages.any(package => @has_flawed_copy(flaw, build, package))
}

fn World.has_met(self, flaw: Advisory, build: BuildId) -> Bool {
  record = @record_of(build)
  flaw.introduced.has(build)
    or flaw.fixed.has(build)
    or (record.parents + record.bundles).any(source => @has_met(flaw, source))
}

fn World.status(self, flaw: Advisory, build: BuildId) -> Status {
  if @is_affected(flaw, build) { return :affected }
  if @has_met(flaw, build) and not flaw.is_retracted { :fixed } else { :unaffected }
}

// Returns the flawed builds of a package that this one holds copies of.
fn World.flawed_copies(self, flaw: Advisory, build: BuildId, package: Str) -> List<BuildId> {
  if not @has_flawed_copy(flaw, build, package) { return [] }
  record = @record_of(build)
  imported = record.bundles.filter(bundled => bundled.package == package)
  if not imported.is_empty() {
    return imported.filter(bundled => @is_affected(flaw, bundled))
  }

  record.parents.flat_map(parent => @flawed_copies(flaw, parent, package))
}

fn World.build_status(self, flaw: Advisory, build: BuildId) -> BuildStatus? {
  status = @status(flaw, build)
  if status is :unaffected { return none }
  copies = packages.flat_map(package => @flawed_copies(flaw, build, package))
  BuildStatus {
    package: build.package,
    version: build.version,
    status,
    in_own_code: @has_own_flaw(flaw, build),
    in_copies: Set.of(copies).keys().sorted(),
  }
}

fn World.derives_from(self, build: BuildId, ancestor: BuildId) -> Bool {
  @record_of(build).parents.any(parent => parent == ancestor or @derives_from(parent, ancestor))
}

fn World.flaws(self, build: BuildId) -> List<Int> {
  var numbers = List<Int>()
  for at, flaw in @advisories {
    if @is_affected(flaw, build) { numbers.push(at + 1) }
  }

  numbers
}

fn World.serious_flaws(self, build: BuildId, min_severity: Severity) -> List<Int> {
  last = worst_first.find(min_severity) else panic("no such severity")
  @flaws(build).filter(number => worst_first[..last + 1].has(@advisories[number - 1].severity))
}

fn World.line(self, branch: Str, package: Str) -> List<Shipped> {
  @shipped.filter(it => it.branch == branch and it.build.package == package)
}

fn World.branch_status(self, flaw: Advisory, branch: Str) -> BranchStatus {
  var builds = List<BranchBuild>(), lacks_fix = false
  for package in packages.sorted() {
    line = @line(branch, package)
    current = line.last_where(it => not it.is_withdrawn) else {
      latest = line.last_where(it => @is_affected(flaw, it.build)) else continue
      version = latest.build.version
      builds.push(BranchBuild { package, version, status: :affected, withdrawn: true })
      lacks_fix = true
      continue
    }

    status = @status(flaw, current.build)
    if status is :affected { lacks_fix = true }
    if status is :unaffected { continue }
    builds.push(BranchBuild { package, version: current.build.version, status })
  }

  BranchStatus { branch, lacks_fix, builds }
}

fn World.state(self, draft: Drafted, entry: Staged) -> Readiness {
  build = BuildId { package: entry.package, version: entry.version }
  line = @line(entry.branch, entry.package)
  if line.first_where(it => it.build == build) is some(own) {
    return if own.is_withdrawn { :withdrawn } else { :released }
  }

  if @is_affected(draft.advisory, build) { return :affected }
  current = (line.last_where(it => not it.is_withdrawn) else return :ready).build
  if not @derives_from(build, current) { return :behind(current) }
  added = @flaws(build).filter(number => draft.number != number and not @flaws(current).has(number))
  if added.is_empty() { :ready } else { :adds_flaw(added) }
}

fn World.states(self, draft: Drafted) -> List<Readiness> {
  draft.staged.map(entry => @state(draft, entry))
}

fn World.release_ready(edit self, draft: Drafted) {
  ready = draft.staged.filter(entry => @state(draft, entry) is :ready)
  for entry in ready {
    build = BuildId { package: entry.package, version: entry.version }
    @shipped.push(Shipped { branch: entry.branch, build, is_withdrawn: false })
  }
}

// Whether the builds can be put in order, each after its sources.
fn World.has_order(self) -> Bool {
  var placed = Set<BuildId>()
  for _ in 0..@builds.size {
    for build, record in @builds {
      if (record.parents + record.bundles).all(source => placed.has(source)) { placed.add(build) }
    }
  }

  placed.size == @builds.size
}

// Returns the code that a batch which led to this world is refused with.
fn World.fault(self) -> Text? {
  if not @has_order() { return "cycle" }
  starts = @builds.values().filter(it => it.parents.all(parent => parent.package != it.package))
  if Set.of(starts.map(it => it.package)).size < starts.size { "no_ancestry" } else { none }
}

fn World.finding(self, branch: Str, build: BuildId, min_severity: Severity) -> Finding {
  var finding = Finding { package: build.package, version: build.version, status: :unknown }
  if not @shipped.any(it => it.build == build) { return finding }
  flaws = @flaws(build)
  finding.status = if flaws.is_empty() { :clear } else { :affected }
  serious = @serious_flaws(build, min_severity)
  finding.advisories = serious

  line = @line(branch, build.package)
  var fewest = serious.size
  for at, offer in reverse line {
    is_forward = match line.find_where(it => it.build == build) {
      some(own) => at > own or line[own].is_withdrawn
      none => @derives_from(offer.build, build)
    }

    leaves = @serious_flaws(offer.build, min_severity)
    is_safe = @flaws(offer.build).all(number => flaws.has(number))
    if is_forward and is_safe and not offer.is_withdrawn and leaves.size < fewest {
      fewest = leaves.size
      fixes = serious.filter(number => not leaves.has(number))
      finding.update = Update { version: offer.build.version, fixes, leaves }
    }
  }

  finding
}

fn some_of(edit rng: Rng, builds: [BuildId], one_in: Size) -> List<BuildId> {
  var chosen = List<BuildId>()
  for build in builds {
    if rng.below(one_in) == 0 { chosen.push(build) }
  }

  chosen
}

fn one_of(edit rng: Rng, builds: [BuildId]) -> BuildId { builds[rng.below(builds.size)] }

fn random_record(edit rng: Rng, build: BuildId, sources: [BuildId]) -> BuildRecord {
  var parents = some_of(edit rng, sources, 12)
  if rng.choice(sources.filter(it => it.package == build.package)) is some(own) {
    parents.push(own)
  }

  // A source may be listed twice.
  parents.append(some_of(edit rng, parents, 8))
  var bundles = some_of(edit rng, sources, 8)
  bundles.append(some_of(edit rng, bundles, 8))
  drops = some_of(edit rng, sources, 12).map(it => it.package)
  BuildRecord { package: build.package, version: build.version, parents, bundles, drops }
}

fn random_advisory(edit rng: Rng, builds: [BuildId]) -> Advisory {
  introduced = [one_of(edit rng, builds[..6])] + some_of(edit rng, builds, 12)
  fixed = some_of(edit rng, builds, 4).filter(it => not introduced.has(it))
  Advisory { ..advisory_for(""), severity: worst_first[rng.below(4)], introduced, fixed }
}

// The model and the service, which are given the same changes.
type Pair { world: World = World {}, catalog: Catalog = Catalog {}, drafts: Drafts = Drafts() }

fn Pair.set_support(edit self, branch: Str, is_supported: Bool) {
  @catalog.branches.put(branch, Branch { is_supported })
  if is_supported {
    _ = @world.unsupported.swap_remove(branch)
  } else {
    @world.unsupported.add(branch)
  }
}

// Returns the code that the batch was refused with.
fn Pair.record(edit self, batch: SentBuilds) -> Text? {
  var world = copy @world, catalog = copy @catalog
  for it in batch.builds + batch.corrections {
    world.builds[BuildId { package: it.package, version: it.version }] = it
  }

  recording.record(edit catalog, batch) catch error.Error(refusal) {
    expect some(Text(refusal.code)) == world.fault()
    return world.fault()
  }

  expect world.fault() is none
  @world = world
  @catalog = catalog
  none
}

fn Pair.new_build(self, edit rng: Rng) -> BuildRecord {
  // Versions are in no order, so that nothing can pass by comparing them.
  new = id("{packages[rng.below(3)]}/{rng.below(100)}.{@world.builds.size}")
  random_record(edit rng, new, @world.builds.keys())
}

fn Pair.release(edit self, branch: Str, build: BuildId) {
  releases.release(edit @catalog, branch, [build])
  match @world.shipped.find_where(it => it.branch == branch and it.build == build) {
    some(at) => @world.shipped[at].is_withdrawn = false
    none => @world.shipped.push(Shipped { branch, build, is_withdrawn: false })
  }
}

fn Pair.withdraw(edit self, branch: Str, build: BuildId) {
  at = @world.shipped.find_where(it => it.branch == branch and it.build == build) else {
    expect releases.withdraw(edit @catalog, branch, [build]) fails error.Error { status: 409, .. }
    return
  }

  releases.withdraw(edit @catalog, branch, [build])
  @world.shipped[at].is_withdrawn = true
}

fn Pair.draft(edit self, advisory: Advisory) {
  @drafts.add("{@world.drafts.size}", advisory, none)
  @world.drafts.push(Drafted { advisory })
}

fn Pair.revise(edit self, at: Size, advisory: Advisory, staged: List<Staged> = []) {
  edit draft = @world.drafts[at]
  @drafts.revise("{at}", draft.revision, advisory, none, staged)
  draft.advisory = advisory
  draft.staged = staged
  draft.revision += 1
}

// Half of the entries are new successors to a current build, or few would get past `behind`.
fn Pair.random_entries(edit self, edit rng: Rng) -> List<Staged> {
  var staged = List<Staged>()
  for branch in branches {
    for package in packages {
      if rng.below(2) == 0 { continue }
      all = @world.builds.keys()
      var build = rng.choice(all.filter(it => it.package == package)) else continue
      if rng.below(2) == 0 and @world.line(branch, package).last() is some(latest) {
        build = id("{package}/{rng.below(100)}.{all.size}")
        var record = random_record(edit rng, build, all)
        record.parents.push(latest.build)
        expect @record(SentBuilds { builds: [record] }) is none
      }

      staged.push(Staged { branch, package: build.package, version: build.version })
    }
  }

  rng.shuffle(edit staged)
  staged
}

// Revises a draft to stage some builds, and to name some of those as fixed.
fn Pair.stage(edit self, edit rng: Rng, at: Size) {
  staged = @random_entries(edit rng)
  var advisory = copy @world.drafts[at].advisory
  named =
    some_of(edit rng, staged.map(it => BuildId { package: it.package, version: it.version }), 2)
  advisory.fixed.append(named.filter(it => not advisory.introduced.has(it)))
  @revise(at, advisory, staged)
}

fn Pair.publish(edit self, at: Size) {
  sent = copy @world.drafts[at]
  states = @world.states(sent)
  if states.find_where(it => it is :affected | :behind(_) | :adds_flaw(_)) is some(first) {
    _ = @drafts.publish(
      edit @catalog,
      "{at}",
      sent.revision,
      Moment.epoch(),
    ) catch error.Error(refusal) {
      expect refusal.code == "not_ready" and error.field_of(refusal) == "staged[{first}]"
      return
    }

    panic("a blocked draft was published")
  }

  @world.release_ready(sent)
  edit draft = @world.drafts[at]
  match draft.number {
    some(number) => @world.advisories[number - 1] = draft.advisory
    none => {
      @world.advisories.push(draft.advisory)
      draft.number = @world.advisories.size
    }
  }

  expect draft.number == @drafts.publish(edit @catalog, "{at}", draft.revision, Moment.epoch())
}

fn random_pair(edit rng: Rng) -> Pair {
  var pair = Pair {}
  for _ in 0..12 {
    expect pair.record(SentBuilds { builds: [pair.new_build(edit rng)] }) is none
  }

  all = pair.world.builds.keys()
  for branch in branches {
    pair.set_support(branch, true)
    var shipped = all.filter(_ => rng.below(3) > 0)
    if rng.below(2) == 0 { rng.shuffle(edit shipped) }
    for build in shipped {
      pair.release(branch, build)
      if rng.below(6) == 0 { pair.withdraw(branch, build) }
    }
  }

  for at in 0..3 {
    pair.draft(random_advisory(edit rng, all))
    pair.publish(at)
  }

  pair
}

type Change =
  | support
  | build
  | correct
  | release
  | withdraw
  | pull
  | draft
  | revise
  | amend
  | retract
  | stage
  | ship
  | publish

// Returns the code that the change was refused with.
fn Pair.change(edit self, edit rng: Rng, change: Change) -> Text? {
  all = @world.builds.keys()
  (branch, build) = (branches[rng.below(2)], one_of(edit rng, all))
  at = rng.below(@world.drafts.size)
  match change {
    :support => @set_support(branch, @world.unsupported.has(branch))
    :build => return @record(SentBuilds { builds: [@new_build(edit rng)] })
    :correct => {
      // A correction may name any build, even one that's new in its batch.
      builds: List<BuildRecord> = if rng.below(3) == 0 { [@new_build(edit rng)] } else { [] }
      known = all + builds.map(it => BuildId { package: it.package, version: it.version })
      var corrections = List<BuildRecord>()
      for corrected in [build] + some_of(edit rng, known, 24) {
        sources = match rng.below(3) {
          0 => copy known[..known.find(corrected) else 0]
          1 => some_of(edit rng, known, 3)
          else => some_of(edit rng, known, 12)
        }

        corrections.push(random_record(edit rng, corrected, sources))
      }

      return @record(SentBuilds { builds, corrections })
    }
    :release => @release(branch, build)
    :withdraw => @withdraw(branch, build)
    :pull => for it in @world.line(branch, build.package) { @withdraw(branch, it.build) }
    :draft => @draft(random_advisory(edit rng, all))
    :revise => @revise(at, random_advisory(edit rng, all))
    :amend => {
      @revise(at, random_advisory(edit rng, all))
      @publish(at)
    }
    :retract => {
      @revise(at, Advisory { ..@world.drafts[at].advisory, is_retracted: true })
      @publish(at)
    }
    :stage => @stage(edit rng, at)
    :ship => {
      // The first try is usually refused, and the second has just the entries that don't block.
      @stage(edit rng, at)
      @publish(at)
      draft = copy @world.drafts[at]
      fit = draft.staged.filter(it => @world.state(draft, it) is :ready | :released | :withdrawn)
      @revise(at, draft.advisory, fit)
      @publish(at)
    }
    :publish => @publish(at)
  }

  none
}

// Makes a world and then each kind of change, in a random order, and compares at every step.
fn compare_throughout(seed: u64, compare: fn(World, Catalog)) {
  var rng = random.new(seed)
  var pair = random_pair(edit rng), changes = Change.all[..] + [Change.correct, :correct]
  compare(pair.world, pair.catalog)
  rng.shuffle(edit changes)
  for change in changes {
    _ = pair.change(edit rng, change)
    compare(pair.world, pair.catalog)
  }
}

fn statuses_in_pages(catalog: Catalog, flaw: Advisory, page_size: Int) -> List<BuildStatus> {
  var builds = List<BuildStatus>(), from: BuildId? = none
  loop {
    page = build_statuses.page(catalog, flaw, from, page_size)
    expect page.builds.size <= page_size
    builds.extend(page.builds.map(it => BuildStatus { ..it, in_copies: it.in_copies.sorted() }))
    from = page.next else return builds
  }
}

test "statuses and branches agree with the model" (seed: u64) {
  page_size = 1 + Int(seed % 30)
  compare_throughout(seed, (world, catalog) => {
    supported = branches.filter(branch => not world.unsupported.has(branch))
    for flaw in world.drafts.map(it => it.advisory) {
      expected = world.builds.keys().sorted().filter_map(build => world.build_status(flaw, build))
      expect statuses_in_pages(catalog, flaw, page_size) == expected
      expect coverage.of_branches(catalog, flaw)
        == supported.map(branch => world.branch_status(flaw, branch))
    }
  })
}

test "findings agree with the model, for a whole list or a build alone" (seed: u64) {
  compare_throughout(seed, (world, catalog) => {
    installed =
      world.builds.keys().map(it => Installed { package: it.package, version: it.version })
    for branch in branches {
      for severity in worst_first {
        expected = world.builds.keys().map(build => world.finding(branch, build, severity))
        expect audit.audit(catalog, branch, severity, installed) == expected
        expect installed.flat_map(item => audit.audit(catalog, branch, severity, [item]))
          == expected
      }
    }
  })
}

test "the states of staged builds, and the branches after them, agree with the model" (seed: u64) {
  compare_throughout(seed, (world, catalog) => {
    supported = branches.filter(branch => not world.unsupported.has(branch))
    for draft in world.drafts {
      states = readiness.judge(catalog, draft.plan())
      expect states == world.states(draft)

      var after = copy world
      after.release_ready(draft)
      ready = readiness.ready_entries(draft.plan(), states)
      expect coverage.preview(catalog, draft.advisory, ready) == supported.map(branch => {
        BranchStatus { lacks_fix, builds, .. } = after.branch_status(draft.advisory, branch)
        Preview {
          present: format.Flat(world.branch_status(draft.advisory, branch)),
          after_publishing: Outlook { lacks_fix, builds },
        }
      })
    }
  })
}

test "staged builds are in the same states when a page of drafts is judged together" (seed: u64) {
  compare_throughout(seed, (world, catalog) => {
    plans = world.drafts.map(draft => draft.plan())
    expect readiness.judge_all(catalog, plans) == world.drafts.map(draft => world.states(draft))
  })
}

fn World.branches_lacking(self, flaw: Advisory) -> List<Text> {
  branches.filter(it => not @unsupported.has(it) and @branch_status(flaw, it).lacks_fix)
}

test "the branches that lack each fix on a page of drafts agree with the model" (seed: u64) {
  compare_throughout(seed, (world, catalog) => {
    expected = world.drafts.map(draft => {
      var after = copy world
      after.release_ready(draft)
      Shortfall {
        now: world.branches_lacking(draft.advisory),
        after_publishing: after.branches_lacking(draft.advisory),
      }
    })

    ready = world.drafts.map(draft => draft.staged.filter(it => world.state(draft, it) is :ready))
    advisories = world.drafts.map(it => it.advisory)
    expect reach.released_packages(catalog, advisories, max_builds: Int(seed % 16))
      == reach.released_packages(catalog, advisories)
    expect shortfall.of_drafts(catalog, advisories, ready, max_standings: Size(seed % 8))
      == expected
  })
}

test "the random entries are often in each state" {
  var rng = random.new(1), states = List<Readiness>()
  for _ in 0..200 {
    var pair = random_pair(edit rng)
    pair.stage(edit rng, 0)
    states.append(pair.world.states(pair.world.drafts[0]))
  }

  counts = [
    states.count(it => it is :released),
    states.count(it => it is :withdrawn),
    states.count(it => it is :affected),
    states.count(it => it is :behind(_)),
    states.count(it => it is :adds_flaw(_)),
    states.count(it => it is :ready),
  ]

  expect counts.all(count => count >= 10)
}

test "the random worlds often have an update to suggest" {
  var rng = random.new(1), with_update = 0
  for _ in 0..50 {
    world = random_pair(edit rng).world
    if world.builds.any((build, _) => world.finding("stable", build, :low).update is not none) {
      with_update += 1
    }
  }

  expect with_update >= 25
}

test "the random worlds often have an update that min_severity changes" {
  var rng = random.new(1), changed = 0
  for _ in 0..200 {
    world = random_pair(edit rng).world
    differs = world.builds.any((build, _) => {
      world.finding("stable", build, :high).update is some(urgent)
        and world.finding("stable", build, :low).update?.version != urgent.version
    })

    if differs { changed += 1 }
  }

  expect changed >= 10
}

test "the random corrections are often accepted, and often refused for each reason" {
  var rng = random.new(1), outcomes = List<Text>()
  for _ in 0..100 {
    var pair = random_pair(edit rng)
    outcomes.push(pair.change(edit rng, :correct) else "accepted")
  }

  for outcome in ["accepted", "cycle", "no_ancestry"] {
    expect outcomes.count(it => it == outcome) >= 10
  }
}
