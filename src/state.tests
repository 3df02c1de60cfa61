// These tests break each rule in `State.rules` on purpose. The routes never do, so nothing else
// would notice if a rule were weakened or removed.
import error
import ./catalog { Branch, Build, Release }
import ./samples { advisory_for, entries, id }

fn is_allowed(before: State, role: Role, make_edit: fn(edit State) fails error.Error) -> Bool {
  var after = copy before, tx = saved_state.fake_tx("someone", Moment.epoch(), role.rank)
  make_edit(edit after)
  saved_state.run_rules(before, after, edit tx)
  tx.broken_rule is none
}

test "only a coordinator changes a branch, and none is removed" {
  role = each(Role.all)
  expect is_allowed(State {}, role, state => {
    state.catalog.branches.put("stable", Branch { is_supported: true })
  }) == (role is not :maintainer)

  var before = State {}
  before.catalog.branches.put("stable", Branch { is_supported: true })
  expect not is_allowed(before, role, state => state.catalog.branches.remove("stable"))
}

test "a build is never forgotten, and its sources are recorded" {
  var before = State {}
  before.catalog.builds.put(id("zlib/1"), Build {})
  expect not is_allowed(before, :admin, state => state.catalog.builds.remove(id("zlib/1")))
  source = each("zlib/1", "zlib/2")
  expect is_allowed(before, :admin, state => {
    state.catalog.builds.put(id("app/1"), Build { bundles: [id(source)] })
  }) == (source == "zlib/1")
}

test "a release is of a recorded build to a recorded branch, and keeps its turn" {
  var before = State {}
  before.catalog.builds.put(id("zlib/1"), Build {})
  for branch in ["old", "stable"] {
    before.catalog.branches.put(branch, Branch { is_supported: true })
  }

  before.catalog.releases.put((id("zlib/1"), "old"), Release { turn: 0 })
  for (name, branch, turn, is_valid) in [
    ("zlib/1", "stable", 0, true),
    ("zlib/2", "stable", 0, false),
    ("zlib/1", "next", 0, false),
    ("zlib/1", "old", 1, false),
  ] {
    expect is_allowed(before, :admin, state => {
      state.catalog.releases.put((id(name), branch), Release { turn })
    }) == is_valid
  }

  expect not is_allowed(
    before,
    :admin,
    state => state.catalog.releases.remove((id("zlib/1"), "old")),
  )
}

test "a draft's words only change along with its revision" {
  var before = State {}
  before.drafts.add("d", advisory_for("zlib/1"), none)
  expect is_allowed(before, :admin, state => {
    state.drafts.revise("d", 1, advisory_for("zlib/2"), none)
  })

  expect not is_allowed(before, :admin, state => {
    state.drafts = Drafts()
    state.drafts.add("d", advisory_for("zlib/2"), none)
  })

  expect not is_allowed(before, :admin, state => {
    state.drafts = Drafts()
    state.drafts.add("d", advisory_for("zlib/1"), none, entries("stable/zlib/2"))
  })
}

test "only a coordinator publishes, and nothing is unpublished" {
  var state = State {}
  state.drafts.add("d", advisory_for("zlib/1"), none)
  role = each(Role.all)
  expect is_allowed(state, role, after => {
    _ = after.drafts.publish(edit after.catalog, "d", 1, Moment.epoch())
  }) == (role is not :maintainer)

  number = state.drafts.publish(edit state.catalog, "d", 1, Moment.epoch())
  expect not is_allowed(state, role, after => after.catalog.published.remove(number))
}

test "what's published is a draft whose embargo has ended" {
  tomorrow = Moment.epoch() + 24h
  var state = State {}
  state.drafts.add("open", advisory_for("zlib/1"), none)
  state.drafts.add("held", advisory_for("zlib/1"), tomorrow)
  expect not is_allowed(state, :admin, after => {
    _ = after.drafts.publish(edit after.catalog, "held", 1, tomorrow)
  })

  number = state.drafts.publish(edit state.catalog, "open", 1, Moment.epoch())
  expect not is_allowed(state, :admin, after => {
    _ = after.catalog.published.update(number, row => { row.advisory.title = "Other words" })
  })
}

test "a published draft keeps its number" {
  var before = State {}
  before.drafts.add("d", advisory_for("zlib/1"), none)
  expect is_allowed(before, :admin, state => { state.drafts = Drafts() })

  _ = before.drafts.publish(edit before.catalog, "d", 1, Moment.epoch())
  expect not is_allowed(before, :admin, state => { state.drafts = Drafts() })
}

test "writing a draft changes no branch, build or release" {
  var before = State {}
  before.catalog.builds.put(id("zlib/1"), Build {})
  before.catalog.branches.put("stable", Branch { is_supported: true })
  (table, adds_draft) = (each("branches", "builds", "releases"), each(false, true))
  expect is_allowed(before, :admin, state => {
    if adds_draft { state.drafts.add("d", advisory_for("zlib/1"), none) }
    match table {
      "branches" => state.catalog.branches.put("stable", Branch { is_supported: false })
      "builds" => state.catalog.builds.put(id("app/1"), Build {})
      else => state.catalog.releases.put((id("zlib/1"), "stable"), Release { turn: 0 })
    }
  }) == not adds_draft
}

// zlib 2 is staged for stable and app 1 for old, where it's withdrawn. zlib 3 isn't staged.
fn state_with_staged_fix() -> State {
  var state = State {}
  for name in ["zlib/1", "zlib/2", "zlib/3", "app/1"] {
    state.catalog.builds.put(id(name), Build {})
  }

  for branch in ["old", "stable"] {
    state.catalog.branches.put(branch, Branch { is_supported: true })
  }

  state.catalog.releases.put((id("app/1"), "old"), Release { turn: 0, is_withdrawn: true })
  state.drafts.add("d", advisory_for("zlib/1"), none, entries("stable/zlib/2 old/app/1"))
  state
}

test "publishing adds the releases that it stages, and changes no other" {
  before = state_with_staged_fix()
  for (name, branch, turn, is_valid) in [
    ("zlib/2", "stable", 0, true),
    ("zlib/2", "old", 0, false),
    ("zlib/3", "stable", 1, false),
    ("app/1", "old", 0, false),
  ] {
    expect is_allowed(before, :admin, state => {
      _ = state.drafts.publish(edit state.catalog, "d", 1, Moment.epoch())
      state.catalog.releases.put((id(name), branch), Release { turn })
    }) == is_valid
  }
}

test "editing or discarding a draft doesn't release what it stages" {
  is_discarded = each(false, true)
  expect not is_allowed(state_with_staged_fix(), :admin, state => {
    if is_discarded {
      state.drafts.discard("d", 1)
    } else {
      state.drafts.revise("d", 1, advisory_for("zlib/1"), none, entries("stable/zlib/2"))
    }

    state.catalog.releases.put((id("zlib/2"), "stable"), Release { turn: 0 })
  })
}

// The advisory doesn't change here, so the rules about advisories can't refuse it.
test "only a coordinator releases an amendment's builds, and not before its embargo ends" {
  (role, is_held, tomorrow) = (each(Role.all), each(false, true), Moment.epoch() + 24h)
  var before = state_with_staged_fix()
  _ = before.drafts.publish(edit before.catalog, "d", 1, Moment.epoch())
  embargo_ends: Moment? = if is_held { tomorrow } else { none }
  before.drafts.revise("d", 1, advisory_for("zlib/1"), embargo_ends, entries("old/zlib/2"))
  expect is_allowed(before, role, state => {
    _ = state.drafts.publish(edit state.catalog, "d", 2, tomorrow)
  }) == (role is not :maintainer and not is_held)
}

test "a revision isn't published without the builds that it stages" {
  expect not is_allowed(state_with_staged_fix(), :admin, state => {
    _ = state.drafts.publish(edit state.catalog, "d", 1, Moment.epoch())
    state.catalog.releases.remove((id("zlib/2"), "stable"))
  })
}

test "a draft isn't written or edited by the change that publishes it" {
  expect not is_allowed(State {}, :admin, state => {
    state.drafts.add("d", advisory_for("zlib/1"), none)
    _ = state.drafts.publish(edit state.catalog, "d", 1, Moment.epoch())
  })

  // Else one change could lift an embargo and publish.
  var before = State {}
  before.drafts.add("d", advisory_for("zlib/1"), Moment.epoch() + 24h)
  expect not is_allowed(before, :admin, state => {
    state.drafts.revise("d", 1, advisory_for("zlib/1"), none)
    _ = state.drafts.publish(edit state.catalog, "d", 2, Moment.epoch())
  })
}
