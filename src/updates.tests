// Each word is one flaw, with a letter for each build: a for affected, f for fixed, u for neither.
fn traced(flaws: Str, is_serious: Bool) -> List<TracedFlaw> {
  flaws.words().map(word => {
    statuses = word.bytes.map(letter => match letter {
      'a' => Status.affected
      'f' => Status.fixed
      else => Status.unaffected
    })

    TracedFlaw { is_serious, statuses }
  })
}

// Build 0 is installed.
fn chosen(flaws: Str, candidates: [Size], lesser: Str = "") -> Size? {
  Assessment(3, traced(lesser, false) + traced(flaws, true)).choose(0, candidates)
}

expect chosen("", [2, 1]) is none
expect chosen("aff", []) is none
expect chosen("aaa", [2, 1]) is none
expect chosen("aff", [2, 1]) == 2
expect chosen("afu", [2, 1]) == 2

test "a build that brings back a fixed flaw, or adds a new one, is passed over" {
  expect chosen("aff ffa", [2, 1]) == 1
  expect chosen("aff uua", [2, 1]) == 1
  expect chosen("aff aff faa", [2, 1]) is none
}

test "the update that leaves the fewest flaws wins, even if it leaves some" {
  expect chosen("aff afa aaa", [2, 1]) == 1
}

test "lesser flaws don't earn an update, outweigh a serious one or break a tie" {
  expect chosen("aaa", [2, 1], lesser: "aff") is none
  expect chosen("afa", [2, 1], lesser: "aaf aaf") == 1
  expect chosen("aff", [2, 1], lesser: "afa") == 2
}

test "a build that adds a lesser flaw is passed over, even if it fixes a serious one" {
  expect chosen("aff", [2, 1], lesser: "uua") == 1
  expect chosen("aff", [2, 1], lesser: "faa") is none
}
