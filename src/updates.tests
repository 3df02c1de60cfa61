// Each word is one flaw, with a letter for each build: a for affected, f for fixed, u for neither.
// Build 0 is installed.
fn chosen(flaws: Str, candidates: [Size]) -> Size? {
  statuses = flaws.words().map(word => word.bytes.map(letter => match letter {
    'a' => Status.affected
    'f' => Status.fixed
    else => Status.unaffected
  }))

  Assessment(3, statuses).choose(0, candidates)
}

expect chosen("", [2, 1]) is none
expect chosen("aff", []) is none
expect chosen("aaa", [2, 1]) is none
expect chosen("aff", [2, 1]) == 2
expect chosen("afu", [2, 1]) == 2

test "a build that brings back a fixed flaw, or adds a new one, is passed over" {
  expect chosen("aff ffa", [2, 1]) == 1
  expect chosen("aff uua", [2, 1]) == 1
  expect chosen("aff aff faa", [2, 1]) is none
}

test "the update that leaves the fewest flaws wins, even if it leaves some" {
  expect chosen("aff afa aaa", [2, 1]) == 1
}
