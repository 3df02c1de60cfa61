// Each word is one flaw, with a letter for each build: a for affected, f for fixed, u for neither.
// Build 0 is installed.
fn chosen(flaws: Str, candidates: [Size], lesser: Str = "") -> Size? {
  var serious = BitSet(), builds = List.filled(3, BitSet())
  for flaw, word in "{lesser} {flaws}".words().list() {
    if flaw >= lesser.words().count() { serious.add(flaw) }
    for build, letter in word.bytes {
      if letter == 'a' { builds[build].add(flaw) }
    }
  }

  candidates[try choose(serious, builds[0], candidates.map(build => builds[build]))]
}

expect chosen("", [2, 1]) is none
expect chosen("aff", []) is none
expect chosen("aaa", [2, 1]) is none
expect chosen("aff", [2, 1]) == 2
expect chosen("afu", [2, 1]) == 2

test "a build that brings back a fixed flaw, or adds a new one, is passed over" {
  expect chosen("aff ffa", [2, 1]) == 1
  expect chosen("aff uua", [2, 1]) == 1
  expect chosen("aff aff faa", [2, 1]) is none
}

test "the update that leaves the fewest flaws wins, even if it leaves some" {
  expect chosen("aff afa aaa", [2, 1]) == 1
}

test "lesser flaws don't earn an update, outweigh a serious one or break a tie" {
  expect chosen("aaa", [2, 1], lesser: "aff") is none
  expect chosen("afa", [2, 1], lesser: "aaf aaf") == 1
  expect chosen("aff", [2, 1], lesser: "afa") == 2
}

test "a build that adds a lesser flaw is passed over, even if it fixes a serious one" {
  expect chosen("aff", [2, 1], lesser: "uua") == 1
  expect chosen("aff", [2, 1], lesser: "faa") is none
}
