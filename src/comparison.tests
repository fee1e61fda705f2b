import ./parser { parse }

// Sets on each side of the warning's edge, with few histories or many.
table Sized    | rules: Str          | histories: Int | states: Int {
  small        | "two_of_3"          | 3              | 3
  merges_away  | "two_of_3 many"     | 17_711         | 3
  just_under   | "two_of_1999"       | 1999           | 1999
  merges_under | "two_of_1999 three" | 7149           | 1999
  at_the_edge  | "two_of_2000"       | 2000           | 2000
  merges_to_it | "two_of_2000 three" | 7049           | 2000
}

// No can is ever low, so there are no equations to wait for.
const sized_rules = """
  band low: below 398 healthy 0 drifting 0
  band fine: heavier healthy 1 drifting 1
  rule two_of_3: 2 of 3 in low
  rule many: 12 of 31 in low
  rule two_of_1999: 2 of 1999 in low
  rule two_of_2000: 2 of 2000 in low
  rule three: 3 of 2100 in low
  limit 20
  """

type SizedSets = List<Sized> where 1 <= it.size <= 3

test "each set with 2,000 merged states is warned of once, and no other is" (sets: SizedSets) {
  var text = "{sized_rules}\n", expected = List<Text>(), warned = List<Text>()
  for at, set in sets {
    text.add("set s{at}: {set.rules}\n")
    if set.states >= 2000 { expected.push("s{at}") }
  }

  compared = compare(parse(text), name => warned.push(name))
  expect compared.candidates.map(candidate => (Int(candidate.histories), Int(candidate.states)))
    == sets.map(set => (set.histories, set.states))
  expect warned == expected
}
