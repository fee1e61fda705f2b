fn outlook(healthy: u64, overall: u64) -> Outlook {
  Outlook { healthy: :finite(Fraction(healthy, 1)), overall: :finite(Fraction(overall, 1)) }
}

const limit = Fraction(200, 1)

test "the fastest set that meets the limit wins, and exactly the limit meets it" {
  expect recommend([outlook(370, 44), outlook(199, 9), outlook(200, 20), outlook(300, 21)], limit)
    == 2
  expect recommend([outlook(199, 9)], limit) is none
  expect recommend([], limit) is none
}

test "an average that only rounds to the limit doesn't meet it" {
  nearly = Outlook { ..outlook(0, 9), healthy: :finite(Fraction(199_999_999, 1_000_000)) }
  expect recommend([nearly, outlook(370, 44)], limit) == 1
}

test "a tie goes to the fewest false alarms, and then to the first" {
  expect recommend([outlook(250, 20), outlook(300, 20), outlook(300, 20), outlook(260, 20)], limit)
    == 1
}

test "a set that never stops a healthy filler can win, unless it never catches the drift" {
  quiet = Outlook { ..outlook(0, 20), healthy: :endless }
  expect recommend([outlook(300, 20), quiet], limit) == 1
  expect recommend([Outlook { healthy: :endless, overall: :endless }], limit) is none
}
