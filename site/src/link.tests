test "a period is read back as it was written" (period: Period?) {
  expect read_period(period_code(period)) == period
}

test "a part that makes no sense keeps its default" {
  text = each("", "0", "-5", "10000", "9-9", "9-3", "0-129601", "a-b", "1-", "99999999999999999999")
  expect read_link(_ => some(text)) == Link {}
}
