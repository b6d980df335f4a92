test "a period is read back as it was written" (period: Period?) {
  expect read_period(period_code(period)) == period
}

test "a part that makes no sense keeps its default" {
  text = each("", "0", "-5", "10000", "9-9", "9-3", "0-129601", "a-b", "1-", "99999999999999999999")

  // No period runs backward, but hours may pass midnight.
  hours = if text == "9-3" { Hours { start: 9, end: 3 } } else { all_day }
  expect read_link(_ => some(text)) == Link { hours }
}

test "hours are read back as they were written" (hours: Hours) {
  expect read_hours(hours_code(hours)) == some(hours)
}

test "hours that make no sense mean all day" {
  text = each("0-24", "6-6", "24-6", "6-25", "6", "22-0", "-1-6", "6--1", "6-10-12", "6.5-10")
  expect read_link(_ => some(text)).hours == all_day
}

fn link_in(address: Str) -> Link {
  parts = (address.cut('?').1 else "").split('&').list()
  read_link(name => parts.filter_map(part => part.strip_prefix("{name}=")).first())
}

test "a whole link is read back as it was written" (link: Link) {
  expect link_in(write_link(link)) == link
}

expect write_link(Link {}) == "?winter=1&view=0-129600&rank=&budget=2"
