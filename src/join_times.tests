import ../tests/helpers { at }

test "each group keeps the time that it was last set to, and is saved as a pair" {
  var joins = JoinTimes([])
  for minute, group in ["rack", "web", "rack"] { joins.set(group, at(minute * 1m)) }
  expect joins.get("rack") == at(2m) and joins.get("web") == at(1m) and joins.get("dns") is none
  expect joins.value == [("web", at(1m)), ("rack", at(2m))]
  joins.clear()
  expect joins.get("rack") is none
}
