// Runs a search whose estimate stays the same, for up to `length` cycles. Returns how many it got.
fn search(edit rule: StoppingRule, estimated: F64, length: Int = 1000) -> Int {
  before = rule.cycles
  while rule.cycles < before + length and rule.begins_cycle(estimated) {}
  rule.cycles - before
}

test "there's no search, and no look at the rounding, if there's nothing to gain or no cycle" {
  (measured, max_cycles) = each((1e-7, 100), (0.0, 100), (F64.infinity(), 100), (1.0, 0))
  var rule = StoppingRule.new(1e-7, max_cycles)
  expect not rule.begins_search(measured, () => panic("the rounding isn't needed"))
}

test "each search has to lower the imbalance" {
  var rule = StoppingRule.new(0.0, 100)
  expect rule.begins_search(1.0, () => 1e-16) and rule.begins_search(0.5, () => 1e-16)
  expect not rule.begins_search(each(0.5, 0.6), () => 1e-16)
}

test "the searches share the caller's limit, and a grace doesn't add to it" {
  var rule = StoppingRule.new(0.0, 100)
  expect rule.begins_search(1.0, () => 1e-16) and search(edit rule, 0.5, 95) == 95
  expect rule.begins_search(0.5, () => 1e-16) and search(edit rule, each(0.1, 1e-16)) == 5
  expect not rule.begins_search(0.1, () => 1e-16)
}

test "once only rounding is left, there are 12 more cycles, plus an eighth of those so far" {
  (so_far, grace) = each((0, 12), (7, 12), (8, 13), (400, 62))
  var rule = StoppingRule.new(0.0, Int.max_value())
  expect rule.begins_search(1.0, () => 1e-16) and search(edit rule, 2e-16, so_far) == so_far
  expect search(edit rule, 1e-16) == grace
  expect not rule.begins_search(1e-16, () => 1e-16)
}

test "a grace runs on from one search to the next" {
  var rule = StoppingRule.new(0.0, 100)
  expect rule.begins_search(1e-16, () => 1e-16) and search(edit rule, 1e-16, 5) == 5
  expect rule.begins_search(5e-17, () => 1e-16) and search(edit rule, 5e-17) == 7
}

test "a grace is called off if the winds turn out to have more than rounding left" {
  (measured, rounding) = each((1e-12, 1e-16), (1e-17, 1e-18))
  var rule = StoppingRule.new(0.0, 100)
  expect rule.begins_search(1.0, () => 1e-16) and search(edit rule, 1e-17) == 12
  expect rule.begins_search(measured, () => rounding) and search(edit rule, measured) == 88
}
