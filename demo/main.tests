test "each pattern stays inside the drive" {
  addresses = addresses_for(each(Pattern.all))
  expect addresses.size > capacity / 2
  expect addresses.all(address => 0 <= address < capacity)
}

test "the budgets show one that's kept at a cost, and one that's missed" {
  (kept, missed) = (aged_report(budgets[1]), aged_report(budgets[budgets.size - 1]))
  expect kept.rewritten_pages > 0 and kept.flushes_over_budget == 0
  expect missed.flushes_over_budget > 0
}
