import ./samples { school, small_plan }

test "unassigned land is offered before housing" {
  fort = small_plan().area(2)
  expect candidates(fort, school).map(found => (found.block, found.homes_lost)) == [(3, 0), (4, 40)]
}
