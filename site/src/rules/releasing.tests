import ./provision { sites_to_find }
import ./samples {
  clinic, facility, layout_of, lone_block, park, school, sharing, sized, small_plan, two_blocks,
}
import ./siting { propose }
import ./standard { Standard }

test "a reserved site is released once a facility covers its residents" {
  var plan = propose(small_plan(), small_plan().town).plan
  expect release_spare_sites(edit plan, copy plan.town) == 0
  plan.add_site(4, facility(school, 4000))
  expect release_spare_sites(edit plan, copy plan.town) == 1
  expect sites_to_find(plan.town, plan.standards, []) == 0
}

test "a site is kept if the homes that would come back need more of something else" {
  var plan = lone_block(layout_of(104_000), [Standard { ..school, land: 4000 }, clinic])
  for site in [school.reserved_site(), clinic.reserved_site(), clinic.reserved_site()] {
    plan.add_site(3, site)
  }

  plan.set_layout(3, layout_of(106_000))
  expect plan.town.residents() == 5000
  expect release_spare_sites(edit plan, copy plan.town) == 0
}

// How many sites Release lets go, those that it leaves in each block, and the town's homes.
fn after_release(take plan: Plan, reserved: [(Id, Standard)]) -> (Int, List<Text>, Int) {
  for (block, standard) in reserved { plan.add_site(block, standard.reserved_site()) }
  count = release_spare_sites(edit plan, copy plan.town)
  left = plan.town.areas_at(:block).map(area => area.sites().map(site => site.name).join(", "))
  (count, left, plan.town.homes())
}

test "Release lets go of the school that has displaced homes, and keeps the one on free land" {
  plan = two_blocks(sized(54_000, 40_000, 100), sized(50_000, 40_000, 100), [school])
  expect after_release(plan, [(3, school), (4, school)]) == (1, ["School", ""], 800)
}

test "Release keeps the school on housing if its homes would need both" {
  plan = two_blocks(sized(76_000, 62_000, 100), sized(50_000, 40_000, 100), [school])
  expect after_release(plan, [(3, school), (4, school)]) == (1, ["", "School"], 980)
}

test "Release works out again what each site gives back, after one has gone" {
  // Each of P's schools gives back 40 homes, and then the other 10. Q's gives back 20.
  plan = two_blocks(sized(53_000, 40_000, 100), sized(52_000, 40_000, 100), [school])
  expect after_release(plan, [(3, school), (3, school), (4, school)]) == (2, ["School", ""], 790)
}

test "among equals, Release takes the first in the outline, and then the first in its block" {
  plan = two_blocks(sized(90_000, 60_000, 100), sized(90_000, 60_000, 100), [school, park])
  expect after_release(plan, [(3, school), (3, park), (3, school), (4, school)])
    == (1, ["Park, School", "School"], 1200)
}

test "places that an area receives can leave its own site spare, but a shared one never is" {
  var plan = small_plan()
  plan.add_site(3, facility(school, 4000))
  plan.add_site(3, sharing(school.reserved_site(), [(8, 2000)]))
  plan.add_site(9, sharing(school.reserved_site(), [(2, 1)]))
  kept = copy plan
  plan.add_site(9, school.reserved_site())
  expect release_spare_sites(edit plan, copy plan.town) == 1 and plan == kept
}
