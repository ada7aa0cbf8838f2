import ./samples { clinic, facility, layout_of, school, sharing, small_plan }

fn sites_of(plan: Plan, id: Id) -> List<Site> { (plan.town.find(id)?.block else return []).sites }

test "a block can only be added to a neighborhood that's there" {
  var plan = small_plan()
  expect plan.add_block(1, "Stray", layout_of(0)) fails :wrong_level
  expect plan.add_block(77, "Stray", layout_of(0)) fails :gone
  expect plan == small_plan()
}

test "removing a sector removes all that it holds, and the town can't be removed" {
  var plan = small_plan()
  plan.remove(1)
  expect plan.town.outline().map(area => area.name) == ["Smalltown", "East", "Lake", "L1"]
  expect plan.remove(0) fails :gone
}

test "only an area that's in the town can be duplicated" {
  var plan = small_plan()
  expect plan.duplicate(0) fails :wrong_level
  expect plan.duplicate(77) fails :gone
  expect plan == small_plan()
}

test "a duplicate takes the first name that's free under its own parent, ignoring capitals" {
  var plan = small_plan()
  plan.rename(3, "École")
  plan.rename(4, "éCOLE COPY")
  plan.rename(6, "École copy 2")
  _ = plan.add_block(2, "École copy 3", layout_of(0))
  for _ in 0..2 { _ = plan.duplicate(3) }
  expect plan.town.find(2)?.parts.map(part => part.name)
    == ["École", "École copy 4", "École copy 2", "éCOLE COPY", "École copy 3"]
}

test "a duplicate has no credited facility and no share, and its homes take the land that's freed" {
  var plan = small_plan()
  shrine = Site { ..facility(school, 0), name: "Shrine", standard: none }
  sites = [facility(school, 900), sharing(school.reserved_site(), [(5, 100)]), shrine]
  for site in sites { plan.add_site(4, site) }
  made = plan.duplicate(4)
  expect sites_of(plan, made) == [school.reserved_site(), shrine] and sites_of(plan, 4) == sites
  expect plan.town.find(4)?.homes() == 120 and plan.town.find(made)?.homes() == 140
}

test "a block can't shrink below its sites" {
  var plan = small_plan()
  plan.add_site(4, school.reserved_site())
  expect plan.set_layout(4, layout_of(3999)) fails :no_room("F2", 3999)
  plan.set_layout(4, layout_of(4000))
  expect plan.town.residents() == 11_000
}

test "a site that doesn't fit its new block stays where it was" {
  var plan = small_plan()
  plan.add_site(3, facility(school, 100))
  large = Site { ..facility(school, 100), land: 20_001 }
  place = SitePlace { block: 3, index: 0 }
  expect plan.replace_site(place, 4, large) fails :no_room("F2", 20_000)
  expect sites_of(plan, 3) == [facility(school, 100)]
  _ = plan.replace_site(place, 6, large)
  expect sites_of(plan, 3).is_empty() and sites_of(plan, 6) == [large]
}

test "reserved sites follow their standard, and are released if they no longer fit" {
  var plan = small_plan()
  for site in [school.reserved_site(), school.reserved_site(), facility(school, 100)] {
    plan.add_site(4, site)
  }

  larger = Standard { ..school, serves: 7000, land: 9001 }
  expect plan.set_standard(larger) == 1
  expect plan.standards == [larger, clinic]
  expect sites_of(plan, 4) == [facility(school, 100), larger.reserved_site()]
}

test "removing a standard releases its reserved sites, and leaves its facilities standing" {
  var plan = small_plan()
  for site in [school.reserved_site(), facility(school, 100), clinic.reserved_site()] {
    plan.add_site(3, site)
  }

  plan.remove_standard(school.id)
  expect plan.standards == [clinic]
  expect sites_of(plan, 3)
    == [Site { ..facility(school, 100), standard: none }, clinic.reserved_site()]
}

test "a site that doesn't match a standard is refused, since the plan couldn't be read back" {
  var plan = small_plan()
  _ = plan.set_standard(Standard { ..school, land: 5000 })
  plan.remove_standard(clinic.id)
  before = copy plan
  for site in [school.reserved_site(), clinic.reserved_site(), facility(clinic, 100)] {
    expect plan.add_site(3, site) fails :stale_standard
  }

  expect plan == before
}

test "each site's place is its block and its position there" {
  var plan = small_plan()
  for block in [4, 3, 4] { plan.add_site(block, clinic.reserved_site()) }
  expect sites_in(plan.town).map(placed => (placed.place.block, Int(placed.place.index)))
    == [(3, 0), (4, 0), (4, 1)]
}

test "an emptied plan has its new name, its old standards, and nothing else" {
  plan = small_plan().emptied("Newtown")
  expect plan.town.outline().map(area => area.name) == ["Newtown"]
  expect plan.standards == [school, clinic]
}

const first_in_f1 = SitePlace { block: 3, index: 0 }

test "a site shares up to its capacity, and stays where it is in its block" {
  var plan = small_plan()
  for site in [facility(school, 900), clinic.reserved_site()] { plan.add_site(3, site) }
  shares = [Share { to: 5, places: 400 }, Share { to: 8, places: 500 }]
  plan.set_shares(first_in_f1, shares)
  expect sites_of(plan, 3) == [Site { ..facility(school, 900), shares }, clinic.reserved_site()]
  expect plan.set_shares(first_in_f1, [shares[0], Share { to: 8, places: 501 }]) fails :overshared(
    "Old School",
    "F1",
    901,
  )
}

test "a share can only go to another area at its standard's level, and only once" {
  var plan = small_plan()
  plan.add_site(3, facility(school, 900))
  before = copy plan

  // These are its own neighborhood, a sector, a block and nowhere.
  for to in [2, 7, 6, 77] {
    expect plan.set_shares(first_in_f1, [Share { to, places: 1 }]) fails :wrong_receiver
    expect plan.add_site(3, sharing(facility(school, 900), [(to, 1)])) fails :wrong_receiver
  }

  expect plan.set_shares(first_in_f1, [Share { to: 5, places: 1 }; 2]) fails :wrong_receiver
  expect plan == before
}

test "an edit to a site is only refused for the shares that it would keep" {
  var plan = small_plan()
  plan.add_site(3, sharing(facility(school, 900), [(5, 400), (8, 500)]))
  expect plan.replace_site(first_in_f1, 3, facility(school, 899)) fails :overshared(
    "Old School",
    "F1",
    900,
  )
  expect plan.replace_site(first_in_f1, 6, facility(school, 499)) fails :overshared(
    "Old School",
    "F1",
    500,
  )
  _ = plan.replace_site(first_in_f1, 6, facility(school, 500))
  expect sites_of(plan, 6) == [sharing(facility(school, 500), [(8, 500)])]

  // Its shares end even if the other standard is at the same level.
  park = Standard { ..school, id: 903 }
  _ = plan.set_standard(park)
  _ = plan.replace_site(SitePlace { block: 6, index: 0 }, 6, facility(park, 1))
  expect sites_of(plan, 6) == [facility(park, 1)]
}

test "a standard that no longer fits releases unshared sites first, and is only refused for the rest" {
  var plan = small_plan()
  reserved = school.reserved_site()
  for site in [reserved, sharing(reserved, [(5, 100)]), sharing(reserved, [(8, 200)])] {
    plan.add_site(4, site)
  }

  expect plan.set_standard(Standard { ..school, serves: 199, land: 10_000 }) fails :overshared(
    "School",
    "F2",
    200,
  )
  expect plan.set_standard(Standard { ..school, serves: 200, land: 10_000 }) == 1
  expect sites_of(plan, 4).map(site => site.given()) == [100, 200]
  expect plan.set_standard(Standard { ..school, serves: 100, land: 10_001 }) == 1
  expect sites_of(plan, 4).map(site => site.given()) == [100]
  expect plan.set_standard(Standard { ..school, serves: 1, level: :sector }) == 0
  expect sites_of(plan, 4).map(site => site.given()) == [0]
}
