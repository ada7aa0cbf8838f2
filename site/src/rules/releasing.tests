// Release, first in towns that are worked out by hand, and then against the slow model.
import random
import ./drawn_towns { draw_shares, drawn_plan }
import ./provision { sites_to_find }
import ./random_edits { Step, plan_after }
import ./samples {
  clinic, facility, layout_of, lone_block, park, school, sharing, sized, small_plan, two_blocks,
}
import ./shortfall_model { Row, is_anywhere_shorter, rows_of, short_around, shortfall }
import ./siting { propose }
import ./standard { Standard }

test "a reserved site is released once a facility covers its residents" {
  var plan = propose(small_plan(), small_plan().town).plan
  expect release_spare_sites(edit plan, copy plan.town) == 0
  plan.add_site(4, facility(school, 4000))
  expect release_spare_sites(edit plan, copy plan.town) == 1
  expect sites_to_find(plan.town, plan.standards, []) == 0
}

test "a site is kept if the homes that would come back need more of something else" {
  var plan = lone_block(layout_of(104_000), [Standard { ..school, land: 4000 }, clinic])
  for site in [school.reserved_site(), clinic.reserved_site(), clinic.reserved_site()] {
    plan.add_site(3, site)
  }

  plan.set_layout(3, layout_of(106_000))
  expect plan.town.residents() == 5000
  expect release_spare_sites(edit plan, copy plan.town) == 0
}

// How many sites Release lets go, those that it leaves in each block, and the town's homes.
fn after_release(take plan: Plan, reserved: [(Id, Standard)]) -> (Int, List<Text>, Int) {
  for (block, standard) in reserved { plan.add_site(block, standard.reserved_site()) }
  count = release_spare_sites(edit plan, copy plan.town)
  left = plan.town.areas_at(:block).map(area => area.sites().map(site => site.name).join(", "))
  (count, left, plan.town.homes())
}

test "Release lets go of the school that has displaced homes, and keeps the one on free land" {
  plan = two_blocks(sized(54_000, 40_000, 100), sized(50_000, 40_000, 100), [school])
  expect after_release(plan, [(3, school), (4, school)]) == (1, ["School", ""], 800)
}

test "Release keeps the school on housing if its homes would need both" {
  plan = two_blocks(sized(76_000, 62_000, 100), sized(50_000, 40_000, 100), [school])
  expect after_release(plan, [(3, school), (4, school)]) == (1, ["", "School"], 980)
}

test "Release works out again what each site gives back, after one has gone" {
  // Each of P's schools gives back 40 homes, and then the other 10. Q's gives back 20.
  plan = two_blocks(sized(53_000, 40_000, 100), sized(52_000, 40_000, 100), [school])
  expect after_release(plan, [(3, school), (3, school), (4, school)]) == (2, ["School", ""], 790)
}

test "among equals, Release takes the first in the outline, and then the first in its block" {
  plan = two_blocks(sized(90_000, 60_000, 100), sized(90_000, 60_000, 100), [school, park])
  expect after_release(plan, [(3, school), (3, park), (3, school), (4, school)])
    == (1, ["Park, School", "School"], 1200)
}

test "places that an area receives can leave its own site spare, but a shared one never is" {
  var plan = small_plan()
  plan.add_site(3, facility(school, 4000))
  plan.add_site(3, sharing(school.reserved_site(), [(8, 2000)]))
  plan.add_site(9, sharing(school.reserved_site(), [(2, 1)]))
  kept = copy plan
  plan.add_site(9, school.reserved_site())
  expect release_spare_sites(edit plan, copy plan.town) == 1 and plan == kept
}

test "releasing an area's spare sites takes none from elsewhere, and leaves nowhere shorter" (
  seed: u32,
) {
  var rng = random.new(seed)
  var plan = drawn_plan(edit rng)
  plan = propose(plan, plan.town).plan
  if each(false, true) { draw_shares(edit plan, edit rng) }

  // Some of those sites are spare once each serves more people.
  for standard in copy plan.standards {
    _ = plan.set_standard(Standard { ..standard, serves: standard.serves * rng.between(1, 3) })
  }

  before = rows_of(plan.town)
  for area in plan.town.outline() {
    var released = copy plan
    count = release_spare_sites(edit released, area)
    after = rows_of(released.town)
    expect count == before.sum(row => row.sites.size) - after.sum(row => row.sites.size)
    for index, row in after { expect row.address.has(area.id) or row == before[index] }
    expect not is_anywhere_shorter(after, before, plan.standards)
  }
}

// The rows once the area's next spare site has gone. A site is spare if it has no share, its own
// area then has nobody unserved under its standard, and nowhere is shorter under any.
fn without_next_spare(rows: [Row], area: Id, standards: [Standard]) -> List<Row>? {
  var best: List<Row>? = none, most_homes = -1
  for at, row in rows {
    for index, site in row.sites {
      if site.status == :existing or site.shares != [] or not row.address.has(area) { continue }
      standard = standards.first_where(it => it.id == site.standard) else panic("it's reserved")
      var without: List<Row> = rows
      without[at].sites.remove(index)
      homes = without.sum(each => each.homes())
      if homes <= most_homes or short_around(without, row, standard) > 0 { continue }
      if is_anywhere_shorter(without, rows, standards) { continue }
      best = without
      most_homes = homes
    }
  }

  best
}

test "each spare site that's released is the one that gives back the most homes" (seed: u32) {
  set_time_limit(2m)
  var rng = random.new(seed)
  var plan = drawn_plan(edit rng)
  for block in plan.town.areas_at(:block) {
    for _ in 0..rng.between(0, 5) {
      standard = rng.choice(plan.standards) else panic("there are standards")
      plan.add_site(block.id, standard.reserved_site()) catch _ {}
    }
  }

  if each(false, true) { draw_shares(edit plan, edit rng) }
  for area in plan.town.outline() {
    var rows = rows_of(plan.town), count = 0, released = copy plan
    while without_next_spare(rows, area.id, plan.standards) is some(fewer) {
      rows = fewer
      count += 1
    }

    expect release_spare_sites(edit released, area) == count
    expect rows_of(released.town) == rows
  }
}

test "releasing spare sites leaves every shortfall as it was" (steps: List<Step>) {
  plan = plan_after(steps, has_shares: each(false, true))
  var released = copy plan
  _ = release_spare_sites(edit released, plan.town)
  for standard in plan.standards {
    expect shortfall(rows_of(released.town), standard).1
      == shortfall(rows_of(plan.town), standard).1
  }
}
