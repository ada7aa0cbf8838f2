import ./block { Layout, People, Site }
import ./example { example_plan }
import ./land { Meters }
import ./level { Level }
import ./samples {
  clinic, facility, layout_of, lone_block, park, school, sharing, sized, small_plan, two_blocks,
}

fn placed(proposal: Proposal) -> List<(Text, Id)> {
  proposal.reservations.map(reservation => (reservation.standard.name, reservation.block))
}

test "every shortfall gets land inside its own catchment" {
  proposal = propose(small_plan(), small_plan().town)
  expect placed(proposal) == [
    ("School", 3), ("School", 6), ("School", 6), ("School", 9), ("Clinic", 3), ("Clinic", 3),
    ("Clinic", 9),
  ]
  expect proposal.plan.town.residents() == 11_350
  expect sites_to_find(proposal.plan.town, [school, clinic], []) == 0
}

test "a neighborhood finds land only for its own standards" {
  mill = small_plan().town.find(5) else panic("it's there")
  expect placed(propose(small_plan(), mill)) == [("School", 6), ("School", 6)]
}

test "one school is enough once it has displaced the homes that needed a second" {
  plan = lone_block(layout_of(102_000), [school])
  expect sites_to_find(plan.town, plan.standards, []) == 2
  proposal = propose(plan, plan.town)
  expect placed(proposal) == [("School", 3)] and proposal.plan.town.residents() == 4900
}

test "a site is dropped when a later one has displaced its residents" {
  // 5,450 people are still 5,050 after two schools. The clinic makes it 5,000, and then 5,200
  // without the second school, which therefore stays. With 5,250 to begin with, it can go.
  plan = lone_block(layout_of(109_000), [school, clinic])
  expect placed(propose(plan, plan.town)) == [("School", 3), ("School", 3), ("Clinic", 3)]
  smaller = lone_block(layout_of(105_000), [school, clinic])
  expect placed(propose(smaller, smaller.town)) == [("School", 3), ("Clinic", 3)]
}

test "a built block with no spare land stays short" {
  plan =
    lone_block(Layout { ..layout_of(20_000, unassigned: 3999), is_built: true }, [school, clinic])
  proposal = propose(plan, plan.town)
  expect placed(proposal) == [("Clinic", 3)] and not proposal.is_cut_short
  expect proposal.plan.town.residents() == 1000
}

test "a standard that asks for thousands of sites stops at the limit" {
  plan = lone_block(layout_of(100_000), [Standard { ..school, serves: 1, land: 1 }])
  proposal = propose(plan, plan.town)
  expect proposal.reservations.size == 500 and proposal.is_cut_short
}

test "the land of a dropped site goes to one that hadn't fitted" {
  var plan = small_plan()
  _ = plan.set_standard(Standard { ..school, level: :sector, serves: 2700, land: 15_500 })
  _ = plan.set_standard(Standard { ..clinic, level: :block, serves: 2000, land: 9500 })
  proposal = propose(plan, plan.town)
  expect sites_to_find(proposal.plan.town, plan.standards, []) == 0
}

test "a sector's site doesn't take the only land that a built neighborhood has for its school" {
  var plan = small_plan()
  plan.set_layout(3, Layout { ..layout_of(20_000, unassigned: 5000), is_built: true })
  plan.set_layout(4, Layout { ..layout_of(20_000), is_built: true })
  _ = plan.set_standard(Standard { ..clinic, land: 5000 })
  west = plan.town.find(1) else panic("it's there")
  expect placed(propose(plan, west)) == [("School", 3), ("School", 6), ("School", 6), ("Clinic", 6)]
}

const high_school = Standard {
  ..school,
  id: 904,
  name: "High school",
  level: :sector,
  serves: 7500,
  land: 18_000,
}

// The sites in each block, and then the town's homes, residents and sites to find.
fn outcome(plan: Plan) -> (List<Text>, Int, Int, Int) {
  town = propose(plan, plan.town).plan.town
  sites = town.areas_at(:block).filter_map(area => {
    (try area.block).sites.map(site => site.name).sorted().join(", ")
  })

  (sites, town.homes(), town.residents(), sites_to_find(town, plan.standards, []))
}

test "the example gives up no homes in Neem Bagh while there's free land next door" {
  plan = example_plan()
  town = propose(plan, plan.town).plan.town
  neem_bagh = town.outline().first_where(area => area.name == "Neem Bagh") else panic("it's there")
  expect neem_bagh.land().unassigned == 0

  // Leaving F2 empty would leave 9,066 homes, and putting the local park there 9,101. A secondary
  // school does best, since it costs 80 homes there and 126 in F1.
  expect town.homes() == 9112 and sites_to_find(town, plan.standards, []) == 2
}

test "a school moves to the land that a dropped high school has left" {
  plan = two_blocks(sized(100_000, 70_000, 120), sized(90_000, 80_000, 100), [school, high_school])
  expect outcome(plan) == (["School, School", "High school"], 1460, 7300, 0)
}

test "a high school moves to the block where it has become cheaper" {
  plan = two_blocks(sized(100_000, 70_000, 120), sized(100_000, 90_000, 80), [park, high_school])
  expect outcome(plan) == (["High school, Park", "Park"], 1484, 7420, 0)
}

test "a site that was reserved by hand stays, though it has a cheaper place" {
  var plan =
    two_blocks(sized(100_000, 70_000, 120), sized(90_000, 80_000, 100), [school, high_school])
  plan.add_site(4, school.reserved_site())
  expect placed(propose(plan, plan.town)).sorted() == [("High school", 4), ("School", 3)]
  expect outcome(plan) == (["School", "High school, School"], 1420, 7100, 0)
}

test "a site stays on housing if the homes that would come back need another" {
  var plan = two_blocks(sized(77_000, 62_000, 100), sized(60_000, 50_000, 80), [park])
  expect plan.town.residents() == 5100
  expect outcome(plan) == (["", "Park"], 980, 4900, 0)

  // Nor does it go to open land outside the neighborhood that it's for.
  _ = plan.add_block(plan.add_group(1, "Next door", :neighborhood), "R", sized(50_000, 0, 0))
  expect outcome(plan) == (["", "Park", ""], 980, 4900, 0)
}

// Where a site that's reserved in block 3 would move to, if it were a proposed one.
fn move_from_p(plan: Plan, standard: Standard) -> Id? {
  var reserved = copy plan
  reserved.add_site(3, standard.reserved_site())
  reservation = Reservation { block: 3, standard }
  ranked = candidates(reservation.catchment(reserved), standard)
  best_move(reserved, [], reservation, ranked)?.to.block
}

test "a move may fill an area's places to the last resident, and no further" {
  // Of 5,100 residents, the park displaces 250 in P and 100 in Q.
  var plan = two_blocks(layout_of(62_000), layout_of(40_000, unassigned: 3000), [park])
  expect move_from_p(plan, park) == 4
  smaller = Standard { ..park, serves: 4999 }
  _ = plan.set_standard(smaller)
  expect move_from_p(plan, smaller) is none
}

test "homes that are displaced in one area don't make up for those that come back in another" {
  // The clinic displaces 50 of P's 5,000 residents, or 25 of R's 5,025.
  var plan = two_blocks(layout_of(100_000), layout_of(0), [clinic])
  r = plan.add_block(
    plan.add_group(1, "Next door", :neighborhood),
    "R",
    sized(211_000, 201_000, 50),
  )
  local = Standard { ..school, level: each(Level.neighborhood, Level.block) }
  _ = plan.set_standard(local)
  expect move_from_p(plan, clinic) == r

  // P would be a school shorter, though R would need one fewer and the town just as many.
  _ = plan.set_standard(Standard { ..local, serves: 4999 })
  plan.add_site(r, Site { ..facility(school, 1), land: 0 })
  expect move_from_p(plan, clinic) is none
}

test "a site moves to the cheapest block, and among equals spreads out as a new one would" {
  var plan = two_blocks(layout_of(20_000), layout_of(20_000, unassigned: 1000), [school, clinic])
  open_land = layout_of(0, unassigned: 20_000)
  (r, s) = (plan.add_block(2, "R", open_land), plan.add_block(2, "S", open_land))
  expect move_from_p(plan, school) == r
  plan.add_site(r, clinic.reserved_site())
  expect move_from_p(plan, school) == s
  plan.add_site(r, clinic.reserved_site())
  plan.add_site(s, facility(school, 100))
  expect move_from_p(plan, school) == r
}

test "a proposal that had stopped at the limit no longer says so once all of its sites are found" {
  plan = small_plan()
  var proposal = Proposal { ..Proposal(plan), is_cut_short: true }
  proposal.complete(plan.town, plan.standards)
  expect proposal.reservations.size == 7 and not proposal.is_cut_short
}

fn built(housing: Meters, free: Meters) -> Layout {
  Layout { ..layout_of(housing, unassigned: free), is_built: true }
}

const large_park = Standard { ..park, serves: 10_000 }

test "a park and a school swap blocks, so that the second school fits" {
  plan = two_blocks(built(60_000, 8000), built(60_000, 5000), [school, large_park])
  expect outcome(plan) == (["School, School", "Park"], 1200, 6000, 0)
}

test "a park that was reserved by hand isn't swapped, though a school is left out" {
  var plan = two_blocks(built(60_000, 8000), built(60_000, 5000), [school, large_park])
  plan.add_site(3, large_park.reserved_site())
  expect placed(propose(plan, plan.town)) == [("School", 4)]
  expect outcome(plan) == (["Park", "School"], 1200, 6000, 1)
}

// What making room leaves of a proposal for the town that has these sites so far.
fn with_room_made(plan: Plan, proposed: [(Id, Standard)]) -> Proposal {
  var proposal = Proposal(plan)
  for (block, standard) in proposed { proposal.reserve(block, standard) }
  _ = proposal.make_room(plan.town, plan.standards)
  proposal
}

const sector_park = Standard { ..large_park, level: :sector }

test "a site moves onto housing to make room, and goes where that costs least" {
  var plan = two_blocks(built(20_000, 5000), built(20_000, 0), [school, sector_park])
  next_door = plan.add_group(1, "Next door", :neighborhood)
  r = plan.add_block(next_door, "R", sized(30_000, 20_000, 100))
  s = plan.add_block(next_door, "S", sized(30_000, 20_000, 60))
  plan.add_site(r, facility(school, 5000))
  expect placed(with_room_made(plan, [(3, sector_park)])) == [("Park", s), ("School", 3)]
}

test "room isn't made if the homes that come back would leave an area shorter" {
  // The park has displaced all of P's homes, and a school would leave 50 residents there.
  local_clinic = Standard { ..clinic, level: :neighborhood, land: 6000 }
  var plan = two_blocks(layout_of(5000), built(20_000, 0), [school, sector_park, local_clinic])
  r = plan.add_block(plan.add_group(1, "Next door", :neighborhood), "R", built(0, 5000))
  (capacity, is_made) = each((1050, true), (1049, false))
  plan.add_site(4, Site { ..facility(local_clinic, People(capacity)), land: 0 })
  sites = placed(with_room_made(plan, [(3, sector_park)]))
  expect if is_made { sites == [("Park", r), ("School", 3)] } else { sites == [("Park", 3)] }
}

test "a swap that would add the 501st site is left, and the proposal is cut short" {
  kiosk = Standard { ..clinic, land: 1 }
  var plan = two_blocks(built(60_000, 8000), built(60_000, 5000), [school, large_park, kiosk])
  r = plan.add_block(2, "R", built(0, 500))
  kiosks = each(497, 498)
  proposal = with_room_made(plan, List.filled(kiosks, (r, kiosk)) + [(3, large_park), (4, school)])
  expect proposal.reservations.size == 500 and proposal.is_cut_short == (kiosks == 498)
}

test "Find land fills what an area has given away, and not what it has been given" {
  var plan = small_plan()
  plan.add_site(3, sharing(facility(school, 9000), [(5, 6000)]))
  expect placed(propose(plan, plan.town)).filter(it => it.0 == "School")
    == [("School", 3), ("School", 9)]
}
