// Small towns for tests, with figures that are easy to work out by hand.
import ./area { Area }
import ./block { Block, Density, Id, Layout, People, Places, Share, Site }
import ./land { Meters }
import ./level { Level }
import ./plan { Plan }
import ./standard { Standard }

// Each hectare of housing has 100 homes and 500 residents. There's always a hectare of roads.
pub fn layout_of(housing: Meters, unassigned: Meters = 0) -> Layout {
  Layout {
    size: housing + unassigned + 10_000,
    roads: 10_000,
    planned_housing: housing,
    density: 100,
    household: 50,
    is_built: false,
  }
}

pub fn sized(size: Meters, housing: Meters, density: Density) -> Layout {
  Layout { ..layout_of(housing), size, density }
}

pub fn block_of(id: Id, layout: Layout, sites: List<Site> = []) -> Area {
  Area.of_block(id, "Block {id}", Block.fitting(layout, sites) else panic("the sites don't fit"))
}

pub fn group_of(id: Id, level: Level, parts: List<Area>) -> Area {
  Area.group(id, "{level.label} {id}", level, parts) else panic("a part is at the wrong level")
}

// Blocks 111 and 112 have 3,000 and 1,000 residents, 121 has 6,000, and 211 has 2,000.
pub fn small_town(sites_in_111: List<Site> = []) -> Area {
  first = [
    block_of(111, layout_of(60_000, unassigned: 20_000), sites_in_111),
    block_of(112, layout_of(20_000)),
  ]
  west = [
    group_of(11, :neighborhood, first),
    group_of(12, :neighborhood, [block_of(121, layout_of(120_000))]),
  ]
  east = [group_of(21, :neighborhood, [block_of(211, layout_of(40_000))])]
  group_of(0, :town, [group_of(1, :sector, west), group_of(2, :sector, east)])
}

pub const school = Standard {
  id: 901,
  name: "School",
  category: :school,
  level: :neighborhood,
  serves: 5000,
  land: 4000,
}

pub const clinic = Standard {
  id: 902,
  name: "Clinic",
  category: :clinic,
  level: :sector,
  serves: 8000,
  land: 1000,
}

pub const park = Standard { ..school, id: 903, name: "Park", category: :park, land: 5000 }

pub fn facility(standard: Standard, capacity: People) -> Site {
  Site {
    name: "Old {standard.name}",
    status: :existing,
    standard: standard.id,
    capacity,
    land: 2000,
  }
}

// The site, with these places given to these areas.
pub fn sharing(site: Site, shares: [(Id, Places)]) -> Site {
  Site { ..site, shares: shares.map(((to, places)) => Share { to, places }) }
}

// A plan with `school` and `clinic`, and the shape of `small_town`. Ids count up from the town's 0,
// so the blocks are 3 (3,000 residents, and 2 hectares unassigned), 4 (1,000), 6 (6,000) and 9
// (2,000).
pub fn small_plan() -> Plan {
  var plan = Plan("Smalltown")
  west = plan.add_group(0, "West", :sector)
  fort = plan.add_group(west, "Fort", :neighborhood)
  _ = plan.add_block(fort, "F1", layout_of(60_000, unassigned: 20_000))
  _ = plan.add_block(fort, "F2", layout_of(20_000))
  _ = plan.add_block(plan.add_group(west, "Mill", :neighborhood), "M1", layout_of(120_000))
  east = plan.add_group(0, "East", :sector)
  _ = plan.add_block(plan.add_group(east, "Lake", :neighborhood), "L1", layout_of(40_000))
  _ = plan.set_standard(school)
  _ = plan.set_standard(clinic)
  plan
}

// One neighborhood, 2, with one block, 3.
pub fn lone_block(layout: Layout, standards: [Standard]) -> Plan {
  var plan = Plan("Lone")
  _ = plan.add_block(
    plan.add_group(plan.add_group(0, "S", :sector), "N", :neighborhood),
    "B",
    layout,
  )
  for standard in standards { _ = plan.set_standard(standard) }
  plan
}

// One sector, 1, with one neighborhood, 2, whose blocks are P, 3, and Q, 4.
pub fn two_blocks(p: Layout, q: Layout, standards: [Standard]) -> Plan {
  var plan = Plan("Pair")
  neighborhood = plan.add_group(plan.add_group(0, "S", :sector), "N", :neighborhood)
  _ = plan.add_block(neighborhood, "P", p)
  _ = plan.add_block(neighborhood, "Q", q)
  for standard in standards { _ = plan.set_standard(standard) }
  plan
}
