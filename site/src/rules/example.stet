// The town that a first visit shows. It's made up, and its standards are only in the style of the
// national URDPFI guidelines.
import ./block { Density, Id, Layout, People, Site }
import ./land { Meters }
import ./level { Level }
import ./plan { Plan }
import ./standard { Category, Served, SiteLand, Standard }

// Land in this file is in hundredths of a hectare, so 40 is 0.40 hectares.
const unit = 100

const primary = standard(1, "Primary school", :school, :neighborhood, 5000, 40)
const local_park = standard(2, "Local park", :park, :neighborhood, 5000, 50)
const secondary = standard(3, "Secondary school", :school, :sector, 7500, 180)
const dispensary = standard(4, "Dispensary", :clinic, :sector, 15_000, 12)
const hall = standard(5, "Community hall", :civic, :sector, 15_000, 20)
const hospital = standard(6, "Hospital", :clinic, :town, 100_000, 100)
const town_park = standard(7, "Town park", :park, :town, 100_000, 500)

fn standard(
  id: Id,
  name: Str,
  category: Category,
  level: Level,
  serves: Served,
  land: Int,
) -> Standard {
  Standard { id, name, category, level, serves, land: SiteLand(land * unit) }
}

pub fn example_plan() -> Plan {
  var plan = Plan("Navagram")
  {
    for each in [primary, local_park, secondary, dispensary, hall, hospital, town_park] {
      _ = plan.set_standard(each)
    }

    add_old_town(edit plan)
    add_riverside(edit plan)
    add_north_extension(edit plan)
  } catch _ {
    panic("the example breaks a rule")
  }

  plan
}

fn add_old_town(edit plan: Plan) {
  sector = plan.add_group(0, "Old Town", :sector)
  fort = plan.add_group(sector, "Fort Ward", :neighborhood)
  add(edit plan, fort, "A1", built(820, 150, 520, 130), [
    existing("Zilla Parishad School", primary, 12_000, 90),
    existing("Fort Dispensary", dispensary, 15_000, 15),
  ])
  add(edit plan, fort, "A2", built(760, 130, 410, 130), [
    existing("Government High School", secondary, 9000, 190),
  ])
  add(edit plan, fort, "A3", built(610, 110, 370, 120), [
    existing("Fort Maidan", local_park, 8000, 85),
  ])
  bazaar = plan.add_group(sector, "Gandhi Bazaar", :neighborhood)
  add(edit plan, bazaar, "B1", built(690, 130, 450, 140), [existing("Town Hall", hall, 20_000, 35)])
  add(edit plan, bazaar, "B2", built(740, 140, 380, 140), [
    existing("Taluk Hospital", hospital, 60_000, 110),
  ])
}

fn add_riverside(edit plan: Plan) {
  sector = plan.add_group(0, "Riverside", :sector)
  kaveri = plan.add_group(sector, "Kaveri Nagar", :neighborhood)
  add(edit plan, kaveri, "C1", built(880, 170, 600, 100), [
    existing("Kaveri Vidyalaya", primary, 5000, 40),
  ])
  add(edit plan, kaveri, "C2", planned(950, 190, 680, 110), [local_park.reserved_site()])
  add(edit plan, kaveri, "C3", planned(720, 140, 540, 110))
  ashok = plan.add_group(sector, "Ashok Vihar", :neighborhood)
  add(edit plan, ashok, "D1", planned(1040, 210, 620, 100), [
    existing("St Mary's High School", secondary, 7500, 180),
  ])
  add(edit plan, ashok, "D2", planned(660, 130, 480, 90))
  add(edit plan, ashok, "D3", planned(420, 80, 300, 80))
}

fn add_north_extension(edit plan: Plan) {
  sector = plan.add_group(0, "North Extension", :sector)
  tagore = plan.add_group(sector, "Tagore Nagar", :neighborhood)
  add(edit plan, tagore, "E1", planned(1100, 220, 800, 110), [primary.reserved_site()])
  add(edit plan, tagore, "E2", planned(900, 180, 680, 110))
  neem = plan.add_group(sector, "Neem Bagh", :neighborhood)
  add(edit plan, neem, "F1", planned(1300, 240, 620, 70))
  add(edit plan, neem, "F2", planned(640, 120, 440, 80))
  phule = plan.add_group(sector, "Phule Colony", :neighborhood)
  add(edit plan, phule, "G1", planned(700, 140, 520, 150))
  add(edit plan, phule, "G2", planned(560, 110, 420, 150))
}

fn add(edit plan: Plan, neighborhood: Id, name: Str, layout: Layout, sites: [Site] = []) {
  id = plan.add_block(neighborhood, name, layout)
  for site in sites { plan.add_site(id, site) }
}

fn planned(size: Int, roads: Int, housing: Int, density: Density) -> Layout {
  Layout {
    size: Meters(size * unit),
    roads: Meters(roads * unit),
    planned_housing: Meters(housing * unit),
    density,
    household: 45,
    is_built: false,
  }
}

fn built(size: Int, roads: Int, housing: Int, density: Density) -> Layout {
  Layout { ..planned(size, roads, housing, density), is_built: true }
}

fn existing(name: Str, standard: Standard, capacity: People, land: Int) -> Site {
  Site { name, status: :existing, standard: standard.id, capacity, land: Meters(land * unit) }
}

test "the example has something to do at every level" {
  plan = example_plan()
  expect Level.all.map(level => plan.town.areas_at(level).size) == [1, 3, 7, 17]
}
