// Makes random changes to a plan, and compares its figures with a slow model. The model is a flat
// list of blocks, and shares no arithmetic with the code.
import ./area { Area, Level }
import ./block { Block, Id, Layout, Site }
import ./plan { Plan, SitePlace }
import ./provision { provision_for, sites_to_find }
import ./samples { clinic, facility, layout_of, school, small_plan }
import ./siting { propose, release_spare_sites }
import ./standard { Standard }

// A choice among a few things, or a small amount.
type Pick = Int where 0 <= it < 12

type Step =
  | add_block(parent: Pick, housing: Pick, unassigned: Pick, is_built: Bool)
  | add_neighborhood(sector: Pick)
  | move_block(block: Pick, parent: Pick)
  | move_neighborhood(neighborhood: Pick, sector: Pick)
  | remove_block(block: Pick)
  | add_facility(block: Pick, standard: Pick, capacity: Pick)
  | reserve(block: Pick, standard: Pick)
  | set_standard(standard: Pick, level: Level, serves: Pick, land: Pick)

fn pick(plan: Plan, level: Level, choice: Pick) -> Id {
  areas = plan.town.areas_at(level)
  if areas.is_empty() { -1 } else { areas[choice % areas.size].id }
}

fn pick_standard(plan: Plan, choice: Pick) -> Standard {
  plan.standards[choice % plan.standards.size]
}

fn take_step(edit plan: Plan, step: Step) {
  match step {
    :add_block(parent, housing, unassigned, is_built) => {
      layout = Layout { ..layout_of(housing * 7013, unassigned * 1009), is_built, household: 43 }
      _ = plan.add_block(pick(plan, :neighborhood, parent), "New", layout)
    }
    :add_neighborhood(sector) =>
      _ = plan.add_group(pick(plan, :sector, sector), "New", :neighborhood)
    :move_block(id, parent) =>
      plan.regroup(pick(plan, :block, id), pick(plan, :neighborhood, parent))
    :move_neighborhood(id, sector) =>
      plan.regroup(pick(plan, :neighborhood, id), pick(plan, :sector, sector))
    :remove_block(id) => plan.remove(pick(plan, :block, id))
    :add_facility(id, standard, capacity) => plan.add_site(
      pick(plan, :block, id),
      facility(pick_standard(plan, standard), capacity * 1000),
    )
    :reserve(id, standard) =>
      plan.add_site(pick(plan, :block, id), pick_standard(plan, standard).reserved_site())
    :set_standard(id, level, serves, land) => {
      _ = plan.set_standard(Standard {
        ..school,
        id: 901 + id % 3,
        level,
        serves: 2000 + serves * 700,
        land: 500 + land * 3000,
      })
    }
  }
}

fn plan_after(steps: [Step]) -> Plan {
  var plan = small_plan()
  for step in steps {
    before = plan
    take_step(edit plan, step) catch _ { expect plan == before }
  }

  plan
}

// `address` has the ids of the block's town, sector and neighborhood, and then its own.
data Row { address: List<Id>, layout: Layout, sites: List<Site> }

fn rows_of(town: Area) -> List<Row> {
  var rows = List<Row>()
  for sector in town.parts {
    for neighborhood in sector.parts {
      for area in neighborhood.parts {
        Block { layout, sites } = area.block else panic("it's at the lowest level")
        rows.push(Row { address: [town.id, sector.id, neighborhood.id, area.id], layout, sites })
      }
    }
  }

  rows
}

fn Row.housing(self) -> Int {
  over = @layout.planned_housing + @layout.roads + @sites.sum(site => site.land) - @layout.size
  if over > 0 { @layout.planned_housing - over } else { @layout.planned_housing }
}

fn Row.residents(self) -> Int {
  (@housing() * @layout.density / 10_000 * @layout.household + 9) / 10
}

// Returns the people who are unserved, and the sites that they need.
fn shortfall(rows: [Row], standard: Standard) -> (Int, Int) {
  var waiting = Map<Id, Int>()
  for row in rows {
    places = row.sites.filter(site => site.standard == standard.id).sum(site => site.capacity)
    waiting.get_or_insert(row.address[Int(standard.level)], 0) += row.residents() - places
  }

  short = waiting.values().filter(people => people > 0)
  (short.sum(), short.sum(people => 1 + (people - 1) / standard.serves))
}

test "every area's figures agree with the model" (steps: List<Step>) {
  plan = plan_after(steps)
  for area in plan.town.outline() {
    rows = rows_of(plan.town).filter(row => row.address.has(area.id))
    expect area.residents() == rows.sum(row => row.residents())
    expect area.land().housing == rows.sum(row => row.housing())
    expect area.land().size == rows.sum(row => row.layout.size)
    for standard in plan.standards {
      if Int(standard.level) < Int(area.level) { continue }
      found = provision_for(area, standard)
      expect (found.unserved, found.sites_short) == shortfall(rows, standard)
    }
  }
}

test "finding land only adds reserved sites, and leaves a shortfall only where none fits" (
  steps: List<Step>,
) {
  plan = plan_after(steps)
  proposal = propose(plan, plan.town)
  (before, after) = (rows_of(plan.town), rows_of(proposal.plan.town))
  for index, row in after {
    added = proposal.reservations.filter(reservation => reservation.block == row.address[3])
    expect row.layout == before[index].layout
    expect row.sites
      == before[index].sites + added.map(reservation => reservation.standard.reserved_site())
  }

  for standard in plan.standards {
    for row in after {
      catchment = after.filter(other => other.address.has(row.address[Int(standard.level)]))
      standing = if row.layout.is_built { row.layout.planned_housing } else { 0 }
      room = row.layout.size - row.layout.roads - standing - row.sites.sum(site => site.land)
      expect shortfall(catchment, standard).1 == 0 or room < standard.land
    }
  }
}

test "each site that's proposed is needed" (steps: List<Step>) {
  plan = plan_after(steps)
  proposal = propose(plan, plan.town)
  for reservation in proposal.reservations {
    var without = copy proposal.plan
    block = without.town.find(reservation.block)?.block else panic("it's there")
    index = block.sites.find(reservation.standard.reserved_site()) else panic("it was reserved")
    without.remove_site(SitePlace { block: reservation.block, index })
    expect sites_to_find(without.town, plan.standards)
      > sites_to_find(proposal.plan.town, plan.standards)
  }
}

test "releasing spare sites leaves every shortfall as it was" (steps: List<Step>) {
  plan = plan_after(steps)
  var released = copy plan
  _ = release_spare_sites(edit released, plan.town)
  for standard in plan.standards {
    expect shortfall(rows_of(released.town), standard).1
      == shortfall(rows_of(plan.town), standard).1
  }
}
