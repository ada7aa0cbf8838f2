// Makes random changes to a plan, and compares its figures with a slow model. The model is a flat
// list of blocks, and shares no arithmetic with the code.
import random { Rng }
import ./area { Area }
import ./block { Block, Id, Layout, Share, Site }
import ./example { example_plan }
import ./level { Level }
import ./plan { Plan, SitePlace, sites_in }
import ./provision { provision_for, sites_to_find }
import ./random_edits { Step, plan_after }
import ./releasing { release_spare_sites }
import ./reservations { Reservation }
import ./samples { facility, layout_of, school }
import ./siting { Proposal, propose }
import ./standard { Standard }

// `address` has the ids of the block's town, sector and neighborhood, and then its own. The places
// that an area is given are `received` by its first block, each with its standard.
pub data Row {
  address: List<Id>,
  layout: Layout,
  sites: List<Site>,
  received: List<(Id?, Int)> = [],
}

pub fn rows_of(town: Area) -> List<Row> {
  var rows = List<Row>()
  for sector in town.parts {
    for neighborhood in sector.parts {
      for area in neighborhood.parts {
        Block { layout, sites } = area.block else panic("it's at the lowest level")
        rows.push(Row { address: [town.id, sector.id, neighborhood.id, area.id], layout, sites })
      }
    }
  }

  for site in rows.flat_map(row => row.sites) {
    for share in site.shares {
      // An area that has no block has nobody to serve.
      first = rows.find_where(row => row.address.has(share.to)) else continue
      rows[first].received.push((site.standard, share.places))
    }
  }

  rows
}

pub fn Row.housing(self) -> Int {
  over = @layout.planned_housing + @layout.roads + @sites.sum(site => site.land) - @layout.size
  if over > 0 { @layout.planned_housing - over } else { @layout.planned_housing }
}

pub fn Row.homes(self) -> Int { @housing() * @layout.density / 10_000 }

pub fn Row.residents(self) -> Int { (@homes() * @layout.household + 9) / 10 }

fn Row.room(self) -> Int {
  standing = if @layout.is_built { @layout.planned_housing } else { 0 }
  @layout.size - @layout.roads - standing - @sites.sum(site => site.land)
}

// Returns the people who are unserved, and the sites that they need.
pub fn shortfall(rows: [Row], standard: Standard) -> (Int, Int) {
  var waiting = Map<Id, Int>()
  for row in rows {
    own = row.sites.filter(site => site.standard == standard.id)
    given = own.flat_map(site => site.shares).sum(share => share.places)
    received = row.received.filter(it => it.0 == standard.id).sum(it => it.1)
    places = own.sum(site => site.capacity) - given + received
    waiting.get_or_insert(row.address[Int(standard.level)], 0) += row.residents() - places
  }

  short = waiting.values().filter(people => people > 0)
  (short.sum(), short.sum(people => 1 + (people - 1) / standard.serves))
}

test "every area's figures agree with the model" (steps: List<Step>) {
  plan = plan_after(steps, has_shares: each(false, true))
  for area in plan.town.outline() {
    rows = rows_of(plan.town).filter(row => row.address.has(area.id))
    expect area.residents() == rows.sum(row => row.residents())
    expect area.homes() == rows.sum(row => row.homes())
    expect area.land().housing == rows.sum(row => row.housing())
    expect area.land().size == rows.sum(row => row.layout.size)
    for standard in plan.standards {
      if Int(standard.level) < Int(area.level) { continue }
      found = provision_for(area, standard, plan.town.transfers())
      expect (found.unserved, found.sites_short) == shortfall(rows, standard)
    }
  }
}

test "finding land only adds reserved sites, and leaves a shortfall only where none fits" (
  steps: List<Step>,
) {
  plan = plan_after(steps, has_shares: each(false, true))
  proposal = propose(plan, plan.town)
  (before, after) = (rows_of(plan.town), rows_of(proposal.plan.town))
  for index, row in after {
    added = proposal.reservations.filter(reservation => reservation.block == row.address[3])
    expect row.layout == before[index].layout
    expect row.sites
      == before[index].sites + added.map(reservation => reservation.standard.reserved_site())
  }

  for standard in plan.standards {
    for row in after {
      catchment = after.filter(other => other.address.has(row.address[Int(standard.level)]))
      expect shortfall(catchment, standard).1 == 0 or row.room() < standard.land
    }
  }
}

test "each site that's proposed is needed" (steps: List<Step>) {
  plan = plan_after(steps, has_shares: each(false, true))
  proposal = propose(plan, plan.town)
  for reservation in proposal.reservations {
    var without = copy proposal.plan
    block = without.town.find(reservation.block)?.block else panic("it's there")
    index = block.sites.find(reservation.standard.reserved_site()) else panic("it was reserved")
    without.remove_site(SitePlace { block: reservation.block, index })
    expect sites_to_find(without.town, plan.standards, without.town.transfers())
      > sites_to_find(proposal.plan.town, plan.standards, proposal.plan.town.transfers())
  }
}

test "releasing an area's spare sites takes none from elsewhere, and leaves nowhere shorter" (
  seed: u32,
) {
  var rng = random.new(seed)
  var plan = drawn_plan(edit rng)
  plan = propose(plan, plan.town).plan
  if each(false, true) { draw_shares(edit plan, edit rng) }

  // Some of those sites are spare once each serves more people.
  for standard in copy plan.standards {
    _ = plan.set_standard(Standard { ..standard, serves: standard.serves * rng.between(1, 3) })
  }

  before = rows_of(plan.town)
  for area in plan.town.outline() {
    var released = copy plan
    count = release_spare_sites(edit released, area)
    after = rows_of(released.town)
    expect count == before.sum(row => row.sites.size) - after.sum(row => row.sites.size)
    for index, row in after { expect row.address.has(area.id) or row == before[index] }
    expect not is_anywhere_shorter(after, before, plan.standards)
  }
}

// The rows once the area's next spare site has gone. A site is spare if it has no share, its own
// area then has nobody unserved under its standard, and nowhere is shorter under any.
fn without_next_spare(rows: [Row], area: Id, standards: [Standard]) -> List<Row>? {
  var best: List<Row>? = none, most_homes = -1
  for at, row in rows {
    for index, site in row.sites {
      if site.status == :existing or site.shares != [] or not row.address.has(area) { continue }
      standard = standards.first_where(it => it.id == site.standard) else panic("it's reserved")
      var without: List<Row> = rows
      without[at].sites.remove(index)
      homes = without.sum(each => each.homes())
      if homes <= most_homes or short_around(without, row, standard) > 0 { continue }
      if is_anywhere_shorter(without, rows, standards) { continue }
      best = without
      most_homes = homes
    }
  }

  best
}

test "each spare site that's released is the one that gives back the most homes" (seed: u32) {
  set_time_limit(2m)
  var rng = random.new(seed)
  var plan = drawn_plan(edit rng)
  for block in plan.town.areas_at(:block) {
    for _ in 0..rng.between(0, 5) {
      standard = rng.choice(plan.standards) else panic("there are standards")
      plan.add_site(block.id, standard.reserved_site()) catch _ {}
    }
  }

  if each(false, true) { draw_shares(edit plan, edit rng) }
  for area in plan.town.outline() {
    var rows = rows_of(plan.town), count = 0, released = copy plan
    while without_next_spare(rows, area.id, plan.standards) is some(fewer) {
      rows = fewer
      count += 1
    }

    expect release_spare_sites(edit released, area) == count
    expect rows_of(released.town) == rows
  }
}

test "releasing spare sites leaves every shortfall as it was" (steps: List<Step>) {
  plan = plan_after(steps, has_shares: each(false, true))
  var released = copy plan
  _ = release_spare_sites(edit released, plan.town)
  for standard in plan.standards {
    expect shortfall(rows_of(released.town), standard).1
      == shortfall(rows_of(plan.town), standard).1
  }
}

// A town whose blocks differ in density and household, so that a site's place matters. Its
// standards are near the size of its areas, so that a few homes often decide whether one is short.
pub fn drawn_plan(edit rng: Rng, built_share: F64 = 0.2) -> Plan {
  var plan = Plan("Drawn")
  for id in 901..=rng.between(902, 906) {
    level = Level.all[rng.weighted([2.0, 3.0, 4.0, 1.0]) else panic("there are weights")]
    serves = rng.between(10, 60) * 100 * (Level.all.size - Int(level))
    _ = plan.set_standard(Standard { ..school, id, level, serves, land: rng.between(1, 20) * 1000 })
  }

  for _ in 0..rng.between(1, 2) {
    sector = plan.add_group(0, "Sector", :sector)
    for _ in 0..rng.between(1, 3) {
      neighborhood = plan.add_group(sector, "Neighborhood", :neighborhood)
      for _ in 0..rng.between(1, 4) {
        add_drawn_block(edit plan, neighborhood, built_share, edit rng)
      }
    }
  }

  plan
}

fn add_drawn_block(edit plan: Plan, neighborhood: Id, built_share: F64, edit rng: Rng) {
  layout = Layout {
    ..layout_of(rng.between(0, 80) * 1000, unassigned: max(0, rng.between(-10, 25)) * 1000),
    density: rng.between(40, 160),
    household: rng.between(30, 65),
    is_built: rng.chance(built_share),
  }

  block = plan.add_block(neighborhood, "Block", layout)
  standard = rng.choice(plan.standards) else panic("there are standards")
  site = if rng.chance(0.7) { standard.reserved_site() } else { facility(standard, 3000) }
  if rng.chance(0.4) {
    plan.add_site(block, site) catch _ {}
  }
}

// About half of the sites give some of their places, or all of them, to one or two other areas.
pub fn draw_shares(edit plan: Plan, edit rng: Rng) {
  for placed in sites_in(plan.town) {
    level = plan.standard(placed.site.standard)?.level else continue
    var others = plan.town.areas_at(level).filter(area => not area.has(placed.place.block))
    if rng.chance(0.5) { continue }
    rng.shuffle(edit others)
    var shares = List<Share>(), left = Int(placed.site.capacity)
    for other in others[..min(others.size, rng.between(1, 2))] {
      if left == 0 { break }
      places = if rng.chance(0.2) { left } else { rng.between(1, left) }
      shares.push(Share { to: other.id, places })
      left -= places
    }

    plan.set_shares(placed.place, shares)
  }
}

// The sites to find in the area at a standard's level that holds this row.
fn short_around(rows: [Row], row: Row, standard: Standard) -> Int {
  level = Int(standard.level)
  shortfall(rows.filter(other => other.address[level] == row.address[level]), standard).1
}

fn is_anywhere_shorter(after: [Row], before: [Row], standards: [Standard]) -> Bool {
  standards.any(standard => {
    before.any(row => short_around(after, row, standard) > short_around(before, row, standard))
  })
}

// Tries each proposed site in no block at all, and then in every other block that could take it.
fn expect_no_home_given_up_needlessly(proposal: Proposal) {
  rows = rows_of(proposal.plan.town)
  standards = proposal.plan.standards
  for reservation in Set.of(proposal.reservations) {
    site = reservation.standard.reserved_site()
    level = Int(reservation.standard.level)
    from = rows.find_where(row => row.address[3] == reservation.block) else panic("it's there")
    var without = copy rows
    without[from].sites.remove(rows[from].sites.find(site) else panic("it was reserved"))
    expect is_anywhere_shorter(without, rows, standards)

    for to, row in rows {
      if row.address[level] != rows[from].address[level] or row.room() < site.land { continue }
      var moved = copy without
      moved[to].sites.push(site)
      homes_saved = moved.sum(each => each.homes()) - rows.sum(each => each.homes())
      expect homes_saved <= 0 or is_anywhere_shorter(moved, rows, standards)
    }
  }
}

fn row_at(rows: [Row], block: Id) -> Int {
  rows.find_where(row => row.address[3] == block) else panic("it's there")
}

// Returns none if the site would leave the area that it serves. It may not fit.
fn moved_to(take rows: List<Row>, reservation: Reservation, to: Int) -> List<Row>? {
  (from, level) = (row_at(rows, reservation.block), Int(reservation.standard.level))
  if from == to or rows[from].address[level] != rows[to].address[level] { return none }
  site = reservation.standard.reserved_site()
  index = rows[from].sites.find(site) else panic("it was reserved")
  rows[from].sites.remove(index)
  rows[to].sites.push(site)
  rows
}

// Every town that comes of moving one proposed site, or swapping two.
fn rearrangements(proposal: Proposal) -> List<List<Row>> {
  rows = rows_of(proposal.plan.town)
  var found = List<List<Row>>()
  for reservation in Set.of(proposal.reservations) {
    for to, row in rows {
      moved = moved_to(rows, reservation, to) else continue
      found.push(moved)
      for other in Set.of(proposal.reservations.filter(it => it.block == row.address[3])) {
        found.push(moved_to(moved, other, row_at(rows, reservation.block)) else continue)
      }
    }
  }

  found.filter(town => town.all(row => row.room() >= 0))
}

// Tries each site that the area still lacks, in every block of every rearrangement.
fn expect_no_site_left_out_needlessly(proposal: Proposal, area: Area) {
  rows = rows_of(proposal.plan.town)
  standards = proposal.plan.standards
  var left_out = List<(Int, Standard)>()
  for at, row in rows {
    for standard in standards {
      if Int(standard.level) < Int(area.level) or not row.address.has(area.id) { continue }
      if short_around(rows, row, standard) > 0 { left_out.push((at, standard)) }
    }
  }

  if left_out.is_empty() { return }
  to_find = standards.sum(standard => shortfall(rows, standard).1)
  for rearranged in rearrangements(proposal) {
    for (at, standard) in left_out {
      if rearranged[at].room() < standard.land { continue }
      var added = copy rearranged
      added[at].sites.push(standard.reserved_site())
      expect standards.sum(each => shortfall(added, each).1) >= to_find
        or is_anywhere_shorter(added, rows, standards)
    }
  }
}

// All that's promised of the proposal for one area.
fn expect_sound_proposal(plan: Plan, area: Area) {
  proposal = propose(plan, area)
  (before, after) = (rows_of(plan.town), rows_of(proposal.plan.town))
  for index, row in after {
    added = proposal.reservations.filter(reservation => reservation.block == row.address[3])
    sites = before[index].sites + added.map(reservation => reservation.standard.reserved_site())
    expect row == Row { ..before[index], sites }

    for standard in plan.standards {
      level = Int(standard.level)
      if level < Int(area.level) or not row.address.has(area.id) {
        expect added.all(reservation => reservation.standard != standard)
        continue
      }

      // Each catchment gets no more sites than it was short of, and none that are another's.
      blocks = after.filter(other => other.address[level] == row.address[level])
      count = proposal.reservations.count(reservation => {
        reservation.standard == standard and blocks.any(it => it.address[3] == reservation.block)
      })

      expect count + short_around(after, row, standard) <= short_around(before, row, standard)
      expect short_around(after, row, standard) == 0
        or row.room() < standard.land
        or proposal.is_cut_short
    }
  }

  expect not is_anywhere_shorter(after, before, plan.standards)
  expect_no_home_given_up_needlessly(proposal)
  if not proposal.is_cut_short { expect_no_site_left_out_needlessly(proposal, area) }
}

test "no proposal for a mostly built town leaves out a site that one move or swap would fit" (
  seed: u32,
) {
  set_time_limit(2m)
  var rng = random.new(seed)
  for _ in 0..10 {
    plan = drawn_plan(edit rng, built_share: 0.85)
    for area in plan.town.outline() { expect_sound_proposal(plan, area) }
  }
}

test "no area's proposal gives up homes that moving one site would save" (seed: u32) {
  set_time_limit(2m)
  var rng = random.new(seed)
  for _ in 0..10 {
    plan = drawn_plan(edit rng)
    for area in plan.town.outline() { expect_sound_proposal(plan, area) }
  }
}

test "a town that has shares gets all that's promised of a proposal, and keeps them" (seed: u32) {
  set_time_limit(2m)
  var rng = random.new(seed)
  for built_share in [0.2, 0.85, 0.2, 0.85, 0.2, 0.85] {
    var plan = drawn_plan(edit rng, built_share: built_share)
    draw_shares(edit plan, edit rng)
    for area in plan.town.outline() { expect_sound_proposal(plan, area) }
  }
}

test "no proposal in the example town gives up homes that moving one site would save" {
  plan = example_plan()
  for area in plan.town.outline() { expect_sound_proposal(plan, area) }
}

test "a proposal that stops at 500 sites gives up no homes that moving one would save" (seed: u32) {
  set_time_limit(2m)
  var rng = random.new(seed)
  var plan = drawn_plan(edit rng)
  serves = max(1, plan.town.residents() / 600)
  _ = plan.set_standard(Standard { ..school, id: 900, level: :sector, serves, land: 30 })
  expect_sound_proposal(plan, plan.town)
}
