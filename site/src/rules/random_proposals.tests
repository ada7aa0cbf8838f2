// Checks what Find land proposes for random towns against the slow model, which tries every other
// place, move and swap. siting.tests has the towns that are worked out by hand.
import random
import ./area { Area }
import ./block { Id }
import ./drawn_towns { draw_shares, drawn_plan }
import ./example { example_plan }
import ./plan { Plan }
import ./random_edits { Step, plan_after }
import ./reservations { Reservation }
import ./samples { school }
import ./shortfall_model { Row, is_anywhere_shorter, rows_of, short_around, shortfall }
import ./siting { Proposal, propose }
import ./standard { Standard }

// Tries each proposed site in no block at all, and then in every other block that could take it.
fn expect_no_home_given_up_needlessly(proposal: Proposal) {
  rows = rows_of(proposal.plan.town)
  standards = proposal.plan.standards
  for reservation in Set.of(proposal.reservations) {
    site = reservation.standard.reserved_site()
    level = Int(reservation.standard.level)
    from = rows.find_where(row => row.address[3] == reservation.block) else panic("it's there")
    var without = copy rows
    without[from].sites.remove(rows[from].sites.find(site) else panic("it was reserved"))
    expect is_anywhere_shorter(without, rows, standards)

    for to, row in rows {
      if row.address[level] != rows[from].address[level] or row.room() < site.land { continue }
      var moved = copy without
      moved[to].sites.push(site)
      homes_saved = moved.sum(each => each.homes()) - rows.sum(each => each.homes())
      expect homes_saved <= 0 or is_anywhere_shorter(moved, rows, standards)
    }
  }
}

fn row_at(rows: [Row], block: Id) -> Int {
  rows.find_where(row => row.address[3] == block) else panic("it's there")
}

// Returns none if the site would leave the area that it serves. It may not fit.
fn moved_to(take rows: List<Row>, reservation: Reservation, to: Int) -> List<Row>? {
  (from, level) = (row_at(rows, reservation.block), Int(reservation.standard.level))
  if from == to or rows[from].address[level] != rows[to].address[level] { return none }
  site = reservation.standard.reserved_site()
  index = rows[from].sites.find(site) else panic("it was reserved")
  rows[from].sites.remove(index)
  rows[to].sites.push(site)
  rows
}

// Every town that comes of moving one proposed site, or swapping two.
fn rearrangements(proposal: Proposal) -> List<List<Row>> {
  rows = rows_of(proposal.plan.town)
  var found = List<List<Row>>()
  for reservation in Set.of(proposal.reservations) {
    for to, row in rows {
      moved = moved_to(rows, reservation, to) else continue
      found.push(moved)
      for other in Set.of(proposal.reservations.filter(it => it.block == row.address[3])) {
        found.push(moved_to(moved, other, row_at(rows, reservation.block)) else continue)
      }
    }
  }

  found.filter(town => town.all(row => row.room() >= 0))
}

// Tries each site that the area still lacks, in every block of every rearrangement.
fn expect_no_site_left_out_needlessly(proposal: Proposal, area: Area) {
  rows = rows_of(proposal.plan.town)
  standards = proposal.plan.standards
  var left_out = List<(Int, Standard)>()
  for at, row in rows {
    for standard in standards {
      if Int(standard.level) < Int(area.level) or not row.address.has(area.id) { continue }
      if short_around(rows, row, standard) > 0 { left_out.push((at, standard)) }
    }
  }

  if left_out.is_empty() { return }
  to_find = standards.sum(standard => shortfall(rows, standard).1)
  for rearranged in rearrangements(proposal) {
    for (at, standard) in left_out {
      if rearranged[at].room() < standard.land { continue }
      var added = copy rearranged
      added[at].sites.push(standard.reserved_site())
      expect standards.sum(each => shortfall(added, each).1) >= to_find
        or is_anywhere_shorter(added, rows, standards)
    }
  }
}

// All that's promised of the proposal for one area.
fn expect_sound_proposal(plan: Plan, area: Area) {
  proposal = propose(plan, area)
  (before, after) = (rows_of(plan.town), rows_of(proposal.plan.town))
  for index, row in after {
    added = proposal.reservations.filter(reservation => reservation.block == row.address[3])
    sites = before[index].sites + added.map(reservation => reservation.standard.reserved_site())
    expect row == Row { ..before[index], sites }

    for standard in plan.standards {
      level = Int(standard.level)
      if level < Int(area.level) or not row.address.has(area.id) {
        expect added.all(reservation => reservation.standard != standard)
        continue
      }

      // Each catchment gets no more sites than it was short of, and none that are another's.
      blocks = after.filter(other => other.address[level] == row.address[level])
      count = proposal.reservations.count(reservation => {
        reservation.standard == standard and blocks.any(it => it.address[3] == reservation.block)
      })

      expect count + short_around(after, row, standard) <= short_around(before, row, standard)
      expect short_around(after, row, standard) == 0
        or row.room() < standard.land
        or proposal.is_cut_short
    }
  }

  expect not is_anywhere_shorter(after, before, plan.standards)
  expect_no_home_given_up_needlessly(proposal)
  if not proposal.is_cut_short { expect_no_site_left_out_needlessly(proposal, area) }
}

// Moves and swaps matter most where the town is mostly built, and cheaper places where it isn't.
test "each area of a drawn town gets all that's promised of a proposal" (seed: u32) {
  set_time_limit(2m)
  var rng = random.new(seed)
  for (built_share, has_shares) in [(0.2, false), (0.85, false), (0.2, true), (0.85, true)] {
    for _ in 0..10 {
      var plan = drawn_plan(edit rng, built_share: built_share)
      if has_shares { draw_shares(edit plan, edit rng) }
      for area in plan.town.outline() { expect_sound_proposal(plan, area) }
    }
  }
}

test "an edited plan gets all that's promised of a proposal" (steps: List<Step>) {
  set_time_limit(2m)
  plan = plan_after(steps, has_shares: each(false, true))
  expect_sound_proposal(plan, plan.town)

  // These towns are too small to reach the limit, so it can't excuse a shortfall that had room.
  expect not propose(plan, plan.town).is_cut_short
}

test "no proposal in the example town gives up homes that moving one site would save" {
  plan = example_plan()
  for area in plan.town.outline() { expect_sound_proposal(plan, area) }
}

test "a proposal that stops at 500 sites gives up no homes that moving one would save" (seed: u32) {
  set_time_limit(2m)
  var rng = random.new(seed)
  var plan = drawn_plan(edit rng)
  serves = max(1, plan.town.residents() / 600)
  _ = plan.set_standard(Standard { ..school, id: 900, level: :sector, serves, land: 30 })
  expect_sound_proposal(plan, plan.town)
}
