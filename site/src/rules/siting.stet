// Finds land for what's short. A site can displace homes, and with them some of the demand that it
// was for, so the shortfall is worked out afresh after every site. Each site also changes what the
// others cost, so they're all looked at again before the proposal is shown.
import ./area { Area, block_at, headings }
import ./block { Id, Site, Transfer }
import ./plan { Plan }
import ./provision { provision_for, room_to_grow, sites_to_find }
import ./rearranging { Rearrangement, Survey }
import ./reservations {
  Candidate, Reservation, candidates, is_spare, reserved_index, unreserve, without_last,
}
import ./standard { Standard }

part proofs/siting

// A mistyped standard, such as a school for every 5 people, could ask for sites without end.
pub const most_sites_at_once = 500

data Move { from: Reservation, to: Candidate, homes_saved: Int }

// `is_cut_short` says that the search stopped at its limit, and not for want of land. It changes
// no share, so `transfers` are gathered just once.
pub type Proposal {
  pub readonly plan: Plan,
  pub readonly reservations: List<Reservation>,
  pub readonly is_cut_short: Bool,
  transfers: List<Transfer>,
  start: ProofOnly<Plan>,
}
  claim only_adds(@start, @plan, @reservations)
  claim @reservations.size <= most_sites_at_once
  claim every method { identical(@start, old @start) }

// `after` is `before` with a reserved site for each reservation, which follows its block's own
// sites. No area, layout, standard or earlier site is changed.
spec fn only_adds(before: Plan, after: Plan, reservations: [Reservation]) -> Bool {
  after.standards == before.standards
    and headings(after.town) == headings(before.town)
    and (every reservation in reservations {
      before.standards.has(reservation.standard)
        and block_at(before.town, reservation.block) is not none
    })
    and every id: Id {
      match block_at(before.town, id) {
        none => block_at(after.town, id) is none
        some(was) => block_at(after.town, id) is some(now)
          and now.layout == was.layout
          and now.sites == was.sites + sites_for(reservations, id)
      }
    }
}

spec fn sites_for(reservations: [Reservation], block: Id) -> [Site] {
  reservations.filter(it => it.block == block).map(it => it.standard.reserved_site())
}

// Reserves land for every shortfall in an area that there's room for, or that one move or swap
// makes room for, and leaves no site that it proposes with a cheaper place.
pub fn propose(plan: Plan, area: Area) -> Proposal {
  claim only_adds(plan, result.plan, result.reservations)

  by_size = plan.standards.sorted_by(standard => -standard.land)
  var proposal = draft(plan, area, by_size)

  // A move can make room for a site that didn't fit, or leave one spare. No step here raises the
  // number of sites to find, and one that doesn't lower it loses no homes, so the rounds end.
  while proposal.move_to_cheaper_places() or proposal.make_room(area, by_size) {
    proposal.complete(area, by_size)
  }

  proposal
}

// The largest sites are the hardest to fit, so they go first. If that leaves some out, it may be
// better to begin with the most local ones, which have the fewest blocks to choose from.
fn draft(plan: Plan, area: Area, by_size: [Standard]) -> Proposal {
  proved require every standard in by_size { plan.standards.has(standard) }

  first = draft_in_order(plan, area, by_size)
  left_out = first.left_out(area.id)
  if left_out == 0 or first.is_cut_short { return first }
  second = draft_in_order(plan, area, by_size.sorted_by(standard => -Int(standard.level)))
  if second.left_out(area.id) < left_out { second } else { first }
}

fn Proposal.left_out(self, area_id: Id) -> Int {
  sites_to_find(@plan.area(area_id), @plan.standards, @transfers)
}

fn Proposal.new(plan: Plan) -> Proposal {
  transfers = plan.town.transfers()
  Proposal { plan, reservations: [], is_cut_short: false, transfers, start: proof_only(plan) }
}

fn draft_in_order(plan: Plan, area: Area, standards: [Standard]) -> Proposal {
  proved require every standard in standards { plan.standards.has(standard) }

  var proposal = Proposal(plan)
  proposal.complete(area, standards)
  proposal
}

// Adds the sites that are short and fit, and drops the proposed ones that are spare.
fn Proposal.complete(edit self, area: Area, standards: [Standard]) {
  proved require every standard in standards { @plan.standards.has(standard) }

  @is_cut_short = false

  // Each round that reserves a site lowers the number still to find, so the rounds end.
  loop {
    for standard in standards {
      for catchment in area.areas_at(standard.level) { @fill(catchment.id, standard) }
    }

    // A later site may have displaced the residents that an earlier one was for. Dropping that one
    // may then make room for a site that didn't fit.
    reserved = @reservations.size
    for reservation in copy @reservations {
      if is_spare(@plan, @transfers, reservation) { @withdraw(reservation) }
    }

    if @reservations.size == reserved or @is_cut_short { return }
  }
}

fn Proposal.fill(edit self, catchment_id: Id, standard: Standard) {
  proved require @plan.standards.has(standard)

  loop {
    catchment = @plan.area(catchment_id)
    if provision_for(catchment, standard, @transfers).sites_short == 0 { return }
    best = candidates(catchment, standard).first() else return
    if @reservations.size >= most_sites_at_once {
      @is_cut_short = true
      return
    }

    @reserve(best.block, standard)
  }
}

fn Proposal.reserve(edit self, block: Id, standard: Standard) {
  proved require @plan.standards.has(standard) and @reservations.size < most_sites_at_once

  @plan.add_site(block, standard.reserved_site()) catch _ { panic("it has room") }
  @reservations.push(Reservation { block, standard })
}

// A proposal's sites come after any of the same kind that were there before, so it's the last in
// the block that goes.
fn Proposal.withdraw(edit self, reservation: Reservation) {
  claim @plan.standards.has(reservation.standard)
  claim @reservations.size == old @reservations.size - 1

  index = @reservations.find_last_where(other => other == reservation) else panic("it was proposed")
  proof the_last_site_is_the_last_reservation(@start, @plan, @reservations, index)
  unreserve(edit @plan, reservation, :last)
  @reservations.remove(index)
}

// Moves the proposed sites that have a cheaper place, and returns whether any had. They may want
// the same land, so the largest saving goes first, and each of the rest is looked at again.
fn Proposal.move_to_cheaper_places(edit self) -> Bool {
  moves = @moves()
  for wanted in moves.sorted_by(move => -move.homes_saved) {
    standard = wanted.from.standard
    ranked = candidates(wanted.from.catchment(@plan), standard)
    move = best_move(@plan, @transfers, wanted.from, ranked) else continue
    @withdraw(move.from)
    @reserve(move.to.block, standard)
  }

  not moves.is_empty()
}

// Ranking the blocks is the slow part, so it's done once for all of a catchment's sites of a kind.
fn Proposal.moves(self) -> List<Move> {
  @plan.standards.flat_map(standard => {
    @plan.town.areas_at(standard.level).flat_map(catchment => {
      sites = @reservations.filter(it => it.standard.id == standard.id and catchment.has(it.block))
      if sites.is_empty() { return [] }
      ranked = candidates(catchment, standard)
      sites.filter_map(reservation => best_move(@plan, @transfers, reservation, ranked))
    })
  })
}

// Finds the first other block among a site's candidates where it would cost fewer homes, and leave
// no area with more sites to find under any standard.
fn best_move(
  plan: Plan,
  transfers: [Transfer],
  reservation: Reservation,
  ranked: [Candidate],
) -> Move? {
  block = plan.block(reservation.block)
  without = block.without_site(reserved_index(block, reservation.standard, :last))
  homes_back = without.homes() - block.homes()
  var places = ranked.filter(it => it.block != reservation.block and it.homes_lost < homes_back)
  if places.is_empty() { return none }

  // The site still serves the same catchment, so only the residents who come back can leave an area
  // shorter. If one can't take them all, the site has to displace the rest from that same area.
  for area in plan.town.trail(reservation.block) {
    for other in plan.standards {
      if other.level != area.level { continue }
      too_many = without.residents() - block.residents() - room_to_grow(area, other, transfers)
      if too_many > 0 {
        places.retain(place => place.residents_lost >= too_many and area.has(place.block))
      }
    }
  }

  best = try places.first()
  Move { from: reservation, to: best, homes_saved: homes_back - best.homes_lost }
}

// Adds the sites that fit once a proposed one has moved, or two have swapped, and returns whether
// there were any. The one that costs the fewest homes goes first, and the rest are looked at again.
fn Proposal.make_room(edit self, area: Area, standards: [Standard]) -> Bool {
  proved require every standard in standards { @plan.standards.has(standard) }

  if @is_cut_short { return false }
  (reserved, blocks) = (@reservations.size, area.areas_at(:block))
  applying = standards.filter(standard => standard.applies_to(area.level))
  var survey = Survey(@plan, @reservations)
  wanted = applying.flat_map(standard => {
    blocks.filter_map(block => {
      added = Reservation { block: block.id, standard }
      ((try survey.room_for(added)).homes_lost, added)
    })
  })

  for (_, added) in wanted.sorted_by(((homes_lost, _)) => homes_lost) {
    way = survey.room_for(added) else continue
    if @reservations.size >= most_sites_at_once {
      @is_cut_short = true
      break
    }

    @add_by(way, added)

    // What's left of the land may take more sites, for which nothing else then has to move.
    for standard in applying {
      another = Reservation { ..added, standard }
      @fill(another.catchment(@plan).id, standard)
    }

    survey = Survey(@plan, @reservations)
  }

  @reservations.size > reserved
}

fn Proposal.add_by(edit self, way: Rearrangement, added: Reservation) {
  proved require @plan.standards.has(added.standard) and @reservations.size < most_sites_at_once

  @withdraw(Reservation { block: added.block, standard: way.moved })
  if way.swapped is some(standard) {
    @withdraw(Reservation { block: way.to, standard })
    @reserve(added.block, standard)
  }

  @reserve(way.to, way.moved)
  @reserve(added.block, added.standard)
}
