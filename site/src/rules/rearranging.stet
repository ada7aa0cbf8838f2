// Looks for room for a site that fits nowhere, by moving one proposed site or swapping two. It only
// suggests the change, and siting makes it, where it's proved to touch no earlier site.
import ./block { Block, Id }
import ./plan { Plan }
import ./provision { provision_for }
import ./reservations { Reservation, reserved_index }
import ./standard { Standard }

// A site fits its block once `moved` has gone from there to `to`. In a swap, `swapped` comes the
// other way.
pub data Rearrangement { moved: Standard, to: Id, swapped: Standard?, homes_lost: Int }

// `address` has the ids of the areas around the block, by level, and `proposed` has each kind of
// site that may leave it.
data Plot { address: List<Id>, block: Block, room: Int, proposed: List<Standard> }

// What a search needs to know of a proposal. There may be a lakh of swaps to try, which is too many
// to add up the town for each.
pub type Survey {
  standards: List<Standard>,
  plots: Map<Id, Plot>,
  // A catchment's residents less its places, by its standard's id and then its own.
  excess: Map<(Id, Id), Int>,
}

pub fn Survey.new(plan: Plan, reservations: [Reservation]) -> Survey {
  var proposed_in = Map<Id, List<Standard>>()
  for reservation in reservations {
    edit kinds = proposed_in.get_or_insert(reservation.block, [])
    if not kinds.has(reservation.standard) { kinds.push(reservation.standard) }
  }

  var plots = Map<Id, Plot>(), excess = Map<(Id, Id), Int>()
  for sector in plan.town.parts {
    for neighborhood in sector.parts {
      for area in neighborhood.parts {
        block = area.block else panic("a neighborhood holds blocks")
        address: List<Id> = [plan.town.id, sector.id, neighborhood.id, area.id]
        proposed: List<Standard> = proposed_in.get(area.id) else []
        plots[area.id] = Plot { address, block, room: block.room(), proposed }
      }
    }
  }

  transfers = plan.town.transfers()
  for standard in plan.standards {
    for catchment in plan.town.areas_at(standard.level) {
      provision = provision_for(catchment, standard, transfers)
      excess[(standard.id, catchment.id)] = provision.unserved - provision.spare
    }
  }

  Survey { standards: plan.standards, plots, excess }
}

// The way to fit a site that costs the fewest homes. Among equals, a move comes before a swap, and
// the moved site spreads out as a new one would. It's none unless the site is short.
pub fn Survey.room_for(self, added: Reservation) -> Rearrangement? {
  from = @plots.get(added.block) else panic("it was surveyed")
  if @sites_short(from, added.standard, 0) == 0 { return none }

  var ranked = List<((Int, Bool, Int, Int), Rearrangement)>()
  for moved in from.proposed {
    left_over = from.room + moved.land - added.standard.land
    if left_over < 0 { continue }
    for id, to in @plots {
      if id == added.block or to.catchment(moved) != from.catchment(moved) { continue }

      // The last of these is the plain move, with no site coming back.
      for at in 0..=to.proposed.size {
        swapped = to.proposed.get(at)
        land_back = swapped?.land else 0
        if land_back > left_over or moved.land > to.room + land_back { continue }
        if swapped is some(other) and to.catchment(other) != from.catchment(other) { continue }

        here = exchanged(from.block, moved, [swapped, added.standard])
        there = exchanged(to.block, swapped, [moved])
        if not @leaves_fewer_to_find(added.standard, from, here, to, there) { continue }
        homes_lost = from.block.homes() + to.block.homes() - here.homes() - there.homes()
        of_its_kind = to.block.sites.count(site => site.standard == moved.id)
        ranked.push(
          (
            (homes_lost, swapped is not none, of_its_kind, to.block.sites.size),
            Rearrangement { moved, to: id, swapped, homes_lost },
          )
        )
      }
    }
  }

  (try ranked.min_by(((rank, _)) => rank)).1
}

fn Plot.catchment(self, standard: Standard) -> Id { @address[Int(standard.level)] }

fn exchanged(block: Block, leaving: Standard?, arriving: [Standard?]) -> Block {
  var sites = copy block.sites
  if leaving is some(standard) { sites.remove(reserved_index(block, standard, :last)) }
  sites.append(arriving.filter_map(standard => standard?.reserved_site()))
  Block.fitting(block.layout, sites) else panic("it has room")
}

// Whether the town would have fewer sites to find, and no area more, if `from` became `here` and
// `to` became `there`. Sites stay in their catchments, so the only new places are the added one's.
fn Survey.leaves_fewer_to_find(
  self,
  added: Standard,
  from: Plot,
  here: Block,
  to: Plot,
  there: Block,
) -> Bool {
  gained_here = here.residents() - from.block.residents()
  gained_there = there.residents() - to.block.residents()
  var has_fewer = false
  for standard in @standards {
    near = gained_here - if standard.id == added.id { added.serves } else { 0 }
    is_one_catchment = from.catchment(standard) == to.catchment(standard)
    changes = if is_one_catchment {
      [@more_to_find(from, standard, near + gained_there), 0]
    } else {
      [@more_to_find(from, standard, near), @more_to_find(to, standard, gained_there)]
    }

    if changes.any(change => change > 0) { return false }
    if changes.any(change => change < 0) { has_fewer = true }
  }

  has_fewer
}

fn Survey.more_to_find(self, plot: Plot, standard: Standard, gained: Int) -> Int {
  @sites_short(plot, standard, gained) - @sites_short(plot, standard, 0)
}

// The sites that a plot's catchment would lack, if it had `gained` more people to find places for.
fn Survey.sites_short(self, plot: Plot, standard: Standard, gained: Int) -> Int {
  excess = @excess.get((standard.id, plot.catchment(standard))) else panic("it was surveyed")
  max(0, excess + gained).ceil_div(standard.serves)
}
