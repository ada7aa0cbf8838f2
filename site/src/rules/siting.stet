// Finds land for what's short. A site can displace homes, and with them some of the demand that it
// was for, so the shortfall is worked out afresh after every site.
import ./area { Area }
import ./block { Id }
import ./plan { Plan, SitePlace }
import ./provision { provision_for, sites_to_find }
import ./standard { Standard }

// A mistyped standard, such as a school for every 5 people, could ask for sites without end.
pub const most_sites_at_once = 500

// A block that has room for a site, and what the site would cost there.
pub data Candidate { key block: Id, homes_lost: Int }

pub data Reservation { block: Id, standard: Standard }

// `is_cut_short` says that the search stopped at its limit, and not for want of land.
pub data Proposal { plan: Plan, reservations: List<Reservation>, is_cut_short: Bool }

// The best comes first. That's the one that loses the fewest homes, and among equals the one that
// spreads the amenities out.
pub fn candidates(catchment: Area, standard: Standard) -> List<Candidate> {
  ranked = catchment.areas_at(:block).filter_map(area => {
    block = try area.block
    homes_lost = block.homes() - (try block.with_site(standard.reserved_site())).homes()
    alike = block.sites.count(site => site.standard == standard.id)
    ((homes_lost, alike, block.sites.size), Candidate { block: area.id, homes_lost })
  })

  ranked.sorted_by(((rank, _)) => rank).map(((_, candidate)) => candidate)
}

// Reserves land for every shortfall in an area that there's room for. The largest sites are the
// hardest to fit, so they go first. If that leaves some out, it may be better to begin with the
// most local ones, which have the fewest blocks to choose from.
pub fn propose(plan: Plan, area: Area) -> Proposal {
  by_size = plan.standards.sorted_by(standard => -standard.land)
  first = propose_in_order(plan, area, by_size)
  left_out = first.left_out(area.id)
  if left_out == 0 or first.is_cut_short { return first }
  second = propose_in_order(plan, area, by_size.sorted_by(standard => -Int(standard.level)))
  if second.left_out(area.id) < left_out { second } else { first }
}

fn Proposal.left_out(self, area_id: Id) -> Int {
  sites_to_find(@plan.town.find(area_id) else panic("reserving removes no area"), @plan.standards)
}

fn propose_in_order(plan: Plan, area: Area, standards: [Standard]) -> Proposal {
  var proposal = Proposal { plan, reservations: [], is_cut_short: false }

  // Each round that reserves a site lowers the number still to find, so the rounds end.
  loop {
    for standard in standards {
      for catchment in area.areas_at(standard.level) { proposal.fill(catchment.id, standard) }
    }

    // A later site may have displaced the residents that an earlier one was for. Dropping that one
    // may then make room for a site that didn't fit.
    reserved = proposal.reservations.size
    proposal.reservations.retain(
      reservation => not release_if_spare(edit proposal.plan, reservation)
    )
    if proposal.reservations.size == reserved or proposal.is_cut_short { return proposal }
  }
}

fn Proposal.fill(edit self, catchment_id: Id, standard: Standard) {
  loop {
    catchment = @plan.town.find(catchment_id) else panic("reserving removes no area")
    if provision_for(catchment, standard).sites_short == 0 { return }
    best = candidates(catchment, standard).first() else return
    if @reservations.size >= most_sites_at_once {
      @is_cut_short = true
      return
    }

    @plan.add_site(best.block, standard.reserved_site()) catch _ { panic("a candidate has room") }
    @reservations.push(Reservation { block: best.block, standard })
  }
}

// Releases the reserved sites in an area that can go without anything falling short, as happens
// after regrouping. Returns how many there were.
pub fn release_spare_sites(edit plan: Plan, area: Area) -> Int {
  var released = 0
  for part in area.areas_at(:block) {
    for site in (part.block else continue).sites {
      if site.status != :reserved { continue }
      reservation = Reservation {
        block: part.id,
        standard: plan.standard(site.standard) else continue,
      }

      if release_if_spare(edit plan, reservation) { released += 1 }
    }
  }

  released
}

// The homes that come back may tip any standard over, and not just the site's own.
fn release_if_spare(edit plan: Plan, reservation: Reservation) -> Bool {
  standard = reservation.standard
  catchment = plan.town.around(reservation.block, standard.level) else return false
  if provision_for(catchment, standard).spare < standard.serves { return false }

  block = catchment.find(reservation.block)?.block else return false
  index = block.sites.find_last_where(site => site.is_reserved_for(standard.id)) else return false
  var without = plan
  without.remove_site(SitePlace { block: reservation.block, index }) catch _ { return false }
  if sites_to_find(without.town, plan.standards) > sites_to_find(plan.town, plan.standards) {
    return false
  }

  plan = without
  true
}
