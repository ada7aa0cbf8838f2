// The proofs that a site's capacity isn't credited in two areas, or under two standards.
import ./area { Area, all_transfers, receivers, shares_along, transfers_of, uses }
import ./block { Block, Id, Site, Status, Transfer, given_on, places_on }
import ./plan { Plan }
import ./proofs/sums { sum_of_pieces }
import ./provision { all_places_for, given_in, given_to, over_catchments, places_in, provision_for }
import ./standard { Standard }

part proofs/credit_once

// However they're shared, the places that a town's areas are credited with or have to spare come
// exactly to what its sites hold.
pub proof fn shares_neither_make_nor_lose_a_place(plan: Plan, standard: Standard) {
  require plan.standards.has(standard)

  spec found = provision_for(plan.town, standard, plan.town.transfers())
  claim found.by_existing + found.by_reserved + found.spare
    == places_in(plan.town, standard, :existing) + places_in(plan.town, standard, :reserved)

  transfers = plan.town.transfers()
  what_the_catchments_have(plan.town, standard, transfers)
  what_the_sites_give(plan.town, standard)
  prove every transfer in transfers {
    arriving(plan.town, standard, transfer) == sent(transfer, standard)
  } by {
    prove shares_along(plan.town, transfer.route) > 0
    a_share_arrives_once(plan.town, standard, transfer)
  }
}

// So a standard is credited with no more than the town's `places_in`. Together, all of a plan's
// standards have no more of those than the area's sites really hold.
pub proof fn no_site_counts_toward_two_standards(plan: Plan, area: Area, status: Status) {
  claim plan.standards.sum(standard => places_in(area, standard, status)) <= held_in(area, status)

  standards = plan.standards
  if area.block is some(block) {
    holds_for_a_block(plan, block, status)
  } else {
    prove every part in area.parts {
      standards.sum(standard => places_in(part, standard, status)) <= held_in(part, status)
    } by {
      no_site_counts_toward_two_standards(plan, part, status)
    }

    sum_by_rows_or_columns(
      standards,
      area.parts,
      (standard, part) => places_in(part, standard, status),
      standard => places_in(area, standard, status),
      part => standards.sum(standard => places_in(part, standard, status)),
    )
  }
}

spec fn held_in(area: Area, status: Status) -> Int {
  if area.block is some(block) { return block.sites.sum(site => held_by(site, status)) }
  area.parts.sum(part => held_in(part, status))
}

spec fn held_by(site: Site, status: Status) -> Int {
  if site.status == status { site.capacity } else { 0 }
}

spec fn counted(site: Site, standard: Standard, status: Status) -> Int {
  if site.standard == standard.id { held_by(site, status) } else { 0 }
}

proof fn holds_for_a_block(plan: Plan, block: Block, status: Status) {
  claim plan.standards.sum(standard => places_on(block, standard.id, status))
    <= block.sites.sum(site => held_by(site, status))

  standards = plan.standards

  // The ids are distinct, so a site matches one standard at most.
  prove every site in block.sites {
    standards.sum(standard => counted(site, standard, status)) <= held_by(site, status)
  }

  sum_by_rows_or_columns(
    standards,
    block.sites,
    (standard, site) => counted(site, standard, status),
    standard => places_on(block, standard.id, status),
    site => standards.sum(standard => counted(site, standard, status)),
  )
}
