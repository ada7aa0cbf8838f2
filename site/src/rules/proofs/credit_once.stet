// The lemmas that follow a share from its site to the area that it's for.
part of credit_once

spec fn sent(transfer: Transfer, standard: Standard) -> Int {
  if transfer.route.standard == standard.id { transfer.places } else { 0 }
}

// What all of an area's catchments get from one share.
spec fn arriving(area: Area, standard: Standard, transfer: Transfer) -> Int {
  if area.level.is_above(standard.level) {
    return area.parts.sum(part => arriving(part, standard, transfer))
  }

  if area.id == transfer.route.to { sent(transfer, standard) } else { 0 }
}

proof fn a_share_arrives_once(area: Area, standard: Standard, transfer: Transfer) {
  require standard.applies_to(area.level)
  claim arriving(area, standard, transfer)
    == sent(transfer, standard) * catchments_called(area, standard, transfer.route.to)
  claim receivers(area, transfer.route, standard.level)
    <= catchments_called(area, standard, transfer.route.to)

  if area.level.is_above(standard.level) {
    prove every part in area.parts {
      arriving(part, standard, transfer)
          == sent(transfer, standard) * catchments_called(part, standard, transfer.route.to)
        and receivers(part, transfer.route, standard.level)
          <= catchments_called(part, standard, transfer.route.to)
    } by {
      a_share_arrives_once(part, standard, transfer)
    }

    sum_scaled(
      area.parts,
      sent(transfer, standard),
      part => catchments_called(part, standard, transfer.route.to),
      part => arriving(part, standard, transfer),
    )
  } else {
    prove every part in area.parts { receivers(part, transfer.route, standard.level) == 0 }
  }
}

spec fn catchments_called(area: Area, standard: Standard, id: Id) -> Int {
  claim 0 <= result <= uses(area, id)

  if not area.level.is_above(standard.level) { return Int(area.id == id) }
  area.parts.sum(part => catchments_called(part, standard, id))
}

proof fn what_the_catchments_have(area: Area, standard: Standard, transfers: [Transfer]) {
  require standard.applies_to(area.level)
  claim over_catchments(
    area,
    standard.level,
    catchment => all_places_for(catchment, standard, transfers),
  ) == unshared_in(area, standard) + transfers.sum(it => arriving(area, standard, it))

  if area.level.is_above(standard.level) {
    prove every part in area.parts {
      over_catchments(
        part,
        standard.level,
        catchment => all_places_for(catchment, standard, transfers),
      ) == unshared_in(part, standard) + transfers.sum(it => arriving(part, standard, it))
    } by {
      what_the_catchments_have(part, standard, transfers)
    }

    prove unshared_in(area, standard) == area.parts.sum(part => unshared_in(part, standard))
    sum_by_rows_or_columns(
      transfers,
      area.parts,
      (it, part) => arriving(part, standard, it),
      it => arriving(area, standard, it),
      part => transfers.sum(it => arriving(part, standard, it)),
    )
  }
}

spec fn unshared_in(area: Area, standard: Standard) -> Int {
  places_in(area, standard, :existing)
    + places_in(area, standard, :reserved)
    - given_in(area, standard, :existing)
    - given_in(area, standard, :reserved)
}

proof fn what_the_sites_give(area: Area, standard: Standard) {
  claim all_transfers(area).sum(it => sent(it, standard))
    == given_in(area, standard, :existing) + given_in(area, standard, :reserved)

  if area.block is some(block) {
    sum_of_pieces(block.sites, site => transfers_of(site, area.id), it => sent(it, standard))
    prove every site in block.sites {
      transfers_of(site, area.id).sum(it => sent(it, standard))
        == if site.standard == standard.id { site.shares.sum(share => share.places) } else { 0 }
    }
  } else {
    prove every part in area.parts {
      all_transfers(part).sum(it => sent(it, standard))
        == given_in(part, standard, :existing) + given_in(part, standard, :reserved)
    } by {
      what_the_sites_give(part, standard)
    }

    sum_of_pieces(area.parts, part => all_transfers(part), it => sent(it, standard))
  }
}
