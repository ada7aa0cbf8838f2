part of siting

// Withdrawing a reservation never releases a site that was there before.
proof fn the_last_site_is_the_last_reservation(
  start: Plan,
  plan: Plan,
  reservations: [Reservation],
  index: Int,
) {
  require only_adds(start, plan, reservations) and 0 <= index < reservations.size
  require every later in index + 1..reservations.size { reservations[later] != reservations[index] }

  spec gone = reservations[index]
  claim every id: Id {
    id == gone.block or sites_for(reservations.without(index), id) == sites_for(reservations, id)
  }

  claim if block_at(start.town, gone.block) is some(was) {
    without_last(was.sites + sites_for(reservations, gone.block), gone.standard)
      == was.sites + sites_for(reservations.without(index), gone.block)
  }

  (earlier, later) = (reservations[..index], reservations[index + 1..])
  prove every id: Id {
    sites_for(earlier + later, id) == sites_for(earlier, id) + sites_for(later, id)
  }

  prove every id: Id {
    sites_for(reservations, id)
      == sites_for(earlier, id) + sites_for([gone], id) + sites_for(later, id)
  }

  prove every other in later {
    other.block != gone.block or other.standard.id != gone.standard.id
  }

  if block_at(start.town, gone.block) is some(was) {
    drops_the_last(
      was.sites + sites_for(earlier, gone.block),
      gone.standard,
      sites_for(later, gone.block),
    )
  }
}

proof fn drops_the_last(earlier: [Site], standard: Standard, later: [Site]) {
  require every site in later { not site.is_unshared_reservation(standard.id) }
  claim without_last(earlier + [standard.reserved_site()] + later, standard) == earlier + later
}
