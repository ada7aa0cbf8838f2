// The Release button, which lets go of the reserved sites that an area no longer needs.
import ./area { Area }
import ./block { Id }
import ./plan { Plan }
import ./reservations { Reservation, is_spare, only_releases, unreserve }

// A reserved site that may be spare. `position` is its block's in the outline, and `index` is its
// own in that block.
data Release { site: Reservation, homes_back: Int, position: Int, index: Int }

// Releases the reserved sites in an area that can go without anything falling short, as happens
// after regrouping. The one that gives back the most homes goes first. Returns how many there were.
pub fn release_spare_sites(edit plan: Plan, area: Area) -> Int {
  claim only_releases(old plan, plan)

  transfers = plan.town.transfers()
  var untried = List<Release>(), released = 0
  for position, block in area.areas_at(:block) {
    untried.append(releases_in(plan, block.id, position))
  }

  // A release only adds to what's needed, so a site that isn't spare now never will be.
  loop {
    next = copy (untried.min_by(it => (-it.homes_back, it.position, it.index)) else break)
    if not is_spare(plan, transfers, next.site) {
      untried.retain(other => other != next)
      continue
    }

    unreserve(edit plan, next.site, :first)
    released += 1

    // The block's other sites may now give back fewer homes.
    untried.retain(other => other.position != next.position)
    untried.append(releases_in(plan, next.site.block, next.position))
  }

  released
}

// A site that has a share is never spare. A block's other sites of one kind are all the same, so
// only the first of each can be next to go.
fn releases_in(plan: Plan, id: Id, position: Int) -> List<Release> {
  block = plan.block(id)
  plan.standards.filter_map(standard => {
    index = Size(try block.sites.find_where(site => site.is_unshared_reservation(standard.id)))
    homes_back = block.without_site(index).homes() - block.homes()
    Release { site: Reservation { block: id, standard }, homes_back, position, index }
  })
}
