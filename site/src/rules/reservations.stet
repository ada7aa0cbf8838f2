// One reserved site at a time: where it could go, whether it's needed, and taking it out again.
// The Reserve menus, Find land and Release are all built on these.
import ./area { Area, block_at, headings }
import ./block { Block, Id, Site, Transfer }
import ./plan { Plan, SitePlace, only_block_changed }
import ./provision { provision_for, sites_to_find }
import ./standard { Standard }

// A site that's reserved in a block, and has no share. A block may have several that are the same.
pub data Reservation { block: Id, standard: Standard }

pub fn Reservation.catchment(self, plan: Plan) -> Area {
  plan.catchment_around(@block, @standard) else panic("the block is in the plan")
}

// A block that has room for a site, and what the site would cost there.
pub data Candidate { key block: Id, homes_lost: Int, residents_lost: Int }

// The best comes first. That's the one that loses the fewest homes, and among equals the one that
// spreads the amenities out.
pub fn candidates(catchment: Area, standard: Standard) -> List<Candidate> {
  ranked = catchment.areas_at(:block).filter_map(area => {
    block = try area.block
    with_site = try block.with_site(standard.reserved_site())
    homes_lost = block.homes() - with_site.homes()
    residents_lost = block.residents() - with_site.residents()
    of_its_kind = block.sites.count(site => site.standard == standard.id)
    (
      (homes_lost, of_its_kind, block.sites.size),
      Candidate { block: area.id, homes_lost, residents_lost },
    )
  })

  ranked.sorted_by(((rank, _)) => rank).map(((_, candidate)) => candidate)
}

// The site's catchment has enough without it. The homes that come back may tip any standard over,
// and not just the site's own.
pub fn is_spare(plan: Plan, transfers: [Transfer], reservation: Reservation) -> Bool {
  standard = reservation.standard
  catchment = reservation.catchment(plan)
  if provision_for(catchment, standard, transfers).spare < standard.serves { return false }

  var without = plan
  unreserve(edit without, reservation, :last)
  sites_to_find(without.town, plan.standards, transfers)
    <= sites_to_find(plan.town, plan.standards, transfers)
}

// Which is meant, where a block has several sites that are the same. It makes no difference to the
// figures, but only to the order of those that are left.
pub type Which = first | last

pub fn reserved_index(block: Block, standard: Standard, which: Which) -> Size {
  index = match which {
    :first => block.sites.find_where(site => site.is_unshared_reservation(standard.id))
    :last => block.sites.find_last_where(site => site.is_unshared_reservation(standard.id))
  }

  Size(index else panic("it was reserved"))
}

pub fn unreserve(edit plan: Plan, reservation: Reservation, which: Which) {
  claim only_releases(old plan, plan)
  claim only_block_changed(old plan, plan, reservation.block)
  claim block_at((old plan).town, reservation.block) is some(was)
    and block_at(plan.town, reservation.block) is some(now)
    and now.layout == was.layout
    and if which == :last { now.sites == without_last(was.sites, reservation.standard) }

  index = reserved_index(plan.block(reservation.block), reservation.standard, which)
  plan.remove_site(SitePlace { block: reservation.block, index }) catch _ { panic("it's there") }
}

pub spec fn without_last(sites: [Site], standard: Standard) -> [Site] {
  last = sites.find_last_where(site => site.is_unshared_reservation(standard.id)) else return sites
  sites.without(last)
}

// No area, layout, standard, existing facility or shared site is changed, and no block gains a
// site.
pub spec fn only_releases(before: Plan, after: Plan) -> Bool {
  after.standards == before.standards
    and headings(after.town) == headings(before.town)
    and every id: Id {
      match block_at(before.town, id) {
        none => block_at(after.town, id) is none
        some(was) => block_at(after.town, id) is some(now)
          and now.layout == was.layout
          and now.sites.filter(site => site.status == :existing)
            == was.sites.filter(site => site.status == :existing)
          and now.sites.filter(site => not site.shares.is_empty())
            == was.sites.filter(site => not site.shares.is_empty())
          and now.sites.size <= was.sites.size
      }
    }
}
