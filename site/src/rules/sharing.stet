// What the page says about shares. The plan makes and ends them, and provision counts them.
import ./area { Area }
import ./block { Id, Places, Share }
import ./plan { PlacedSite, Plan, sites_in }
import ./provision { Provision, provision_for }
import ./standard { Standard }

// `from` is the site's catchment.
pub data PlacedShare { source: PlacedSite, from: Id, to: Id, places: Places }

// Every share in the town, in outline order of sites and then of receiving areas.
pub fn all_shares(plan: Plan) -> List<PlacedShare> {
  outline = plan.town.ids()
  sites_in(plan.town).filter(placed => not placed.site.shares.is_empty()).flat_map(source => {
    from = plan.catchment_of(source)?.id else panic("a site that shares has a standard")
    in_order =
      source.site.shares.sorted_by(share => outline.find(share.to) else panic("it's there"))
    in_order.map(share => PlacedShare { source, from, to: share.to, places: share.places })
  })
}

// The areas that a site could share with.
pub fn other_areas(plan: Plan, placed: PlacedSite) -> List<Id> {
  level = plan.standard(placed.site.standard)?.level else return []
  plan.town.areas_at(level).filter(area => not area.has(placed.place.block)).map(area => area.id)
}

// Places that a site could give to a short area, without leaving its catchment short.
pub data Offer { source: PlacedSite, places: Places }

// The largest comes first, and equals are in outline order. A short area has nothing to spare, so
// its own sites are never among them.
pub fn offers(plan: Plan, catchment: Area, standard: Standard) -> List<Offer> {
  transfers = plan.town.transfers()
  unserved = provision_for(catchment, standard, transfers).unserved
  found = plan.town.areas_at(standard.level).flat_map(giver => {
    most = min(unserved, provision_for(giver, standard, transfers).spare)
    sites_in(giver).filter(source => source.site.standard == standard.id).filter_map(source => {
      Offer { source, places: try Places.of(min(most, source.site.kept())) }
    })
  })

  found.sorted_by(offer => -offer.places)
}

// A site's shares, with `more` added to any that it has with the same area.
pub fn with_more(shares: [Share], more: Share) -> List<Share> {
  var all: List<Share> = shares
  match shares.find_where(share => share.to == more.to) {
    some(at) => all[at].places += more.places
    none => all.push(more)
  }

  all
}

// How each area would stand if these took the place of a site's shares. Its catchment comes first,
// and then those that it shares with, before the change or after it.
pub fn outcomes(plan: Plan, placed: PlacedSite, shares: [Share]) -> List<(Id, Provision)> {
  var changed = plan
  changed.set_shares(placed.place, shares)
  standard = plan.standard(placed.site.standard) else return []
  catchment = plan.catchment_of(placed)?.id else panic("it has a standard")
  others = other_areas(plan, placed).filter(id => {
    shares.any(share => share.to == id) or placed.site.shares.any(share => share.to == id)
  })

  transfers = changed.town.transfers()
  ([catchment] + others).map(id => (id, provision_for(changed.area(id), standard, transfers)))
}
