// What the page says about shares. The plan makes and ends them, and provision counts them.
import ./block { Id, Places, Share }
import ./plan { PlacedSite, Plan, sites_in }
import ./provision { Provision, provision_for }

// `from` is the site's own area.
pub data PlacedShare { source: PlacedSite, from: Id, to: Id, places: Places }

// Every share in the town, in outline order of sites and then of receiving areas.
pub fn all_shares(plan: Plan) -> List<PlacedShare> {
  outline = plan.town.ids()
  sites_in(plan.town).filter(placed => not placed.site.shares.is_empty()).flat_map(source => {
    from = plan.catchment_of(source)?.id else panic("a site that shares has a standard")
    in_order = source.site.shares.sorted_by(share => outline.find(share.to) else panic("it's there"))
    in_order.map(share => PlacedShare { source, from, to: share.to, places: share.places })
  })
}

// The areas that a site could share with.
pub fn other_areas(plan: Plan, placed: PlacedSite) -> List<Id> {
  level = plan.standard(placed.site.standard)?.level else return []
  plan.town.areas_at(level).filter(area => not area.has(placed.place.block)).map(area => area.id)
}

// How each area would stand if these took the place of a site's shares. Its own area comes first,
// and then those that it shares with, before the change or after it.
pub fn outcomes(plan: Plan, placed: PlacedSite, shares: [Share]) -> List<(Id, Provision)> {
  var changed = plan
  changed.set_shares(placed.place, shares)
  standard = plan.standard(placed.site.standard) else return []
  own = plan.catchment_of(placed)?.id else panic("it has a standard")
  others = other_areas(plan, placed).filter(id => {
    shares.any(share => share.to == id) or placed.site.shares.any(share => share.to == id)
  })

  transfers = changed.town.transfers()
  ([own] + others).map(id => {
    (id, provision_for(changed.town.find(id) else panic("it's there"), standard, transfers))
  })
}
