// Notices a facility that may be in the plan already. Each entry is credited, so a second one for
// the same facility would hide a shortage.
import ./block { Id, Site }
import ./names { name_key }
import ./plan { PlacedSite, Plan, sites_in }

// The facilities to ask about before `site` is saved in a block, in place of `replaced`. They stand
// in its catchment, or share with it. One that has no standard serves no area, and so has none.
pub fn earlier_entries(
  plan: Plan,
  block: Id,
  site: Site,
  replaced: PlacedSite?,
) -> List<PlacedSite> {
  if replaced is some(was) and was.place.block == block and may_be_one_facility(was.site, site) {
    return []
  }

  standard = plan.standard(site.standard) else return []
  catchment = plan.catchment_around(block, standard) else panic("the block is in the plan")
  sites_in(plan.town).filter(other => {
    other.place != replaced?.place
      and may_be_one_facility(other.site, site)
      and (catchment.has(other.place.block)
        or other.site.shares.any(share => share.to == catchment.id))
  })
}

fn may_be_one_facility(one: Site, other: Site) -> Bool {
  one.status == other.status
    and one.standard == other.standard
    and name_key(one.name) == name_key(other.name)
}
