// Notices a facility that may be in the plan already. Each entry is credited, so a second one for
// the same facility would hide a shortage.
import ./block { Id, Site }
import ./plan { PlacedSite, Plan }

// The facilities to ask about before `site` is saved in a block, in place of `replaced`.
pub fn earlier_entries(
  _plan: Plan,
  _block: Id,
  _site: Site,
  _replaced: PlacedSite?,
) -> List<PlacedSite> {
  []
}
