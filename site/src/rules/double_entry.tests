import random { Rng }
import ./drawn_towns { draw_shares }
import ./level { Level }
import ./plan { SitePlace, sites_in }
import ./plan_model { compared }
import ./samples { clinic, facility, school, small_plan }
import ./shortfall_model { rows_of }
import ./standard { Standard }

const blocks: List<Id> = [3, 4, 6, 9]

// A reserved school is called "School" too.
fn drawn_facility(edit rng: Rng) -> Site {
  name = ["School", "SCHOOL", "Other School", "Other \u{a0}School"][rng.below(4)]
  standard = [some(school.id), some(school.id), some(clinic.id), none][rng.below(4)]
  Site { ..facility(school, rng.between(1, 2) * 1000), name, standard }
}

fn expected_places(plan: Plan, block: Id, site: Site, replaced: PlacedSite?) -> List<SitePlace> {
  wanted = (site.status, compared(site.name), site.standard)
  if replaced is some(was)
      and was.place.block == block
      and (was.site.status, compared(was.site.name), was.site.standard) == wanted {
    return []
  }

  level = Int(plan.standards.first_where(it => it.id == site.standard)?.level else return [])
  rows = rows_of(plan.town)
  own = rows.first_where(row => row.address[3] == block) else panic("it's there")
  var places = List<SitePlace>()
  for row in rows {
    for index, other in row.sites {
      place = SitePlace { block: row.address[3], index }
      serves = [row.address[level]] + other.shares.map(share => share.to)
      if not serves.has(own.address[level]) or place == replaced?.place { continue }
      if (other.status, compared(other.name), other.standard) == wanted { places.push(place) }
    }
  }

  places
}

test "adding, editing or building a facility asks about just its namesakes in the area served" (
  seed: u32,
  level: Level,
) {
  var rng = random.new(seed), plan = small_plan()
  _ = plan.set_standard(Standard { ..school, level })
  for _ in 0..8 {
    site = if rng.chance(0.25) { school.reserved_site() } else { drawn_facility(edit rng) }
    plan.add_site(blocks[rng.below(blocks.size)], site)
  }

  if each(false, true) { draw_shares(edit plan, edit rng) }
  sites = sites_in(plan.town)
  for block in blocks {
    // The last of these replaces nothing.
    for at in 0..=sites.size {
      site = drawn_facility(edit rng)
      expect earlier_entries(plan, block, site, sites.get(at)).map(found => found.place)
        == expected_places(plan, block, site, sites.get(at))
    }
  }
}
