// Draws towns, and shares between their areas, at random.
import random { Rng }
import ./block { Id, Layout, Share }
import ./level { Level }
import ./plan { Plan, sites_in }
import ./samples { facility, layout_of, school }
import ./standard { Standard }

// A town whose blocks differ in density and household, so that a site's place matters. Its
// standards are near the size of its areas, so that a few homes often decide whether one is short.
pub fn drawn_plan(edit rng: Rng, built_share: F64 = 0.2) -> Plan {
  var plan = Plan("Drawn")
  for id in 901..=rng.between(902, 906) {
    level = Level.all[rng.weighted([2.0, 3.0, 4.0, 1.0]) else panic("there are weights")]
    serves = rng.between(10, 60) * 100 * (Level.all.size - Int(level))
    _ = plan.set_standard(Standard { ..school, id, level, serves, land: rng.between(1, 20) * 1000 })
  }

  for _ in 0..rng.between(1, 2) {
    sector = plan.add_group(0, "Sector", :sector)
    for _ in 0..rng.between(1, 3) {
      neighborhood = plan.add_group(sector, "Neighborhood", :neighborhood)
      for _ in 0..rng.between(1, 4) {
        add_drawn_block(edit plan, neighborhood, built_share, edit rng)
      }
    }
  }

  plan
}

fn add_drawn_block(edit plan: Plan, neighborhood: Id, built_share: F64, edit rng: Rng) {
  layout = Layout {
    ..layout_of(rng.between(0, 80) * 1000, unassigned: max(0, rng.between(-10, 25)) * 1000),
    density: rng.between(40, 160),
    household: rng.between(30, 65),
    is_built: rng.chance(built_share),
  }

  block = plan.add_block(neighborhood, "Block", layout)
  standard = rng.choice(plan.standards) else panic("there are standards")
  site = if rng.chance(0.7) { standard.reserved_site() } else { facility(standard, 3000) }
  if rng.chance(0.4) {
    plan.add_site(block, site) catch _ {}
  }
}

// About half of the sites give some of their places, or all of them, to one or two other areas.
pub fn draw_shares(edit plan: Plan, edit rng: Rng) {
  for placed in sites_in(plan.town) {
    level = plan.standard(placed.site.standard)?.level else continue
    var others = plan.town.areas_at(level).filter(area => not area.has(placed.place.block))
    if rng.chance(0.5) { continue }
    rng.shuffle(edit others)
    var shares = List<Share>(), left = Int(placed.site.capacity)
    for other in others[..min(others.size, rng.between(1, 2))] {
      if left == 0 { break }
      places = if rng.chance(0.2) { left } else { rng.between(1, left) }
      shares.push(Share { to: other.id, places })
      left -= places
    }

    plan.set_shares(placed.place, shares)
  }
}
