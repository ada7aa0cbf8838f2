import random
import ./drawn_towns { draw_shares, drawn_plan }
import ./plan { SitePlace }
import ./shortfall_model { Row, rows_of }

// An area's places less its residents.
fn balance(rows: [Row], area: Id, standard: Standard) -> Int {
  var places = 0
  for row in rows {
    if row.address.has(area) { places -= row.residents() }
    for site in row.sites.filter(it => it.standard == standard.id) {
      if row.address.has(area) { places += site.capacity }
      for share in site.shares {
        if row.address.has(area) { places -= share.places }
        if share.to == area { places += share.places }
      }
    }
  }

  places
}

// The negative of each suggestion, with its site's row and its position there.
fn expected_offers(rows: [Row], short: Id, standard: Standard) -> List<(Int, Int, Int)> {
  var found = List<(Int, Int, Int)>()
  for at, row in rows {
    for index, site in row.sites {
      least = [
        -balance(rows, short, standard),
        balance(rows, row.address[Int(standard.level)], standard),
        site.capacity - site.shares.sum(share => share.places),
      ].sorted()[0]
      if site.standard == standard.id and least > 0 { found.push((-least, at, index)) }
    }
  }

  found.sorted()
}

test "an area is offered what the model finds, and taking an offer leaves nobody worse off" (
  seed: u32,
) {
  set_time_limit(2m)
  var rng = random.new(seed)
  var plan = drawn_plan(edit rng)
  for block in plan.town.areas_at(:block) {
    for standard in copy plan.standards {
      if rng.chance(0.4) {
        plan.add_site(block.id, standard.reserved_site()) catch _ {}
      }
    }
  }

  draw_shares(edit plan, edit rng)
  rows = rows_of(plan.town)
  for standard in plan.standards {
    for short in plan.town.areas_at(standard.level) {
      found = offers(plan, short, standard)
      expect found.map(offer => (offer.source.place, Int(offer.places)))
        == expected_offers(rows, short.id, standard).map(((places, at, index)) => {
          (SitePlace { block: rows[at].address[3], index }, -places)
        })

      for offer in found {
        shares = with_more(offer.source.site.shares, Share { to: short.id, places: offer.places })
        after = outcomes(plan, offer.source, shares)
        left = -balance(rows, short.id, standard) - offer.places
        expect after[0].1.unserved == 0
          and after.any(it => it.0 == short.id and it.1.unserved == left)
      }
    }
  }
}
