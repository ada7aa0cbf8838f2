// A slow model of a town's residents and shortfalls, which the tests of several rules compare with.
// The town is a flat list of blocks, and the model has no arithmetic in common with the code.
import ./area { Area }
import ./block { Block, Id, Layout, Site }
import ./provision { provision_for }
import ./random_edits { Step, plan_after }
import ./standard { Standard }

// `address` has the ids of the block's town, sector and neighborhood, and then its own. The places
// that an area is given are `received` by its first block, each with its standard.
pub data Row {
  address: List<Id>,
  layout: Layout,
  sites: List<Site>,
  received: List<(Id?, Int)> = [],
}

pub fn rows_of(town: Area) -> List<Row> {
  var rows = List<Row>()
  for sector in town.parts {
    for neighborhood in sector.parts {
      for area in neighborhood.parts {
        Block { layout, sites } = area.block else panic("it's at the lowest level")
        rows.push(Row { address: [town.id, sector.id, neighborhood.id, area.id], layout, sites })
      }
    }
  }

  for site in rows.flat_map(row => row.sites) {
    for share in site.shares {
      // An area that has no block has nobody to serve.
      first = rows.find_where(row => row.address.has(share.to)) else continue
      rows[first].received.push((site.standard, share.places))
    }
  }

  rows
}

pub fn Row.housing(self) -> Int {
  over = @layout.planned_housing + @layout.roads + @sites.sum(site => site.land) - @layout.size
  if over > 0 { @layout.planned_housing - over } else { @layout.planned_housing }
}

pub fn Row.homes(self) -> Int { @housing() * @layout.density / 10_000 }

pub fn Row.residents(self) -> Int { (@homes() * @layout.household + 9) / 10 }

pub fn Row.room(self) -> Int {
  standing = if @layout.is_built { @layout.planned_housing } else { 0 }
  @layout.size - @layout.roads - standing - @sites.sum(site => site.land)
}

// Returns the people who are unserved, and the sites that they need.
pub fn shortfall(rows: [Row], standard: Standard) -> (Int, Int) {
  var waiting = Map<Id, Int>()
  for row in rows {
    own = row.sites.filter(site => site.standard == standard.id)
    given = own.flat_map(site => site.shares).sum(share => share.places)
    received = row.received.filter(it => it.0 == standard.id).sum(it => it.1)
    places = own.sum(site => site.capacity) - given + received
    waiting.get_or_insert(row.address[Int(standard.level)], 0) += row.residents() - places
  }

  short = waiting.values().filter(people => people > 0)
  (short.sum(), short.sum(people => 1 + (people - 1) / standard.serves))
}

// The sites to find in the area at a standard's level that holds this row.
pub fn short_around(rows: [Row], row: Row, standard: Standard) -> Int {
  level = Int(standard.level)
  shortfall(rows.filter(other => other.address[level] == row.address[level]), standard).1
}

pub fn is_anywhere_shorter(after: [Row], before: [Row], standards: [Standard]) -> Bool {
  standards.any(standard => {
    before.any(row => short_around(after, row, standard) > short_around(before, row, standard))
  })
}

test "every area's figures agree with the model" (steps: List<Step>) {
  plan = plan_after(steps, has_shares: each(false, true))
  for area in plan.town.outline() {
    rows = rows_of(plan.town).filter(row => row.address.has(area.id))
    expect area.residents() == rows.sum(row => row.residents())
    expect area.homes() == rows.sum(row => row.homes())
    expect area.land().housing == rows.sum(row => row.housing())
    expect area.land().size == rows.sum(row => row.layout.size)
    for standard in plan.standards {
      if Int(standard.level) < Int(area.level) { continue }
      found = provision_for(area, standard, plan.town.transfers())
      expect (found.unserved, found.sites_short) == shortfall(rows, standard)
    }
  }
}
