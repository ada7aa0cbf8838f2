// A housing block. All of a town's land is in its blocks, and so is every home and every amenity.
import json { Json }
import ./land { Land, Meters, meters_per_hectare }

pub type Id = Int
pub type People = Int where 0 <= it <= 100_000_000

// Homes on each hectare of housing land.
pub type Density = Int where 0 <= it <= 2000

// People in a home, in tenths, so that 45 is 4.5.
pub type Household = Int where 10 <= it <= 200

// What the planner enters for a block. `planned_housing` is the most land that homes may have. In a
// block that `is_built`, the homes are standing, and never give way to an amenity.
pub data Layout {
  size: Meters,
  roads: Meters,
  planned_housing: Meters,
  density: Density,
  household: Household,
  is_built: Bool,
} where size > 0 and roads + planned_housing <= size

pub type Status = existing | reserved

pub type Places = People where it > 0

// Places that a site gives to an area other than its own.
pub data Share { to: Id, places: Places }

// A facility, or land that's reserved for one. It counts toward one standard at most.
pub data Site {
  name: Text,
  status: Status,
  standard: Id?,
  capacity: People,
  land: Meters,
  shares: List<Share> = [],
} where can_give(capacity, shares)

// A site that has no shares is saved as it was before there were any.
pub Site is Json { omits_defaults = true }

pub fn can_give(capacity: People, shares: [Share]) -> Bool {
  shares.sum(share => share.places) <= capacity
    and shares.all(share => shares.count(other => other.to == share.to) == 1)
}

pub fn Site.given(self) -> Int { @shares.sum(share => share.places) }

// The places that stay with the site's catchment.
pub fn Site.kept(self) -> Int {
  claim result >= 0 and result + @shares.sum(share => share.places) == @capacity

  @capacity - @given()
}

pub fn Site.unshared(self) -> Site { Site { ..self, shares: [] } }

// The two differ in nothing but their shares.
pub spec fn are_alike(one: Site, other: Site) -> Bool {
  (one.name, one.status, one.standard, one.capacity, one.land)
    == (other.name, other.status, other.standard, other.capacity, other.land)
}

pub spec fn count_like(sites: [Site], site: Site) -> Int {
  sites.count(other => are_alike(other, site))
}

// The way that shared places go: from a block's sites under one standard, to an area.
pub data Route { block: Id, standard: Id?, to: Id }

// A share, as the rest of the town needs to know it.
pub data Transfer { route: Route, status: Status, places: Places }

pub fn Site.route(self, block: Id, share: Share) -> Route {
  Route { block, standard: @standard, to: share.to }
}

pub type Block { pub readonly layout: Layout, pub readonly sites: List<Site> }
  claim @sites.sum(site => site.land) <= @layout.room_for_sites()

pub Block is Json

// The most land that amenities could ever take.
pub fn Layout.room_for_sites(self) -> Int {
  @size - @roads - if @is_built { @planned_housing } else { 0 }
}

// Returns none if the sites don't fit.
pub fn Block.fitting(layout: Layout, take sites: List<Site>) -> Block? {
  claim (result is none) == (sites.sum(site => site.land) > layout.room_for_sites())
  claim if result is some(block) { block.layout == layout and block.sites == sites }

  if sites.sum(site => site.land) > layout.room_for_sites() { return none }
  Block { layout, sites }
}

pub fn Block.with_site(self, site: Site) -> Block? { Block.fitting(@layout, copy @sites + [site]) }

// Returns none if it doesn't fit in place of the site that's there.
pub fn Block.with_site_at(self, index: Size, site: Site) -> Block? {
  claim if result is some(block) {
    every id: Id {
      every route: Route {
        shares_on(block, id, route)
          <= shares_on(self, id, route) + site.shares.count(share => site.route(id, share) == route)
      }
    }
  }

  var sites = @sites
  sites[index] = site
  Block.fitting(@layout, sites)
}

pub fn Block.without_site(self, index: Size) -> Block {
  var sites = @sites
  sites.remove(index)
  Block.fitting(@layout, sites) else panic("fewer sites fit")
}

pub spec fn only_shares_differ(one: Block, other: Block) -> Bool {
  one.layout == other.layout
    and one.sites.map(site => site.unshared()) == other.sites.map(site => site.unshared())
}

// How many of a block's shares take this route. `id` is the block's own.
pub spec fn shares_on(block: Block, id: Id, route: Route) -> Int {
  block.sites.sum(site => site.shares.count(share => site.route(id, share) == route))
}

pub fn Block.with_shares(self, index: Size, shares: [Share]) -> Block {
  var sites = @sites
  sites[index] = Site { ..sites[index], shares }
  Block.fitting(@layout, sites) else panic("shares take no land")
}

// Ends the shares that take any of these routes. `id` is the block's own.
pub fn Block.without_routes(self, id: Id, routes: [Route]) -> Block {
  claim only_shares_differ(self, result)
  claim every site: Site { count_like(result.sites, site) == count_like(@sites, site) }
  claim every route: Route {
    shares_on(result, id, route) == if routes.has(route) { 0 } else { shares_on(self, id, route) }
  }

  sites = @sites.map(site => {
    Site { ..site, shares: site.shares.filter(share => not routes.has(site.route(id, share))) }
  })

  Block.fitting(@layout, sites) else panic("shares take no land")
}

// A copy of such a facility would have its capacity credited a second time.
pub fn Site.is_credited_facility(self) -> Bool { @status == :existing and @standard is not none }

// The same layout and sites, apart from the credited facilities, and with no shares.
pub fn Block.duplicated(self) -> Block {
  claim result.layout == @layout
  claim every site in result.sites { site.shares.is_empty() }
  claim every site: Site {
    count_like(result.sites, site)
      == if site.is_credited_facility() { 0 } else { count_like(@sites, site) }
  }

  sites = @sites.filter(site => not site.is_credited_facility()).map(site => site.unshared())
  Block.fitting(@layout, sites) else panic("fewer sites fit")
}

// The largest site that would still fit.
pub fn Block.room(self) -> Int {
  claim result == @land().unassigned + if @layout.is_built { 0 } else { @land().housing }

  @layout.room_for_sites() - @sites.sum(site => site.land)
}

// Amenities take the unassigned land first, and then land that was planned for housing.
pub fn Block.land(self) -> Land {
  claim result.size == @layout.size and result.roads == @layout.roads
  claim result.amenities == @sites.sum(site => site.land)
  claim result.housing <= @layout.planned_housing

  // No home is given up while there's land to spare, and no standing home is given up at all.
  claim if result.unassigned > 0 or @layout.is_built { result.housing == @layout.planned_housing }

  Land.divided(@layout.size, @layout.roads, @sites.sum(site => site.land), @layout.planned_housing)
}

// Only whole homes are counted.
pub fn Block.homes(self) -> Int {
  claim result * 10_000 <= @land().housing * @layout.density < (result + 1) * 10_000

  @land().housing * @layout.density / meters_per_hectare
}

// This rounds up, so that nobody is left out of the demand for amenities.
pub fn Block.residents(self) -> Int {
  claim (result - 1) * 10 < @homes() * @layout.household <= result * 10

  // No home stands empty, and nobody is counted in a block that has no homes.
  claim result >= @homes() >= 0 and (result == 0) == (@homes() == 0)

  (@homes() * @layout.household).ceil_div(10)
}

// The homes that were planned here, and have given way to amenities.
pub fn Block.homes_given_up(self) -> Int {
  spec planned = @homes() + result
  claim planned * 10_000 <= @layout.planned_housing * @layout.density < (planned + 1) * 10_000
  claim result >= 0
  claim if @layout.is_built or @sites.is_empty() or @land().unassigned > 0 { result == 0 }

  @layout.planned_housing * @layout.density / meters_per_hectare - @homes()
}

// A new site takes exactly its own land, from unassigned land and housing, and never adds people.
pub proof fn a_site_reduces_the_room_for_homes(before: Block, site: Site, after: Block) {
  require after.layout == before.layout and after.sites == before.sites + [site]
  claim after.land().housing == before.land().housing - max(0, site.land - before.land().unassigned)
  claim after.residents() <= before.residents()
}

pub spec fn places_on(block: Block, standard: Id, status: Status) -> Int {
  block.sites.sum(site => if site.standard == standard and site.status == status {
    site.capacity
  } else {
    0
  })
}

pub spec fn given_on(block: Block, standard: Id, status: Status) -> Int {
  block.sites.sum(site => if site.standard == standard and site.status == status {
    site.shares.sum(share => share.places)
  } else {
    0
  })
}

// The places that the block's sites of one status keep for their catchment under one standard.
pub fn Block.kept(self, standard: Id, status: Status) -> Int {
  claim result == places_on(self, standard, status) - given_on(self, standard, status)
  claim result >= 0

  @sites.sum(site => if site.standard == standard and site.status == status {
    site.kept()
  } else {
    0
  })
}

pub fn Site.is_reserved_for(self, standard: Id?) -> Bool {
  @status == :reserved and @standard == standard
}

pub fn Site.is_unshared_reservation(self, standard: Id) -> Bool {
  @is_reserved_for(standard) and @shares.is_empty()
}

// Of the sites that are reserved for the same standard as `model`, those that stay if each takes
// its land. The unshared ones are released first, from the last.
pub fn Block.staying_as(self, model: Site) -> List<Site> {
  claim every site in result { @sites.has(site) and site.is_reserved_for(model.standard) }

  var own = @sites.filter(site => site.is_reserved_for(model.standard))
  room = @room() + own.sum(site => site.land)
  while own.size * model.land > room {
    own.remove(own.find_last_where(site => site.shares.is_empty()) else own.size - 1)
  }

  own
}

// Replaces those that stay with copies of `model`, which keep their shares.
pub fn Block.with_reserved_as(self, model: Site) -> Block {
  proved require model.status == :reserved
  claim result.layout == @layout
  claim every id: Id {
    every route: Route {
      shares_on(result, id, route) == 0 or shares_on(self, id, route) > 0
    }
  }

  claim every site: Site {
    if site.is_reserved_for(model.standard) {
      are_alike(site, model) or count_like(result.sites, site) == 0
    } else {
      count_like(result.sites, site) == count_like(@sites, site)
    }
  }

  others = @sites.filter(site => not site.is_reserved_for(model.standard))
  resized = @staying_as(model).map(site => Site { ..model, shares: site.shares })
  Block.fitting(@layout, others + resized) else panic("those that stay fit")
}

pub fn Block.without_standard(self, standard: Id) -> Block {
  claim result.layout == @layout
  claim every site in result.sites {
    site.standard != standard
      and (@sites.has(site) or site.status == :existing and site.standard is none)
  }

  var sites = @sites.filter(site => not site.is_reserved_for(standard))
  for edit site in sites {
    if site.standard == standard { site.standard = none }
  }

  Block.fitting(@layout, sites) else panic("fewer sites fit")
}
