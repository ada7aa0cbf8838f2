// Credits facilities against a standard, and works out what's still short.
//
// A standard's *catchments* are the areas at its level. A site serves the one catchment that it
// stands in, apart from the places that it shares. Each catchment is settled by itself, from the
// places that it keeps and receives, and larger areas only add up those answers.
//
// Shares can come from outside the area that's asked about, so `transfers` are the whole town's.
import ./area { Area, total }
import ./block { Id, Status, Transfer, given_on, places_on }
import ./level { Level }
import ./standard { Standard }

// Each resident is in one of `by_existing`, `by_reserved` and `unserved`. `spare` is capacity that
// its own catchment has no use for, and it's never set against `unserved`.
pub type Provision {
  pub readonly by_existing: Int,
  pub readonly by_reserved: Int,
  pub readonly unserved: Int,
  pub readonly spare: Int,
  pub readonly sites_short: Int,
}
  claim @by_existing >= 0 and @by_reserved >= 0 and @unserved >= 0 and @spare >= 0
  claim @sites_short >= 0 and (@sites_short > 0) == (@unserved > 0)

pub fn Provision.residents(self) -> Int { @by_existing + @by_reserved + @unserved }

fn Provision.plus(self, other: Provision) -> Provision {
  Provision {
    by_existing: @by_existing + other.by_existing,
    by_reserved: @by_reserved + other.by_reserved,
    unserved: @unserved + other.unserved,
    spare: @spare + other.spare,
    sites_short: @sites_short + other.sites_short,
  }
}

pub spec fn people_in(area: Area) -> Int { total(area, block => block.residents()) }

pub spec fn places_in(area: Area, standard: Standard, status: Status) -> Int {
  total(area, block => places_on(block, standard.id, status))
}

pub spec fn given_in(area: Area, standard: Standard, status: Status) -> Int {
  total(area, block => given_on(block, standard.id, status))
}

pub spec fn given_to(id: Id, standard: Standard, status: Status, transfers: [Transfer]) -> Int {
  transfers.sum(it => {
    if (it.route.to, it.route.standard, it.status) == (id, some(standard.id), status) {
      it.places
    } else {
      0
    }
  })
}

// The places of a catchment's own sites, less those that they give, and with those that it's given.
pub spec fn places_for(
  catchment: Area,
  standard: Standard,
  status: Status,
  transfers: [Transfer],
) -> Int {
  places_in(catchment, standard, status)
    - given_in(catchment, standard, status)
    + given_to(catchment.id, standard, status, transfers)
}

pub spec fn all_places_for(catchment: Area, standard: Standard, transfers: [Transfer]) -> Int {
  places_for(catchment, standard, :existing, transfers)
    + places_for(catchment, standard, :reserved, transfers)
}

// The residents for whom this same area has no place.
pub spec fn shortage(area: Area, standard: Standard, transfers: [Transfer]) -> Int {
  max(0, people_in(area) - all_places_for(area, standard, transfers))
}

// The shortages of an area's catchments, added up.
pub spec fn shortages(area: Area, standard: Standard, transfers: [Transfer]) -> Int {
  claim result >= 0

  if not area.level.is_above(standard.level) { return shortage(area, standard, transfers) }
  area.parts.sum(part => shortages(part, standard, transfers))
}

// Adds up a figure over the areas at one level.
pub spec fn over_catchments(area: Area, level: Level, figure: fn(Area) -> Int) -> Int {
  if not area.level.is_above(level) { return figure(area) }
  area.parts.sum(part => over_catchments(part, level, figure))
}

pub fn provision_for(area: Area, standard: Standard, transfers: [Transfer]) -> Provision {
  require standard.applies_to(area.level)

  // Every resident is counted once, and every place is either credited once or left spare.
  claim result.by_existing + result.by_reserved + result.unserved == people_in(area)
  claim result.by_existing + result.by_reserved + result.spare
    == over_catchments(area, standard.level, catchment => {
      all_places_for(catchment, standard, transfers)
    })

  // Credit, shortage and the sites to find are all settled within each catchment.
  claim result.by_existing == over_catchments(area, standard.level, catchment => {
    min(people_in(catchment), places_for(catchment, standard, :existing, transfers))
  })

  claim result.unserved == shortages(area, standard, transfers)
  claim result.sites_short == over_catchments(area, standard.level, catchment => {
    shortage(catchment, standard, transfers).ceil_div(standard.serves)
  })

  claim result.sites_short == sites_lacking(area, standard, transfers)

  // Those sites would have a place for everyone who's unserved.
  claim result.sites_short * standard.serves >= result.unserved

  if area.level == standard.level { return settle(area, standard, transfers) }
  var sum = Provision { by_existing: 0, by_reserved: 0, unserved: 0, spare: 0, sites_short: 0 }
  for part in area.parts { sum = sum.plus(provision_for(part, standard, transfers)) }
  sum
}

// Existing facilities are credited first, and then reserved sites.
fn settle(catchment: Area, standard: Standard, transfers: [Transfer]) -> Provision {
  residents = catchment.residents()
  existing = capacity(catchment, standard, :existing, transfers)
  reserved = capacity(catchment, standard, :reserved, transfers)
  by_existing = min(residents, existing)
  by_reserved = min(residents - by_existing, reserved)
  unserved = residents - by_existing - by_reserved
  Provision {
    by_existing,
    by_reserved,
    unserved,
    spare: existing + reserved - by_existing - by_reserved,
    sites_short: unserved.ceil_div(standard.serves),
  }
}

fn capacity(catchment: Area, standard: Standard, status: Status, transfers: [Transfer]) -> Int {
  claim result == places_for(catchment, standard, status, transfers) and result >= 0

  received = transfers.sum(it => {
    is_ours = it.route.to == catchment.id and it.route.standard == standard.id
    if is_ours and it.status == status { it.places } else { 0 }
  })

  kept(catchment, standard, status) + received
}

fn kept(area: Area, standard: Standard, status: Status) -> Int {
  claim result == places_in(area, standard, status) - given_in(area, standard, status)
  claim result >= 0

  if area.block is some(block) { return block.kept(standard.id, status) }
  var sum = 0
  for part in area.parts { sum += kept(part, standard, status) }
  sum
}

// The most residents that a catchment can gain without having another site to find.
pub fn room_to_grow(catchment: Area, standard: Standard, transfers: [Transfer]) -> Int {
  require catchment.level == standard.level
  spec places = all_places_for(catchment, standard, transfers)
  claim every gained: Int {
    (gained <= result)
      == (max(0, people_in(catchment) + gained - places).ceil_div(standard.serves)
        <= shortage(catchment, standard, transfers).ceil_div(standard.serves))
  }

  provision = settle(catchment, standard, transfers)
  provision.spare + provision.sites_short * standard.serves - provision.unserved
}

// The whole sites that an area's catchments lack. An area that's smaller than a catchment has none
// of its own to find.
pub spec fn sites_lacking(area: Area, standard: Standard, transfers: [Transfer]) -> Int {
  claim result >= 0

  if standard.level.is_above(area.level) { return 0 }
  if area.level == standard.level {
    return shortage(area, standard, transfers).ceil_div(standard.serves)
  }

  area.parts.sum(part => sites_lacking(part, standard, transfers))
}

// The sites that an area has still to find, under all the standards that apply to it.
pub fn sites_to_find(area: Area, standards: [Standard], transfers: [Transfer]) -> Int {
  claim result == standards.sum(standard => sites_lacking(area, standard, transfers))

  // "Nothing is short" is shown just when everyone is served.
  claim (result == 0) == every standard in standards {
    standard.level.is_above(area.level) or shortages(area, standard, transfers) == 0
  }

  standards.sum(standard => sites_short(area, standard, transfers))
}

pub fn land_to_find(area: Area, standards: [Standard], transfers: [Transfer]) -> Int {
  claim result
    == standards.sum(standard => sites_lacking(area, standard, transfers) * standard.land)

  standards.sum(standard => sites_short(area, standard, transfers) * standard.land)
}

fn sites_short(area: Area, standard: Standard, transfers: [Transfer]) -> Int {
  claim result == sites_lacking(area, standard, transfers)

  if standard.applies_to(area.level) {
    provision_for(area, standard, transfers).sites_short
  } else {
    0
  }
}

spec fn is_within(inner: Area, outer: Area) -> Bool {
  claim if result { not inner.level.is_above(outer.level) }
  claim if result and inner.level == outer.level { inner == outer }

  inner == outer or outer.parts.count(part => is_within(inner, part)) > 0
}

// Whatever the rest of the town has to spare, a catchment's shortage shows in every area above it.
pub proof fn no_surplus_hides_a_shortage(
  area: Area,
  catchment: Area,
  standard: Standard,
  transfers: [Transfer],
) {
  require catchment.level == standard.level and is_within(catchment, area)
  claim provision_for(area, standard, transfers).unserved
    >= shortage(catchment, standard, transfers)
  claim if shortage(catchment, standard, transfers) > 0 {
    provision_for(area, standard, transfers).sites_short > 0
  }

  shortages_include(area, catchment, standard, transfers)
}

// Nor does a surplus under another standard take anything off the headline figures.
pub proof fn the_headline_covers_each_shortage(
  area: Area,
  catchment: Area,
  standards: [Standard],
  standard: Standard,
  transfers: [Transfer],
) {
  require catchment.level == standard.level and is_within(catchment, area)
  require standards.has(standard)

  spec needed = shortage(catchment, standard, transfers).ceil_div(standard.serves)
  claim sites_to_find(area, standards, transfers) >= needed
  claim land_to_find(area, standards, transfers) >= needed * standard.land

  shortages_include(area, catchment, standard, transfers)
}

proof fn shortages_include(area: Area, catchment: Area, standard: Standard, transfers: [Transfer]) {
  require catchment.level == standard.level and is_within(catchment, area)
  claim shortages(area, standard, transfers) >= shortage(catchment, standard, transfers)
  claim sites_lacking(area, standard, transfers) >= sites_lacking(catchment, standard, transfers)

  if area.parts.first_where(part => is_within(catchment, part)) is some(part) {
    shortages_include(part, catchment, standard, transfers)
  }
}
