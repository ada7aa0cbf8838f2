// The routes that shared places take between areas, and ending the shares that take them.
part of area

// The shares of all the sites in an area.
pub spec fn all_transfers(area: Area) -> [Transfer] {
  block = area.block else return area.parts.flat_map(part => all_transfers(part))
  block.sites.flat_map(site => transfers_of(site, area.id))
}

pub spec fn transfers_of(site: Site, block: Id) -> [Transfer] {
  site.shares.map(share => {
    route = Route { block, standard: site.standard, to: share.to }
    Transfer { route, status: site.status, places: share.places }
  })
}

pub fn Area.transfers(self) -> List<Transfer> {
  claim result == all_transfers(self)
  claim every route: Route {
    result.count(it => it.route == route) == shares_along(self, route)
  }

  block = @block else return @parts.flat_map(part => part.transfers())
  block.sites.flat_map(site => {
    site.shares.map(share => {
      Transfer { route: site.route(@id, share), status: site.status, places: share.places }
    })
  })
}

// How many of the shares of an area's sites take this route.
pub spec fn shares_along(area: Area, route: Route) -> Int {
  claim result >= 0 and (result == 0 or uses(area, route.block) > 0)

  if area.block is some(block) { return shares_on(block, area.id, route) }
  area.parts.sum(part => shares_along(part, route))
}

// How many areas here are at the route's end, are at this level, and don't hold its block.
pub spec fn receivers(area: Area, route: Route, level: Level) -> Int {
  claim result >= 0

  Int(area.id == route.to and area.level == level and uses(area, route.block) == 0)
    + area.parts.sum(part => receivers(part, route, level))
}

// The two have the same areas, each in the same place, as far as a share can tell.
pub spec fn same_receivers(one: Area, other: Area) -> Bool {
  every route: Route {
    every level: Level {
      receivers(one, route, level) == receivers(other, route, level)
    }
  }
}

pub fn Area.has_receiver(self, route: Route, level: Level) -> Bool {
  claim result == (receivers(self, route, level) > 0)

  (@id == route.to and @level == level and not @has(route.block))
    or @parts.any(part => part.has_receiver(route, level))
}

pub spec fn only_shares_changed(before: Area, after: Area) -> Bool {
  (after.id, after.level) == (before.id, before.level)
    and same_receivers(after, before)
    and (every id: Id { uses(after, id) == uses(before, id) })
    and (every block: Area { blocks_like(after, block) == blocks_like(before, block) })
    and (every site: Site { sites_like(after, site) == sites_like(before, site) })
    and every id: Id {
      every site: Site {
        sites_like_in(after, id, site) == sites_like_in(before, id, site)
      }
    }
}

// Ends the shares that take any of these routes.
pub fn Area.end_shares(edit self, routes: [Route]) {
  claim only_shares_changed(old self, self)
  claim every route: Route {
    shares_along(self, route) == if routes.has(route) { 0 } else { shares_along(old self, route) }
  }

  if edit @block is some(block) { block = block.without_routes(@id, routes) }
  for edit part in @parts { part.end_shares(routes) }
}
