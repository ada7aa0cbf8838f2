// Moving an area, by taking it out of one parent and putting it in another.
part of area

// How many of an area's blocks are just like this one, in id, name, layout and sites, whatever
// those share.
pub spec fn blocks_like(area: Area, block: Area) -> Int {
  own = area.block else return area.parts.sum(part => blocks_like(part, block))
  other = block.block else return 0
  Int((area.id, area.name) == (block.id, block.name) and only_shares_differ(own, other))
}

// Returns none if the area can't go there. Regrouping never loses, repeats or alters a block.
pub fn Area.regrouped(self, id: Id, parent: Id, before: Id?) -> Area? {
  claim if result is some(town) {
    town.level == @level
      and every block: Area { blocks_like(town, block) == blocks_like(self, block) }
  }

  claim if result is some(town) {
    every other: Id { uses(town, other) == uses(self, other) }
  }

  claim if result is some(town) {
    every site: Site { sites_like(town, site) == sites_like(self, site) }
  }

  var town = copy self
  moved = try town.take_out(id)
  if town.put_in(moved, parent, before) { town } else { none }
}

// Removes an area from inside this one, with all that it holds, and returns it.
pub fn Area.take_out(edit self, id: Id) -> Area? {
  claim @level == old @level
  claim every block: Area {
    blocks_like(old self, block)
      == blocks_like(self, block)
        + if result is some(taken) { blocks_like(taken, block) } else { 0 }
  }

  claim every other: Id {
    uses(old self, other)
      == uses(self, other) + if result is some(taken) { uses(taken, other) } else { 0 }
  }

  claim every site: Site {
    sites_like(old self, site)
      == sites_like(self, site) + if result is some(taken) { sites_like(taken, site) } else { 0 }
  }

  index = try @parts.find_where(part => part.has(id))
  if @parts[index].id == id { @parts.remove(index) } else { @parts[index].take_out(id) }
}

// Puts an area in `parent`, ahead of the part `before` or else last. Returns false if there's no
// such parent, or it's at the wrong level.
pub fn Area.put_in(edit self, area: Area, parent: Id, before: Id?) -> Bool {
  claim @level == old @level
  claim every block: Area {
    blocks_like(self, block)
      == blocks_like(old self, block) + if result { blocks_like(area, block) } else { 0 }
  }

  claim every id: Id {
    uses(self, id) == uses(old self, id) + if result { uses(area, id) } else { 0 }
  }

  claim every site: Site {
    sites_like(self, site)
      == sites_like(old self, site) + if result { sites_like(area, site) } else { 0 }
  }

  claim every route: Route {
    shares_along(self, route)
      == shares_along(old self, route) + if result { shares_along(area, route) } else { 0 }
  }

  claim every id: Id {
    uses(area, id) > 0 or block_at(self, id) == block_at(old self, id)
  }

  claim every route: Route {
    every level: Level {
      uses(area, route.block) > 0
        or receivers(self, route, level) >= receivers(old self, route, level)
    }
  }

  if @id != parent {
    index = @parts.find_where(part => part.has(parent)) else return false
    return @parts[index].put_in(area, parent, before)
  }

  if not @level.holds(area.level) { return false }
  @parts.insert(@parts.find_where(part => part.id == before) else @parts.size, copy area)
  true
}
