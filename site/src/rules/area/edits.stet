// Changes to the names, blocks and sites in an area. Plan decides which of them may be made.
part of area

pub fn Area.rename(edit self, id: Id, name: Str) {
  claim @level == old @level
  claim every other: Id { uses(self, other) == uses(old self, other) }
  claim every site: Site { sites_like(self, site) == sites_like(old self, site) }
  claim every route: Route { shares_along(self, route) == shares_along(old self, route) }
  claim same_receivers(self, old self)

  if @id == id { @name = name }
  for edit part in @parts { part.rename(id, name) }
}

pub fn Area.set_block(edit self, id: Id, block: Block) {
  claim @level == old @level and headings(self) == headings(old self)
  claim every other: Id {
    block_at(self, other)
      == if other == id and block_at(old self, id) is not none {
        some(block)
      } else {
        block_at(old self, other)
      }
  }

  claim every other: Id { uses(self, other) == uses(old self, other) }
  claim every site: Site {
    sites_like(self, site) <= sites_like(old self, site) + count_like(block.sites, site)
  }

  claim same_receivers(self, old self)
  claim every route: Route {
    shares_along(self, route) <= shares_along(old self, route) + shares_on(block, id, route)
  }

  if @id != id {
    @parts[@parts.find_where(part => part.has(id)) else return].set_block(id, block)
  } else if @level == :block {
    @block = copy block
  }
}

// How many of those that are like this site stand in the block with this id.
pub spec fn sites_like_in(area: Area, id: Id, site: Site) -> Int {
  if area.block is some(block) {
    return if area.id == id { count_like(block.sites, site) } else { 0 }
  }

  area.parts.sum(part => sites_like_in(part, id, site))
}

// Applies `Block.with_reserved_as` to each block, and returns how many sites were released.
pub fn Area.resize_reserved(edit self, model: Site) -> Int {
  proved require model.status == :reserved
  claim @level == old @level
  claim every other: Id { uses(self, other) == uses(old self, other) }
  claim every id: Id {
    every site: Site {
      site.is_reserved_for(model.standard)
        or sites_like_in(self, id, site) == sites_like_in(old self, id, site)
    }
  }

  claim every site: Site {
    if site.is_reserved_for(model.standard) {
      are_alike(site, model) or sites_like(self, site) == 0
    } else {
      sites_like(self, site) == sites_like(old self, site)
    }
  }

  claim same_receivers(self, old self)
  claim every route: Route {
    shares_along(self, route) == 0 or shares_along(old self, route) > 0
  }

  var released = 0
  if edit @block is some(block) {
    released = block.sites.size
    block = block.with_reserved_as(model)
    released -= block.sites.size
  }

  for edit part in @parts { released += part.resize_reserved(model) }
  released
}

pub fn Area.forget_standard(edit self, standard: Id) {
  claim @level == old @level
  claim every other: Id { uses(self, other) == uses(old self, other) }
  claim every site: Site {
    if sites_like(self, site) > 0 {
      site.standard != standard
        and (sites_like(old self, site) > 0 or site.status == :existing and site.standard is none)
    }
  }

  if edit @block is some(block) { block = block.without_standard(standard) }
  for edit part in @parts { part.forget_standard(standard) }
}
