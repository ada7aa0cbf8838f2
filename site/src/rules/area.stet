// The outline of a town. This file has what an area is, and how to list and find what it holds.
// Each of its other jobs has a file in area/.
import json { Json }
import ./block {
  Block, Id, Layout, Route, Site, Transfer, are_alike, count_like, only_shares_differ, shares_on,
}
import ./land { Land, no_land }
import ./level { Level }
import ./names { name_key, single_spaced }

part area/ids, area/totals, area/routes, area/labels
part area/edits, area/regrouping, area/duplicating

// An area's parts are all one level below it. So every block is in exactly one neighborhood and one
// sector, and no resident can fall between two of them.
pub type Area {
  pub readonly id: Id,
  pub name: Text,
  pub readonly level: Level,
  pub readonly block: Block?,
  pub readonly parts: List<Area>,
}
  claim (@block is not none) == (@level == :block)
  claim every part in @parts { @level.holds(part.level) }

pub Area is Json

pub fn Area.of_block(id: Id, name: Str, take block: Block) -> Area {
  Area { id, name, level: :block, block, parts: [] }
}

// Returns none unless all the parts belong at this level.
pub fn Area.group(id: Id, name: Str, level: Level, take parts: List<Area>) -> Area? {
  if level == :block or not parts.all(part => level.holds(part.level)) { return none }
  Area { id, name, level, block: none, parts }
}

// An area and everything in it, each before its parts.
pub spec fn areas_in(area: Area) -> [Area] { [area] + area.parts.flat_map(part => areas_in(part)) }

pub fn Area.outline(self) -> List<Area> {
  claim result == areas_in(self)

  [self] + @parts.flat_map(part => part.outline())
}

pub fn Area.areas_at(self, level: Level) -> List<Area> {
  if @level == level { [self] } else { @parts.flat_map(part => part.areas_at(level)) }
}

// How many of an area's sites are just like this one, whatever they share.
pub spec fn sites_like(area: Area, site: Site) -> Int {
  claim result >= 0

  if area.block is some(block) { return count_like(block.sites, site) }
  area.parts.sum(part => sites_like(part, site))
}

pub spec fn all_sites(area: Area) -> [Site] {
  if area.block is some(block) { return block.sites }
  area.parts.flat_map(part => all_sites(part))
}

pub fn Area.sites(self) -> List<Site> {
  claim result == all_sites(self)
  claim every site: Site { count_like(result, site) == sites_like(self, site) }

  if @block is some(block) { return block.sites }
  var sites = List<Site>()
  for part in @parts { sites.append(part.sites()) }
  sites
}

// It's none if there's no such area, or if that isn't a block.
pub spec fn block_at(area: Area, id: Id) -> Block? {
  if area.id == id { return area.block }
  block_at(try area.parts.first_where(part => uses(part, id) > 0), id)
}

// All that there is to an area, apart from what's in its blocks.
pub spec fn headings(area: Area) -> [(Id, Text, Level)] {
  [(area.id, area.name, area.level)] + area.parts.flat_map(part => headings(part))
}

pub fn Area.find(self, id: Id) -> Area? {
  claim (result is none) == (uses(self, id) == 0)
  claim if result is some(found) { found.id == id }
  claim result?.block == block_at(self, id)
  claim if result is some(found) {
    every site: Site { sites_like(found, site) <= sites_like(self, site) }
  }

  claim if result is some(found) {
    every route: Route { shares_along(found, route) <= shares_along(self, route) }
  }

  if @id == id { return self }
  (try @parts.first_where(part => part.has(id))).find(id)
}

// The area at `level` that is, or holds, the one with this id.
pub fn Area.around(self, id: Id, level: Level) -> Area? {
  if @level == level {
    return if @has(id) { self } else { none }
  }

  (try @parts.first_where(part => part.has(id))).around(id, level)
}

// The areas from this one down to the one with this id. It's empty if there's no such area.
pub fn Area.trail(self, id: Id) -> List<Area> {
  if @id == id { return [self] }
  part = @parts.first_where(part => part.has(id)) else return []
  [self] + part.trail(id)
}
