// The outline of a town, and the totals that roll up through it.
import json { Json }
import ./block {
  Block, Id, Layout, Route, Site, Transfer, are_alike, count_like, only_shares_differ, shares_on,
}
import ./land { Land, no_land }
import ./names { name_key, single_spaced }
import ./level { Level }

// An area's parts are all one level below it. So every block is in exactly one neighborhood and one
// sector, and no resident can fall between two of them.
pub type Area {
  pub readonly id: Id,
  pub name: Text,
  pub readonly level: Level,
  pub readonly block: Block?,
  pub readonly parts: List<Area>,
}
  claim (@block is not none) == (@level == :block)
  claim every part in @parts { @level.holds(part.level) }

pub Area is Json

pub fn Area.of_block(id: Id, name: Str, take block: Block) -> Area {
  Area { id, name, level: :block, block, parts: [] }
}

// Returns none unless all the parts belong at this level.
pub fn Area.group(id: Id, name: Str, level: Level, take parts: List<Area>) -> Area? {
  if level == :block or not parts.all(part => level.holds(part.level)) { return none }
  Area { id, name, level, block: none, parts }
}

// Adds up a figure over the blocks in an area, taking each block once.
pub spec fn total(area: Area, figure: fn(Block) -> Int) -> Int {
  if area.block is some(block) { return figure(block) }
  area.parts.sum(part => total(part, figure))
}

pub fn Area.land(self) -> Land {
  claim result.size == total(self, block => block.layout.size)
  claim result.roads == total(self, block => block.layout.roads)
  claim result.amenities == total(self, block => block.sites.sum(site => site.land))
  claim result.housing == total(self, block => block.land().housing)
  claim result.unassigned == total(self, block => block.land().unassigned)

  if @block is some(block) { return block.land() }
  var sum = no_land
  for part in @parts { sum = sum.plus(part.land()) }
  sum
}

pub fn Area.homes(self) -> Int {
  claim result == total(self, block => block.homes())

  if @block is some(block) { return block.homes() }
  var sum = 0
  for part in @parts { sum += part.homes() }
  sum
}

pub fn Area.residents(self) -> Int {
  claim result == total(self, block => block.residents()) and result >= 0

  if @block is some(block) { return block.residents() }
  var sum = 0
  for part in @parts { sum += part.residents() }
  sum
}

pub fn Area.homes_given_up(self) -> Int {
  claim result == total(self, block => block.homes_given_up())

  if @block is some(block) { return block.homes_given_up() }
  @parts.sum(part => part.homes_given_up())
}

// An area and everything in it, each before its parts.
pub spec fn areas_in(area: Area) -> [Area] { [area] + area.parts.flat_map(part => areas_in(part)) }

pub fn Area.outline(self) -> List<Area> {
  claim result == areas_in(self)

  [self] + @parts.flat_map(part => part.outline())
}

pub fn Area.areas_at(self, level: Level) -> List<Area> {
  if @level == level { [self] } else { @parts.flat_map(part => part.areas_at(level)) }
}

// How many areas have this id, among this one and all that it holds.
pub spec fn uses(area: Area, id: Id) -> Int {
  claim result >= 0

  Int(area.id == id) + area.parts.sum(part => uses(part, id))
}

pub fn Area.ids(self) -> List<Id> {
  claim every id: Id { result.count_of(id) == uses(self, id) }

  var ids: List<Id> = [@id]
  for part in @parts { ids.append(part.ids()) }
  ids
}

// How many of an area's sites are just like this one, whatever they share.
pub spec fn sites_like(area: Area, site: Site) -> Int {
  claim result >= 0

  if area.block is some(block) { return count_like(block.sites, site) }
  area.parts.sum(part => sites_like(part, site))
}

pub spec fn all_sites(area: Area) -> [Site] {
  if area.block is some(block) { return block.sites }
  area.parts.flat_map(part => all_sites(part))
}

pub fn Area.sites(self) -> List<Site> {
  claim result == all_sites(self)
  claim every site: Site { count_like(result, site) == sites_like(self, site) }

  if @block is some(block) { return block.sites }
  var sites = List<Site>()
  for part in @parts { sites.append(part.sites()) }
  sites
}

// The shares of all the sites in an area.
pub spec fn all_transfers(area: Area) -> [Transfer] {
  block = area.block else return area.parts.flat_map(part => all_transfers(part))
  block.sites.flat_map(site => transfers_of(site, area.id))
}

pub spec fn transfers_of(site: Site, block: Id) -> [Transfer] {
  site.shares.map(share => {
    route = Route { block, standard: site.standard, to: share.to }
    Transfer { route, status: site.status, places: share.places }
  })
}

pub fn Area.transfers(self) -> List<Transfer> {
  claim result == all_transfers(self)
  claim every route: Route {
    result.count(it => it.route == route) == shares_along(self, route)
  }

  block = @block else return @parts.flat_map(part => part.transfers())
  block.sites.flat_map(site => {
    site.shares.map(share => {
      Transfer { route: site.route(@id, share), status: site.status, places: share.places }
    })
  })
}

// How many of the shares of an area's sites take this route.
pub spec fn shares_along(area: Area, route: Route) -> Int {
  claim result >= 0 and (result == 0 or uses(area, route.block) > 0)

  if area.block is some(block) { return shares_on(block, area.id, route) }
  area.parts.sum(part => shares_along(part, route))
}

// How many areas here are at the route's end, are at this level, and don't hold its block.
pub spec fn receivers(area: Area, route: Route, level: Level) -> Int {
  claim result >= 0

  Int(area.id == route.to and area.level == level and uses(area, route.block) == 0)
    + area.parts.sum(part => receivers(part, route, level))
}

// The two have the same areas, each in the same place, as far as a share can tell.
pub spec fn same_receivers(one: Area, other: Area) -> Bool {
  every route: Route {
    every level: Level {
      receivers(one, route, level) == receivers(other, route, level)
    }
  }
}

pub fn Area.has_receiver(self, route: Route, level: Level) -> Bool {
  claim result == (receivers(self, route, level) > 0)

  (@id == route.to and @level == level and not @has(route.block))
    or @parts.any(part => part.has_receiver(route, level))
}

pub fn Area.has(self, id: Id) -> Bool {
  claim result == (uses(self, id) > 0)

  @id == id or @parts.any(part => part.has(id))
}

// It's none if there's no such area, or if that isn't a block.
pub spec fn block_at(area: Area, id: Id) -> Block? {
  if area.id == id { return area.block }
  block_at(try area.parts.first_where(part => uses(part, id) > 0), id)
}

// All that there is to an area, apart from what's in its blocks.
pub spec fn headings(area: Area) -> [(Id, Text, Level)] {
  [(area.id, area.name, area.level)] + area.parts.flat_map(part => headings(part))
}

pub fn Area.find(self, id: Id) -> Area? {
  claim (result is none) == (uses(self, id) == 0)
  claim if result is some(found) { found.id == id }
  claim result?.block == block_at(self, id)
  claim if result is some(found) {
    every site: Site { sites_like(found, site) <= sites_like(self, site) }
  }

  claim if result is some(found) {
    every route: Route { shares_along(found, route) <= shares_along(self, route) }
  }

  if @id == id { return self }
  (try @parts.first_where(part => part.has(id))).find(id)
}

// The area at `level` that is, or holds, the one with this id.
pub fn Area.around(self, id: Id, level: Level) -> Area? {
  if @level == level {
    return if @has(id) { self } else { none }
  }

  (try @parts.first_where(part => part.has(id))).around(id, level)
}

// The areas from this one down to the one with this id. It's empty if there's no such area.
pub fn Area.trail(self, id: Id) -> List<Area> {
  if @id == id { return [self] }
  part = @parts.first_where(part => part.has(id)) else return []
  [self] + part.trail(id)
}

// Each area's id, with its name and then those of the areas that hold it, nearest first.
fn Area.addresses(self, outer_names: [Text]) -> List<(Id, List<Text>)> {
  address: List<Text> = [@name] + outer_names
  [(@id, address)] + @parts.flat_map(part => part.addresses(address))
}

// A label for this area and each one in it. A name that repeats is followed by as much of its
// address as helps, as in "A (Ward 1, West)". Where that repeats too, the later ones are numbered.
pub fn Area.full_names(self) -> Map<Id, Text> {
  // Nobody can take one area for another.
  claim every id, name in result {
    every other, other_name in result {
      id == other or single_spaced(name) != single_spaced(other_name)
    }
  }

  addresses = @addresses([])

  // How many areas have an address that begins in each way.
  var counts = Map<List<Text>, Int>()
  for (_, address) in addresses {
    key = address.map(single_spaced)
    for size in 1..=key.size { counts.get_or_insert(key[..size], 0) += 1 }
  }

  var names = Map<Id, Text>(), taken = Set<Text>()
  for (id, address) in addresses {
    invariant every _, name in names { taken.has(single_spaced(name)) }

    key = address.map(single_spaced)
    var size = 1
    while counts.get(key[..size]) != counts.get(key) { size += 1 }
    label = if size == 1 { address[0] } else { "{address[0]} ({address[1..size].join(", ")})" }
    name = numbered(label, taken)
    taken.add(single_spaced(name))
    names[id] = name
  }

  names
}

fn numbered(label: Str, taken: Set<Text>) -> Text {
  claim not taken.has(single_spaced(result))

  var name: Text = label, number = 1
  while taken.has(single_spaced(name)) {
    number += 1
    name = "{label} #{number}"
  }

  name
}

pub fn Area.rename(edit self, id: Id, name: Str) {
  claim @level == old @level
  claim every other: Id { uses(self, other) == uses(old self, other) }
  claim every site: Site { sites_like(self, site) == sites_like(old self, site) }
  claim every route: Route { shares_along(self, route) == shares_along(old self, route) }
  claim same_receivers(self, old self)

  if @id == id { @name = name }
  for edit part in @parts { part.rename(id, name) }
}

pub fn Area.set_block(edit self, id: Id, block: Block) {
  claim @level == old @level and headings(self) == headings(old self)
  claim every other: Id {
    block_at(self, other)
      == if other == id and block_at(old self, id) is not none {
        some(block)
      } else {
        block_at(old self, other)
      }
  }

  claim every other: Id { uses(self, other) == uses(old self, other) }
  claim every site: Site {
    sites_like(self, site) <= sites_like(old self, site) + count_like(block.sites, site)
  }

  claim same_receivers(self, old self)
  claim every route: Route {
    shares_along(self, route) <= shares_along(old self, route) + shares_on(block, id, route)
  }

  if @id != id {
    @parts[@parts.find_where(part => part.has(id)) else return].set_block(id, block)
  } else if @level == :block {
    @block = copy block
  }
}

// How many of those that are like this site stand in the block with this id.
pub spec fn sites_like_in(area: Area, id: Id, site: Site) -> Int {
  if area.block is some(block) {
    return if area.id == id { count_like(block.sites, site) } else { 0 }
  }

  area.parts.sum(part => sites_like_in(part, id, site))
}

// Applies `Block.with_reserved_as` to each block, and returns how many sites were released.
pub fn Area.resize_reserved(edit self, model: Site) -> Int {
  proved require model.status == :reserved
  claim @level == old @level
  claim every other: Id { uses(self, other) == uses(old self, other) }
  claim every id: Id {
    every site: Site {
      site.is_reserved_for(model.standard)
        or sites_like_in(self, id, site) == sites_like_in(old self, id, site)
    }
  }

  claim every site: Site {
    if site.is_reserved_for(model.standard) {
      are_alike(site, model) or sites_like(self, site) == 0
    } else {
      sites_like(self, site) == sites_like(old self, site)
    }
  }

  claim same_receivers(self, old self)
  claim every route: Route {
    shares_along(self, route) == 0 or shares_along(old self, route) > 0
  }

  var released = 0
  if edit @block is some(block) {
    released = block.sites.size
    block = block.with_reserved_as(model)
    released -= block.sites.size
  }

  for edit part in @parts { released += part.resize_reserved(model) }
  released
}

pub fn Area.forget_standard(edit self, standard: Id) {
  claim @level == old @level
  claim every other: Id { uses(self, other) == uses(old self, other) }
  claim every site: Site {
    if sites_like(self, site) > 0 {
      site.standard != standard
        and (sites_like(old self, site) > 0 or site.status == :existing and site.standard is none)
    }
  }

  if edit @block is some(block) { block = block.without_standard(standard) }
  for edit part in @parts { part.forget_standard(standard) }
}

pub spec fn only_shares_changed(before: Area, after: Area) -> Bool {
  (after.id, after.level) == (before.id, before.level)
    and same_receivers(after, before)
    and (every id: Id { uses(after, id) == uses(before, id) })
    and (every block: Area { blocks_like(after, block) == blocks_like(before, block) })
    and (every site: Site { sites_like(after, site) == sites_like(before, site) })
    and every id: Id {
      every site: Site {
        sites_like_in(after, id, site) == sites_like_in(before, id, site)
      }
    }
}

// Ends the shares that take any of these routes.
pub fn Area.end_shares(edit self, routes: [Route]) {
  claim only_shares_changed(old self, self)
  claim every route: Route {
    shares_along(self, route) == if routes.has(route) { 0 } else { shares_along(old self, route) }
  }

  if edit @block is some(block) { block = block.without_routes(@id, routes) }
  for edit part in @parts { part.end_shares(routes) }
}

// How many of an area's blocks are just like this one, in id, name, layout and sites, whatever
// those share.
pub spec fn blocks_like(area: Area, block: Area) -> Int {
  own = area.block else return area.parts.sum(part => blocks_like(part, block))
  other = block.block else return 0
  Int((area.id, area.name) == (block.id, block.name) and only_shares_differ(own, other))
}

// Removes an area from inside this one, with all that it holds, and returns it.
pub fn Area.take_out(edit self, id: Id) -> Area? {
  claim @level == old @level
  claim every block: Area {
    blocks_like(old self, block)
      == blocks_like(self, block)
        + if result is some(taken) { blocks_like(taken, block) } else { 0 }
  }

  claim every other: Id {
    uses(old self, other)
      == uses(self, other) + if result is some(taken) { uses(taken, other) } else { 0 }
  }

  claim every site: Site {
    sites_like(old self, site)
      == sites_like(self, site) + if result is some(taken) { sites_like(taken, site) } else { 0 }
  }

  index = try @parts.find_where(part => part.has(id))
  if @parts[index].id == id { @parts.remove(index) } else { @parts[index].take_out(id) }
}

// Puts an area in `parent`, ahead of the part `before` or else last. Returns false if there's no
// such parent, or it's at the wrong level.
pub fn Area.put_in(edit self, area: Area, parent: Id, before: Id?) -> Bool {
  claim @level == old @level
  claim every block: Area {
    blocks_like(self, block)
      == blocks_like(old self, block) + if result { blocks_like(area, block) } else { 0 }
  }

  claim every id: Id {
    uses(self, id) == uses(old self, id) + if result { uses(area, id) } else { 0 }
  }

  claim every site: Site {
    sites_like(self, site)
      == sites_like(old self, site) + if result { sites_like(area, site) } else { 0 }
  }

  claim every route: Route {
    shares_along(self, route)
      == shares_along(old self, route) + if result { shares_along(area, route) } else { 0 }
  }

  claim every id: Id {
    uses(area, id) > 0 or block_at(self, id) == block_at(old self, id)
  }

  claim every route: Route {
    every level: Level {
      uses(area, route.block) > 0
        or receivers(self, route, level) >= receivers(old self, route, level)
    }
  }

  if @id != parent {
    index = @parts.find_where(part => part.has(parent)) else return false
    return @parts[index].put_in(area, parent, before)
  }

  if not @level.holds(area.level) { return false }
  @parts.insert(@parts.find_where(part => part.id == before) else @parts.size, copy area)
  true
}

pub fn first_free_id(used: Set<Id>) -> Id {
  claim not used.has(result)

  var id = 0
  while used.has(id) { id += 1 }
  id
}

// All that there is to an area, apart from its ids and its sites.
pub spec fn layouts(area: Area) -> [(Text, Level, Layout?)] {
  [(area.name, area.level, area.block?.layout)] + area.parts.flat_map(part => layouts(part))
}

// Applies `Block.duplicated` to each block. Each area gets a free id, which is added to `used`.
pub fn Area.duplicated(self, edit used: Set<Id>) -> Area {
  claim result.level == @level and layouts(result) == layouts(self)
  claim every id: Id {
    Int(used.has(id)) == Int((old used).has(id)) + uses(result, id)
  }

  claim every route: Route { shares_along(result, route) == 0 }
  claim every site: Site {
    sites_like(result, site)
      == if site.status == :reserved or site.standard is none { sites_like(self, site) } else { 0 }
  }

  id = first_free_id(used)
  used.add(id)
  var parts = List<Area>()
  for part in @parts { parts.push(part.duplicated(edit used)) }
  Area { id, name: @name, level: @level, block: @block?.duplicated(), parts }
}

// The first of "A copy", "A copy 2" and so on that none of this area's parts is called.
pub fn Area.name_for_copy(self, original: Str) -> Text {
  claim every part in @parts { name_key(part.name) != name_key(result) }

  taken = Set.of(@parts.map(part => name_key(part.name)))
  var name: Text = "{original} copy", number = 1
  while taken.has(name_key(name)) {
    number += 1
    name = "{original} copy {number}"
  }

  name
}

// Returns none if the area can't go there. Regrouping never loses, repeats or alters a block.
pub fn Area.regrouped(self, id: Id, parent: Id, before: Id?) -> Area? {
  claim if result is some(town) {
    town.level == @level
      and every block: Area { blocks_like(town, block) == blocks_like(self, block) }
  }

  claim if result is some(town) {
    every other: Id { uses(town, other) == uses(self, other) }
  }

  claim if result is some(town) {
    every site: Site { sites_like(town, site) == sites_like(self, site) }
  }

  var town = copy self
  moved = try town.take_out(id)
  if town.put_in(moved, parent, before) { town } else { none }
}
