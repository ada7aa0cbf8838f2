// A whole plan, and the changes that a planner can make to it.
import json { Json }
import ./area { Area, Level }
import ./block { Block, Id, Layout, Site }
import ./figures { hectares }
import ./standard { Standard }

// No two standards share an id, so a site can't count toward both.
pub type Plan { pub readonly town: Area, pub readonly standards: List<Standard> }
  claim @town.level == :town
  // allow(slow-guard): a directorate has a few dozen standards at most.
  claim every later in 0..@standards.size {
    every earlier in 0..later { @standards[earlier].id != @standards[later].id }
  }

pub Plan is Json { is_saved = true }

// A change that's refused leaves the plan as it was. `no_room` has the land that is free for sites.
pub type Refusal = gone | wrong_level | no_room(block_name: Text, room: Int)

pub fn Refusal.explanation(self) -> Text {
  match self {
    :gone => "That's no longer in the plan."
    :wrong_level => "That can't go at this level."
    :no_room(block_name, room) => "{block_name} has room for only {hectares(room)} ha of sites."
  }
}

// Where a site is: its block, and its position among that block's sites.
pub data SitePlace { block: Id, index: Size }

pub data PlacedSite { place: SitePlace, site: Site }

pub fn sites_in(area: Area) -> List<PlacedSite> {
  block = area.block else return area.parts.flat_map(part => sites_in(part))
  List.filled_by(block.sites.size, index => {
    PlacedSite { place: SitePlace { block: area.id, index }, site: block.sites[index] }
  })
}

pub fn Plan.new(town_name: Str) -> Plan {
  town = Area.group(0, town_name, :town, []) else panic("a town can be empty")
  Plan { town, standards: [] }
}

// A new town under the same standards.
pub fn Plan.emptied(self, town_name: Str) -> Plan {
  Plan { ..Plan(town_name), standards: @standards }
}

pub fn Plan.unused_id(self) -> Id {
  used = Set.of(@town.outline().map(area => area.id) + @standards.map(standard => standard.id))
  var id = 0
  while used.has(id) { id += 1 }
  id
}

pub fn Plan.standard(self, id: Id?) -> Standard? {
  @standards.first_where(standard => standard.id == id)
}

// The one area that a site serves.
pub fn Plan.catchment_of(self, placed: PlacedSite) -> Area? {
  @town.around(placed.place.block, (try @standard(placed.site.standard)).level)
}

pub fn Plan.add_group(edit self, parent: Id, name: Str, level: Level) -> Id {
  @add(Area.group(@unused_id(), name, level, []) else fail Refusal.wrong_level, parent)
}

pub fn Plan.add_block(edit self, parent: Id, name: Str, layout: Layout) -> Id {
  block = Block.fitting(layout, []) else panic("no sites always fit")
  @add(Area.of_block(@unused_id(), name, block), parent)
}

fn Plan.add(edit self, area: Area, parent: Id) -> Id {
  if not @town.has(parent) { fail Refusal.gone }
  if not @town.put_in(area, parent, none) { fail Refusal.wrong_level }
  area.id
}

pub fn Plan.rename(edit self, id: Id, name: Str) { @town.rename(id, name) }

pub fn Plan.remove(edit self, id: Id) {
  if @town.take_out(id) is none { fail Refusal.gone }
}

pub fn Plan.regroup(edit self, id: Id, parent: Id, before: Id? = none) {
  @town = @town.regrouped(id, parent, before) else fail Refusal.wrong_level
}

fn Plan.named_block(self, id: Id) -> (Text, Block) {
  area = @town.find(id) else fail Refusal.gone
  (area.name, area.block else fail Refusal.wrong_level)
}

pub fn Plan.set_layout(edit self, id: Id, layout: Layout) {
  (name, block) = @named_block(id)
  changed =
    Block.fitting(layout, block.sites) else fail Refusal.no_room(name, layout.room_for_sites())
  @town.set_block(id, changed)
}

pub fn Plan.add_site(edit self, block_id: Id, site: Site) {
  (name, block) = @named_block(block_id)
  @town.set_block(block_id, block.with_site(site) else fail Refusal.no_room(name, block.room()))
}

pub fn Plan.remove_site(edit self, place: SitePlace) {
  (_, block) = @named_block(place.block)
  if place.index >= block.sites.size { fail Refusal.gone }
  @town.set_block(place.block, block.without_site(place.index))
}

// The new site may be in another block.
pub fn Plan.replace_site(edit self, place: SitePlace, block_id: Id, site: Site) {
  var changed = self
  changed.remove_site(place)
  changed.add_site(block_id, site)
  self = changed
}

// Adds a standard, or replaces the one with its id. Its reserved sites take its new size, and any
// that no longer fit are released. Returns how many were.
pub fn Plan.set_standard(edit self, standard: Standard) -> Int {
  match @standards.find_where(other => other.id == standard.id) {
    some(index) => @standards[index] = standard
    none => @standards.push(standard)
  }

  var released = 0
  @town.change_blocks((_, block) => {
    site_count = block.sites.size
    block = block.with_reserved_as(standard.reserved_site())
    released += site_count - block.sites.size
  })

  released
}

// Its reserved sites are released. Its facilities still stand on their land, but aren't credited.
pub fn Plan.remove_standard(edit self, id: Id) {
  @standards.remove(@standards.find_where(standard => standard.id == id) else fail Refusal.gone)
  @town.change_blocks((_, block) => block = block.without_standard(id))
}
