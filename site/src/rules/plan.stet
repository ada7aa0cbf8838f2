// A whole plan, and the changes that a planner can make to it.
import json { Json }
import ./area {
  Area, all_sites, block_at, blocks_like, first_free_id, headings, only_shares_changed, receivers,
  shares_along, sites_like, sites_like_in, uses,
}
import ./block { Block, Id, Layout, Route, Share, Site, are_alike, can_give }
import ./figures { counted, hectares }
import ./level { Level }
import ./standard { Standard, is_matching, matches }

// Every edit has to keep these, and they're all that's asked of a plan that's read back.
pub type Plan { pub readonly town: Area, pub readonly standards: List<Standard> }
  claim @town.level == :town
  // No two standards share an id, so a site can't count toward both.
  claim every later in 0..@standards.size {
    every earlier in 0..later { @standards[earlier].id != @standards[later].id }
  }
  // No two areas share an id, so an edit can't reach the wrong one.
  claim every id: Id { uses(@town, id) <= 1 }
  // No site counts toward a standard that's gone, and each reserved one has its standard's figures.
  claim every site: Site {
    if sites_like(@town, site) > 0 { matches(site, @standards) }
  }
  // No share goes to a missing area, to one at another level, or to the site's own.
  claim every route: Route {
    if shares_along(@town, route) > 0 { is_open(route, @town, @standards) }
  }

// A route is open if it leads to another area at its standard's level.
pub spec fn is_open(route: Route, town: Area, standards: [Standard]) -> Bool {
  any standard in standards {
    route.standard == standard.id and receivers(town, route, standard.level) > 0
  }
}

fn can_take(route: Route, town: Area, standards: [Standard]) -> Bool {
  claim result == is_open(route, town, standards)

  standards.any(standard => {
    route.standard == standard.id and town.has_receiver(route, standard.level)
  })
}

// Ends the shares that an edit has left with no open route.
fn end_stranded_shares(edit town: Area, standards: [Standard]) {
  claim only_shares_changed(old town, town)
  claim every route: Route {
    shares_along(town, route)
      == if is_open(route, old town, standards) { shares_along(old town, route) } else { 0 }
  }

  routes = town.transfers().map(it => it.route)
  closed = routes.filter(route => not can_take(route, town, standards))
  if not closed.is_empty() { town.end_shares(closed) }
}

// A plan as it's saved. What's read back may have been edited by hand, so it's only a Plan once
// it's been restored.
pub type SavedPlan { town: Area, standards: List<Standard> }

pub SavedPlan is Json { is_saved = true }

pub fn Plan.saved(self) -> SavedPlan { SavedPlan { town: @town, standards: @standards } }

// Returns none for anything that breaks a Plan's claims.
pub fn SavedPlan.restored(self) -> Plan? {
  if @town.level != :town or has_repeats(@town.ids()) { return none }
  if has_repeats(@standards.map(standard => standard.id)) { return none }
  if not @town.sites().all(site => is_matching(site, @standards)) { return none }
  if not @town.transfers().all(it => can_take(it.route, @town, @standards)) { return none }
  Plan { town: @town, standards: @standards }
}

// Whatever edits made a plan, it passes the checks on reading.
pub proof fn a_saved_plan_is_restored(plan: Plan) { claim plan.saved().restored() == plan }

fn has_repeats(ids: [Id]) -> Bool {
  claim result == not ids.all_distinct(id => id)
  claim result == any id: Id { ids.count_of(id) > 1 }

  var seen = Set<Id>()
  for at, id in ids {
    invariant every other: Id { seen.has(other) == ids[..at].has(other) }

    if seen.has(id) { return true }
    seen.add(id)
  }

  false
}

// A change that's refused leaves the plan as it was. `no_room` has the land that is free for sites,
// and `overshared` has the places that the site would have to give.
pub type Refusal =
  | gone
  | wrong_level
  | stale_standard
  | no_room(block_name: Text, room: Int)
  | wrong_receiver
  | overshared(site_name: Text, block_name: Text, given: Int)

pub fn Refusal.explanation(self) -> Text {
  match self {
    :gone => "That's no longer in the plan."
    :wrong_level => "That can't go at this level."
    :stale_standard => "Its standard has been changed or removed."
    :no_room(block_name, room) => "{block_name} has room for only {hectares(room)} ha of sites."
    :wrong_receiver => "A site can have one share for each other area at its standard's level."
    :overshared(site_name, block_name, given) => "{site_name} in {block_name} would share {counted(given, "place")}, which is more than its capacity."
  }
}

// Where a site is: its block, and its position among that block's sites.
pub data SitePlace { block: Id, index: Size }

pub data PlacedSite { place: SitePlace, site: Site }

pub fn sites_in(area: Area) -> List<PlacedSite> {
  claim result.map(placed => placed.site) == all_sites(area)

  block = area.block else return area.parts.flat_map(part => sites_in(part))
  List.filled_by(block.sites.size, index => {
    PlacedSite { place: SitePlace { block: area.id, index }, site: block.sites[index] }
  })
}

pub fn Plan.new(town_name: Str) -> Plan {
  town = Area.group(0, town_name, :town, []) else panic("a town can be empty")
  Plan { town, standards: [] }
}

// A new town under the same standards.
pub fn Plan.emptied(self, town_name: Str) -> Plan {
  Plan { ..Plan(town_name), standards: @standards }
}

pub fn Plan.unused_id(self) -> Id {
  claim uses(@town, result) == 0 and every standard in @standards { standard.id != result }

  first_free_id(@used_ids())
}

fn Plan.used_ids(self) -> Set<Id> {
  Set.of(@town.ids() + @standards.map(standard => standard.id))
}

pub fn Plan.standard(self, id: Id?) -> Standard? {
  @standards.first_where(standard => standard.id == id)
}

// These two are for an id that came from this plan, or from one with the same areas.
pub fn Plan.area(self, id: Id) -> Area { @town.find(id) else panic("the area is in the plan") }

pub fn Plan.block(self, id: Id) -> Block {
  @town.find(id)?.block else panic("the block is in the plan")
}

// The area at the standard's level that is, or holds, the one with this id.
pub fn Plan.catchment_around(self, id: Id, standard: Standard) -> Area? {
  @town.around(id, standard.level)
}

// A site's catchment has the places that the site doesn't share. The page calls it its own area.
pub fn Plan.catchment_of(self, placed: PlacedSite) -> Area? {
  @catchment_around(placed.place.block, try @standard(placed.site.standard))
}

pub fn Plan.add_group(edit self, parent: Id, name: Str, level: Level) -> Id {
  @add(Area.group(@unused_id(), name, level, []) else fail Refusal.wrong_level, parent)
}

pub fn Plan.add_block(edit self, parent: Id, name: Str, layout: Layout) -> Id {
  block = Block.fitting(layout, []) else panic("no sites always fit")
  @add(Area.of_block(@unused_id(), name, block), parent)
}

fn Plan.add(edit self, area: Area, parent: Id) -> Id {
  proved require area.parts.is_empty() and uses(@town, area.id) == 0
  proved require if area.block is some(block) { block.sites.is_empty() }

  if not @town.has(parent) { fail Refusal.gone }
  if not @town.put_in(area, parent, none) { fail Refusal.wrong_level }
  area.id
}

// Puts a new area that's laid out like this one straight after it, and returns the new one's id.
pub fn Plan.duplicate(edit self, id: Id) -> Id {
  claim succeeds == (uses(old @town, id) > 0 and id != old @town.id)
  claim if fails {
    identical(self, old self)
  } else {
    uses(old @town, result) == 0 and uses(@town, result) == 1
  }

  // Every block that was there is as it was.
  claim @standards == old @standards
  claim every other: Id {
    uses(old @town, other) == 0 or block_at(@town, other) == block_at(old @town, other)
  }

  // No standing facility comes to be credited again, and no area is given places unasked.
  claim every site: Site {
    if site.status == :existing and site.standard is not none {
      sites_like(@town, site) == sites_like(old @town, site)
    }
  }

  claim every route: Route { shares_along(@town, route) == shares_along(old @town, route) }

  original = @town.find(id) else fail Refusal.gone
  if id == @town.id { fail Refusal.wrong_level }
  parent = @town.around(id, original.level.above()) else panic("it isn't the town")
  position = parent.parts.find_where(part => part.id == id) else panic("it's one of the parts")

  var used = @used_ids(), made = original.duplicated(edit used)
  made.name = parent.name_for_copy(original.name)
  if not @town.put_in(made, parent.id, parent.parts.get(position + 1)?.id) {
    panic("it's at its original's level")
  }

  made.id
}

pub fn Plan.rename(edit self, id: Id, name: Str) { @town.rename(id, name) }

pub fn Plan.remove(edit self, id: Id) {
  var town = @town
  if town.take_out(id) is none { fail Refusal.gone }
  end_stranded_shares(edit town, @standards)
  @town = town
}

pub fn Plan.regroup(edit self, id: Id, parent: Id, before: Id? = none) {
  claim @standards == old @standards
  claim every block: Area { blocks_like(@town, block) == blocks_like(old @town, block) }

  @town = @town.regrouped(id, parent, before) else fail Refusal.wrong_level
  end_stranded_shares(edit @town, @standards)
}

pub fn Plan.named_block(self, id: Id) -> (Text, Block) {
  area = @town.find(id) else fail Refusal.gone
  (area.name, area.block else fail Refusal.wrong_level)
}

// The two plans differ in nothing but what's in this block.
pub spec fn only_block_changed(before: Plan, after: Plan, id: Id) -> Bool {
  after.standards == before.standards
    and headings(after.town) == headings(before.town)
    and every other: Id {
      other == id or block_at(after.town, other) == block_at(before.town, other)
    }
}

pub fn Plan.set_layout(edit self, id: Id, layout: Layout) {
  spec was = block_at(old @town, id)
  claim succeeds
    == (was is some(block) and block.sites.sum(site => site.land) <= layout.room_for_sites())
  claim if fails { identical(self, old self) } else { only_block_changed(old self, self, id) }
  claim if succeeds and was is some(block) {
    block_at(@town, id) is some(now) and now.layout == layout and now.sites == block.sites
  }

  (name, block) = @named_block(id)
  changed =
    Block.fitting(layout, block.sites) else fail Refusal.no_room(name, layout.room_for_sites())
  @town.set_block(id, changed)
}

spec fn are_open(site: Site, block: Id, town: Area, standards: [Standard]) -> Bool {
  every share in site.shares { is_open(site.route(block, share), town, standards) }
}

// Those of `shares` that the site could have, if it stood in this block.
fn Plan.open_shares(self, site: Site, block: Id, shares: [Share]) -> List<Share> {
  shares.filter(share => can_take(site.route(block, share), @town, @standards))
}

fn overshared(town: Area, block: Id, site_name: Str, shares: [Share]) -> Refusal {
  block_name = town.full_names().get(block) else panic("the block is in the plan")
  :overshared(site_name, block_name, shares.sum(share => share.places))
}

pub fn Plan.add_site(edit self, block_id: Id, site: Site) {
  spec was = block_at(old @town, block_id)
  claim succeeds
    == (was is some(block)
      and matches(site, @standards)
      and are_open(site, block_id, old @town, @standards)
      and (block.sites + [site]).sum(it => it.land) <= block.layout.room_for_sites())
  claim if fails { identical(self, old self) } else { only_block_changed(old self, self, block_id) }
  claim if succeeds and was is some(block) {
    block_at(@town, block_id) is some(now)
      and now.layout == block.layout
      and now.sites == block.sites + [site]
  }

  (name, block) = @named_block(block_id)
  if not is_matching(site, @standards) { fail Refusal.stale_standard }
  if @open_shares(site, block_id, site.shares) != site.shares { fail Refusal.wrong_receiver }
  @town.set_block(block_id, block.with_site(site) else fail Refusal.no_room(name, block.room()))
}

pub fn Plan.remove_site(edit self, place: SitePlace) {
  spec was = block_at(old @town, place.block)
  claim succeeds == (was is some(block) and place.index < block.sites.size)
  claim if fails {
    identical(self, old self)
  } else {
    only_block_changed(old self, self, place.block)
  }

  claim if succeeds and was is some(block) {
    block_at(@town, place.block) is some(now)
      and now.layout == block.layout
      and now.sites == block.sites.without(place.index)
  }

  (_, block) = @named_block(place.block)
  if place.index >= block.sites.size { fail Refusal.gone }
  @town.set_block(place.block, block.without_site(place.index))
}

// Replaces all of a site's shares.
pub fn Plan.set_shares(edit self, place: SitePlace, shares: [Share]) {
  spec was = block_at(old @town, place.block)
  claim succeeds
    == (was is some(block)
      and block.sites.get(place.index) is some(site)
      and can_give(site.capacity, shares)
      and every share in shares {
        is_open(site.route(place.block, share), old @town, @standards)
      })

  // The site has just these shares, and no other site's are touched.
  claim if succeeds and was is some(block) {
    block_at(@town, place.block) is some(now)
      and now.layout == block.layout
      and now.sites.size == block.sites.size
      and now.sites[place.index].shares == shares
      and are_alike(now.sites[place.index], block.sites[place.index])
      and every index, site in block.sites { index == place.index or now.sites[index] == site }
  }

  // Sharing changes nobody's land, homes or residents.
  claim if was is some(block) {
    block_at(@town, place.block) is some(now)
      and (now.land(), now.homes(), now.residents())
        == (block.land(), block.homes(), block.residents())
  }

  claim if fails {
    identical(self, old self)
  } else {
    only_block_changed(old self, self, place.block)
  }

  (_, block) = @named_block(place.block)
  site = block.sites.get(place.index) else fail Refusal.gone
  if shares.sum(share => share.places) > site.capacity {
    fail overshared(@town, place.block, site.name, shares)
  }

  if not can_give(site.capacity, shares) or @open_shares(site, place.block, shares) != shares {
    fail Refusal.wrong_receiver
  }

  @town.set_block(place.block, block.with_shares(place.index, shares))
}

// The new site may be in another block. It takes over the old one's shares, if it counts toward the
// same standard, apart from any with what's now its catchment. Returns where it is.
pub fn Plan.replace_site(edit self, place: SitePlace, block_id: Id, site: Site) -> SitePlace {
  claim if fails { identical(self, old self) }

  // A site that stays in its block keeps its place there, and so does every other.
  claim if succeeds and block_id == place.block {
    result == place
      and only_block_changed(old self, self, block_id)
      and block_at(old @town, block_id) is some(block)
      and block_at(@town, block_id) is some(now)
      and now.layout == block.layout
      and now.sites.size == block.sites.size
      and are_alike(now.sites[place.index], site)
      and every index, other in block.sites { index == place.index or now.sites[index] == other }
  }

  // One that moves leaves its old block, and goes last in the new one.
  claim if succeeds and block_id != place.block {
    block_at(old @town, place.block) is some(left)
      and block_at(old @town, block_id) is some(joined)
      and block_at(@town, place.block) is some(now_left)
      and block_at(@town, block_id) is some(now_joined)
      and now_left.sites == left.sites.without(place.index)
      and now_joined.sites.size == joined.sites.size + 1
      and now_joined.sites[..joined.sites.size] == joined.sites
      and (result.block, result.index) == (block_id, joined.sites.size)
      and are_alike(now_joined.sites[result.index], site)
  }

  (name, block) = @named_block(place.block)
  was = block.sites.get(place.index) else fail Refusal.gone
  shares = if site.standard == was.standard { @open_shares(site, block_id, was.shares) } else { [] }
  if not can_give(site.capacity, shares) { fail overshared(@town, place.block, was.name, shares) }

  if block_id == place.block {
    if not is_matching(site, @standards) { fail Refusal.stale_standard }
    edited = block.with_site_at(place.index, Site { ..site, shares })
      else fail Refusal.no_room(name, block.room() + was.land)
    @town.set_block(block_id, edited)
    return place
  }

  (_, joined) = @named_block(block_id)
  var changed = self
  changed.remove_site(place)
  changed.add_site(block_id, Site { ..site, shares })
  self = changed
  SitePlace { block: block_id, index: joined.sites.size }
}

// Adds a standard, or replaces the one with its id. Its reserved sites take its new size, and any
// that no longer fit are released. Returns how many were. A change of level ends its shares.
pub fn Plan.set_standard(edit self, standard: Standard) -> Int {
  claim if fails { identical(self, old self) } else { @standards.has(standard) }

  // No facility is lost, and nor is any other standard's site.
  claim every site: Site {
    site.is_reserved_for(standard.id) or sites_like(@town, site) == sites_like(old @town, site)
  }

  // Nor does any move to another block, where it could be credited to another area.
  claim every id: Id {
    every site: Site {
      site.is_reserved_for(standard.id)
        or sites_like_in(@town, id, site) == sites_like_in(old @town, id, site)
    }
  }

  var town = @town, standards = @standards
  match standards.find_where(other => other.id == standard.id) {
    some(index) => standards[index] = standard
    none => standards.push(standard)
  }

  end_stranded_shares(edit town, standards)
  refuse_oversharing(town, standard)
  released = town.resize_reserved(standard.reserved_site())
  self = Plan { town, standards }
  released
}

// A site that the standard would release takes its shares with it, and so isn't in the way.
fn refuse_oversharing(town: Area, standard: Standard) {
  for area in town.areas_at(:block) {
    block = area.block else panic("it's at the lowest level")
    for site in block.staying_as(standard.reserved_site()) {
      if site.given() > standard.serves { fail overshared(town, area.id, site.name, site.shares) }
    }
  }
}

// Its reserved sites are released. Its facilities still stand on their land, but aren't credited.
pub fn Plan.remove_standard(edit self, id: Id) {
  @standards.remove(@standards.find_where(standard => standard.id == id) else fail Refusal.gone)
  @town.forget_standard(id)
  end_stranded_shares(edit @town, @standards)
}
