// A slow model of a plan's edits, which calls none of the code that makes them. The town is a flat
// list, in which each area is followed by all that it holds.
import ./area { Area }
import ./block { Id, Layout, Share, Site }
import ./level { Level }
import ./plan { Plan, SitePlace }
import ./standard { Standard }

// An area that the last edit made has no id, since the plan may give it any that's free.
pub data Entry {
  id: Id? = none,
  name: Text,
  level: Level,
  layout: Layout? = none,
  sites: List<Site> = [],
}

// An edit that isn't fair sets `is_refused`, and the rest of the model then means nothing.
pub data Model { entries: List<Entry>, standards: List<Standard>, is_refused: Bool = false }

// Unless a row `says_if_built`, its layout's `is_built` means nothing.
pub data PastedRow { names: List<Text>, layout: Layout, says_if_built: Bool }

// The only other space that the models meet is the no-break one.
pub fn as_it_looks(name: Str) -> Text { name.replace("\u{a0}", " ").words().list().join(" ") }

pub fn compared(name: Str) -> Text { as_it_looks(name).lower_ascii() }

pub fn Model.of(plan: Plan) -> Model {
  Model { entries: entries_of(plan.town), standards: plan.standards }
}

fn entries_of(area: Area) -> List<Entry> {
  Area { id, name, level, block, parts } = area
  own = Entry { id, name, level, layout: block?.layout, sites: block?.sites else [] }
  [own] + parts.flat_map(part => entries_of(part))
}

fn Model.refuse(edit self) { @is_refused = true }

fn Model.position(self, id: Id) -> Int? { @entries.find_where(entry => entry.id == id) }

// The position after the last thing that the area at `start` holds.
fn Model.end_of(self, start: Int) -> Int {
  var end = start + 1
  while end < @entries.size and Int(@entries[end].level) > Int(@entries[start].level) { end += 1 }
  end
}

fn Model.parts_of(self, start: Int) -> List<Int> {
  List.filled_by(@end_of(start), at => Int(at)).filter(at => {
    at > start and Int(@entries[at].level) == Int(@entries[start].level) + 1
  })
}

fn Entry.is_overfull(self) -> Bool {
  layout = @layout else return not @sites.is_empty()
  standing = if layout.is_built { layout.planned_housing } else { 0 }
  layout.roads + standing + @sites.sum(site => site.land) > layout.size
}

pub fn Model.add(edit self, added: [Entry], parent: Id, before: Id? = none) {
  start = @position(parent) else return @refuse()
  if Int(added[0].level) != Int(@entries[start].level) + 1 { return @refuse() }
  at = @parts_of(start).first_where(part => @entries[part].id == before) else @end_of(start)
  @entries = @entries[..at] + added + @entries[at..]
}

fn Model.end_shares(edit self, ends: fn(Int, Site, Share) -> Bool) {
  for at in 0..@entries.size {
    @entries[at].sites = @entries[at].sites.map(site => {
      Site { ..site, shares: site.shares.filter(share => not ends(at, site, share)) }
    })
  }
}

// The area at `outer` is the one at `inner`, or holds it.
fn Model.holds(self, outer: Int?, inner: Int) -> Bool {
  outer is some(start) and start <= inner < @end_of(start)
}

pub fn Model.remove(edit self, id: Id) {
  @take_out(id)
  left = copy self
  @end_shares((_, _, share) => left.position(share.to) is none)
}

fn Model.take_out(edit self, id: Id) {
  start = @position(id) else return @refuse()
  if start == 0 { return @refuse() }
  @entries.remove_range(start, @end_of(start))
}

pub fn Model.move(edit self, id: Id, parent: Id, before: Id? = none) {
  start = @position(id) else return @refuse()
  moved: List<Entry> = @entries[start..@end_of(start)]
  @take_out(id)
  @add(moved, parent, before)
  now = copy self
  @end_shares((at, _, share) => now.holds(now.position(share.to), at))
}

// Returns the new area's position.
pub fn Model.duplicate(edit self, id: Id) -> Int {
  start = @position(id) else 0
  if start == 0 {
    @refuse()
    return 0
  }

  end = @end_of(start)
  var added: List<Entry> = @entries[start..end]
  for edit entry in added {
    entry.id = none
    entry.sites.retain(site => site.status == :reserved or site.standard is none)
    for edit site in entry.sites { site.shares = [] }
  }

  parent = @entries[..start].find_last_where(entry => Int(entry.level) < Int(added[0].level))
  siblings = @parts_of(parent else panic("the town is above it")).map(at => @entries[at].name)
  endings = [" copy"] + List.filled_by(siblings.size, at => " copy {at + 2}")
  added[0].name = endings.map(ending => added[0].name + ending).first_where(name => {
    not siblings.any(sibling => compared(sibling) == compared(name))
  }) else panic("there are more names than siblings")

  @entries = @entries[..end] + added + @entries[end..]
  end
}

pub fn Model.rename(edit self, id: Id, name: Str) {
  @entries[@position(id) else return].name = name
}

pub fn Model.set_layout(edit self, id: Id, layout: Layout) {
  at = @position(id) else return @refuse()
  @entries[at].layout = layout
  if @entries[at].level != :block or @entries[at].is_overfull() { @refuse() }
}

pub fn Model.add_site(edit self, block: Id, site: Site) {
  at = @position(block) else return @refuse()
  standard = @standards.first_where(other => other.id == site.standard)
  if standard is none and (site.standard is not none or site.status == :reserved) { @refuse() }
  if site.status == :reserved and standard?.reserved_site() != (Site { ..site, shares: [] }) {
    @refuse()
  }

  @entries[at].sites.push(site)
  if @entries[at].is_overfull() { @refuse() }
}

pub fn Model.remove_site(edit self, place: SitePlace) {
  at = @position(place.block) else return @refuse()
  if place.index >= @entries[at].sites.size { return @refuse() }
  @entries[at].sites.remove(place.index)
}

pub fn Model.set_shares(edit self, place: SitePlace, shares: [Share]) {
  at = @position(place.block) else return @refuse()
  site = copy (@entries[at].sites.get(place.index) else return @refuse())
  level = @standards.first_where(standard => standard.id == site.standard)?.level
  for share in shares {
    to = @position(share.to) else return @refuse()
    if @entries[to].level != level or @holds(to, at) { return @refuse() }
  }

  if Set.of(shares.map(share => share.to)).size < shares.size { return @refuse() }
  if shares.sum(share => share.places) > site.capacity { return @refuse() }
  @entries[at].sites[place.index] = Site { ..site, shares }
}

pub fn Model.replace_site(edit self, place: SitePlace, block: Id, site: Site) {
  (from, to) =
    (@position(place.block) else return @refuse(), @position(block) else return @refuse())
  was = copy (@entries[from].sites.get(place.index) else return @refuse())
  shares = was.shares.filter(share => {
    was.standard == site.standard and not @holds(@position(share.to), to)
  })

  if shares.sum(share => share.places) > site.capacity { return @refuse() }
  @remove_site(place)
  @add_site(block, Site { ..site, shares })
  if to == from and @entries[to].sites.pop() is some(added) {
    @entries[to].sites.insert(place.index, added)
  }
}

// Returns how many reserved sites were released.
pub fn Model.set_standard(edit self, standard: Standard) -> Int {
  if @standards.any(other => other.id == standard.id and other.level != standard.level) {
    @end_shares((_, site, _) => site.standard == standard.id)
  }

  @standards = @standards.map(other => if other.id == standard.id { standard } else { other })
  if not @standards.has(standard) { @standards.push(standard) }

  Standard { id, name, serves, land, .. } = standard
  var released = 0, is_overshared = false
  for edit entry in @entries {
    own = entry.sites.filter(site => site.status == :reserved and site.standard == id)
    entry.sites.retain(site => not own.has(site))
    first = entry.sites.size
    for site in own { entry.sites.push(Site { ..site, name, land }) }

    while entry.is_overfull() {
      unshared = entry.sites[first..].find_last_where(site => site.shares.is_empty())
      entry.sites.remove(if unshared is some(at) { first + at } else { entry.sites.size - 1 })
      released += 1
    }

    for edit site in entry.sites[first..] {
      if site.shares.sum(share => share.places) > serves {
        is_overshared = true
      } else {
        site = Site { ..site, capacity: serves }
      }
    }
  }

  if is_overshared { @refuse() }
  released
}

pub fn Model.remove_standard(edit self, id: Id) {
  if @standards.all(standard => standard.id != id) { return @refuse() }
  @standards.retain(standard => standard.id != id)
  for edit entry in @entries {
    entry.sites = entry.sites.filter_map(site => {
      if site.standard != id { return site }
      if site.status == :existing { Site { ..site, standard: none, shares: [] } } else { none }
    })
  }
}

// Each block's id, with the names of its sector, its neighborhood and itself as compared.
fn Model.addresses(self) -> List<(Id, List<Text>)> {
  var found = List<(Id, List<Text>)>(), names = List<Text>()
  for entry in @entries {
    names.truncate(Int(entry.level))
    names.push(compared(entry.name))
    if entry.level == :block {
      found.push((entry.id else panic("it was there"), names[1..]))
    }
  }

  found
}

// Pairs the number of each row that would add a block with each block of that name that no row is
// for.
pub fn Model.namesakes(self, rows: [PastedRow]) -> List<(Int, Id)> {
  known = @addresses()
  pasted = rows.map(row => row.names.map(compared))
  var pairs = List<(Int, Id)>()
  for at, names in pasted {
    if known.any(((_, address)) => address == names) { continue }
    for (id, address) in known {
      if address[2] == names[2] and not pasted.has(address) { pairs.push((at + 1, id)) }
    }
  }

  pairs
}

// Returns how many of the rows were for new blocks.
pub fn Model.paste(edit self, rows: [PastedRow]) -> Int {
  addresses = Set.of(rows.map(row => row.names.map(compared)))
  if rows.is_empty() or addresses.size < rows.size { @refuse() }

  var added = 0
  for row in rows {
    var at = 0
    for name in row.names { at = @part_named(at, name) }
    if @entries[at].layout is none { added += 1 }
    was_built = @entries[at].layout?.is_built == true
    @entries[at].layout = if row.says_if_built {
      row.layout
    } else {
      Layout { ..row.layout, is_built: was_built }
    }

    if @entries[at].is_overfull() { @refuse() }
  }

  added
}

// The part is made if it's new. A name that fits several doesn't say which is meant.
fn Model.part_named(edit self, parent: Int, name: Str) -> Int {
  known = @parts_of(parent).filter(at => compared(@entries[at].name) == compared(name))
  if known.size > 1 { @refuse() }
  if known.first() is some(at) { return at }
  end = @end_of(parent)
  @entries.insert(end, Entry { name, level: Level.all[Int(@entries[parent].level) + 1] })
  end
}
