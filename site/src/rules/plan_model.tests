// A slow model of a plan's edits, which calls none of the code that makes them. The town is a flat
// list, in which each area is followed by all that it holds.
import ./area { Area, Level }
import ./block { Id, Layout, Site }
import ./plan { Plan, SitePlace }
import ./standard { Standard }

// An area that the last edit made has no id, since the plan may give it any that's free.
pub data Entry {
  id: Id? = none,
  name: Text,
  level: Level,
  layout: Layout? = none,
  sites: List<Site> = [],
}

// An edit that isn't fair sets `is_refused`, and the rest of the model then means nothing.
pub data Model { entries: List<Entry>, standards: List<Standard>, is_refused: Bool = false }

// Unless a row `says_if_built`, its layout's `is_built` means nothing.
pub data PastedRow { names: List<Text>, layout: Layout, says_if_built: Bool }

pub fn Model.of(plan: Plan) -> Model {
  Model { entries: entries_of(plan.town), standards: plan.standards }
}

fn entries_of(area: Area) -> List<Entry> {
  Area { id, name, level, block, parts } = area
  own = Entry { id, name, level, layout: block?.layout, sites: block?.sites else [] }
  [own] + parts.flat_map(part => entries_of(part))
}

fn Model.refuse(edit self) { @is_refused = true }

fn Model.position(self, id: Id) -> Int? { @entries.find_where(entry => entry.id == id) }

// The position after the last thing that the area at `start` holds.
fn Model.end_of(self, start: Int) -> Int {
  var end = start + 1
  while end < @entries.size and Int(@entries[end].level) > Int(@entries[start].level) { end += 1 }
  end
}

fn Model.parts_of(self, start: Int) -> List<Int> {
  List.filled_by(@end_of(start), at => Int(at)).filter(at => {
    at > start and Int(@entries[at].level) == Int(@entries[start].level) + 1
  })
}

fn Entry.is_overfull(self) -> Bool {
  layout = @layout else return not @sites.is_empty()
  standing = if layout.is_built { layout.planned_housing } else { 0 }
  layout.roads + standing + @sites.sum(site => site.land) > layout.size
}

pub fn Model.add(edit self, added: [Entry], parent: Id, before: Id? = none) {
  start = @position(parent) else return @refuse()
  if Int(added[0].level) != Int(@entries[start].level) + 1 { return @refuse() }
  at = @parts_of(start).first_where(part => @entries[part].id == before) else @end_of(start)
  @entries = @entries[..at] + added + @entries[at..]
}

pub fn Model.remove(edit self, id: Id) {
  start = @position(id) else return @refuse()
  if start == 0 { return @refuse() }
  @entries.remove_range(start, @end_of(start))
}

pub fn Model.move(edit self, id: Id, parent: Id, before: Id? = none) {
  start = @position(id) else return @refuse()
  moved: List<Entry> = @entries[start..@end_of(start)]
  @remove(id)
  @add(moved, parent, before)
}

pub fn Model.rename(edit self, id: Id, name: Str) {
  @entries[@position(id) else return].name = name
}

pub fn Model.set_layout(edit self, id: Id, layout: Layout) {
  at = @position(id) else return @refuse()
  @entries[at].layout = layout
  if @entries[at].level != :block or @entries[at].is_overfull() { @refuse() }
}

pub fn Model.add_site(edit self, block: Id, site: Site) {
  at = @position(block) else return @refuse()
  standard = @standards.first_where(other => other.id == site.standard)
  if standard is none and (site.standard is not none or site.status == :reserved) { @refuse() }
  if site.status == :reserved and standard?.reserved_site() != site { @refuse() }
  @entries[at].sites.push(site)
  if @entries[at].is_overfull() { @refuse() }
}

pub fn Model.remove_site(edit self, place: SitePlace) {
  at = @position(place.block) else return @refuse()
  if place.index >= @entries[at].sites.size { return @refuse() }
  @entries[at].sites.remove(place.index)
}

// Returns how many reserved sites were released.
pub fn Model.set_standard(edit self, standard: Standard) -> Int {
  @standards = @standards.map(other => if other.id == standard.id { standard } else { other })
  if not @standards.has(standard) { @standards.push(standard) }

  Standard { id, name, serves, land, .. } = standard
  var released = 0
  for edit entry in @entries {
    count = entry.sites.size
    entry.sites.retain(site => site.status == :existing or site.standard != id)
    while entry.sites.size < count {
      entry.sites.push(Site { name, status: :reserved, standard: id, capacity: serves, land })
    }

    while entry.is_overfull() {
      _ = entry.sites.pop()
      released += 1
    }
  }

  released
}

pub fn Model.remove_standard(edit self, id: Id) {
  if @standards.all(standard => standard.id != id) { return @refuse() }
  @standards.retain(standard => standard.id != id)
  for edit entry in @entries {
    entry.sites = entry.sites.filter_map(site => {
      if site.standard != id { return site }
      if site.status == :existing { Site { ..site, standard: none } } else { none }
    })
  }
}

// Each block's id, with the names of its sector, its neighborhood and itself in lower case.
fn Model.addresses(self) -> List<(Id, List<Text>)> {
  var found = List<(Id, List<Text>)>(), names = List<Text>()
  for entry in @entries {
    names.truncate(Int(entry.level))
    names.push(entry.name.lower_ascii())
    if entry.level == :block {
      found.push((entry.id else panic("it was there"), names[1..]))
    }
  }

  found
}

// Pairs the number of each row that would add a block with each block of that name that no row is
// for.
pub fn Model.namesakes(self, rows: [PastedRow]) -> List<(Int, Id)> {
  known = @addresses()
  pasted = rows.map(row => row.names.map(name => name.lower_ascii()))
  var pairs = List<(Int, Id)>()
  for at, names in pasted {
    if known.any(((_, address)) => address == names) { continue }
    for (id, address) in known {
      if address[2] == names[2] and not pasted.has(address) { pairs.push((at + 1, id)) }
    }
  }

  pairs
}

// Returns how many of the rows were for new blocks.
pub fn Model.paste(edit self, rows: [PastedRow]) -> Int {
  addresses = Set.of(rows.map(row => row.names.join("/").lower_ascii()))
  if rows.is_empty() or addresses.size < rows.size { @refuse() }

  var added = 0
  for row in rows {
    var at = 0
    for name in row.names { at = @part_named(at, name) }
    if @entries[at].layout is none { added += 1 }
    was_built = @entries[at].layout?.is_built == true
    @entries[at].layout = if row.says_if_built {
      row.layout
    } else {
      Layout { ..row.layout, is_built: was_built }
    }

    if @entries[at].is_overfull() { @refuse() }
  }

  added
}

// The part is made if it's new. A name that fits several doesn't say which is meant.
fn Model.part_named(edit self, parent: Int, name: Str) -> Int {
  known = @parts_of(parent).filter(at => @entries[at].name.equals_no_case_ascii(name))
  if known.size > 1 { @refuse() }
  if known.first() is some(at) { return at }
  end = @end_of(parent)
  @entries.insert(end, Entry { name, level: Level.all[Int(@entries[parent].level) + 1] })
  end
}
