// What a planner types into a form, and how it's checked.
import unicode
import ./block { Density, Household, Id, Layout, People, Places, Share, Site }
import ./figures { grouped, hectares, read_count, read_hectares, read_scaled, tenths }
import ./land { Meters }
import ./level { Level }
import ./names { name_key }
import ./standard { Category, Served, SiteLand, Standard }

pub type Field = name | size | roads | housing | density | household | land | people | places | rows

// `row` says which it's in, where a form has several of one field.
pub data Mistake { field: Field, message: Text, row: Int = 0 }

pub fn read_name(text: Str) -> Text {
  name = unicode.trim(text)
  if name.is_empty() { fail Mistake { field: :name, message: "Give it a name." } }
  name
}

fn read_land(text: Str, field: Field, what: Str) -> Meters {
  Meters.of(read_hectares(text) else -1) else fail Mistake {
    field,
    message: "Give {what} in hectares, such as 2.5, with up to 4 decimals and at most 10,000.",
  }
}

fn read_people(text: Str) -> People {
  People.of(read_count(text) else -1) else fail Mistake {
    field: :people,
    message: "Give the population as a whole number, up to 10 crore.",
  }
}

// The defaults are a typical block, as a starting point.
pub data BlockEntry {
  name: Text = "",
  size: Text = "8",
  roads: Text = "1.6",
  housing: Text = "5.6",
  density: Text = "100",
  household: Text = "4.5",
  is_built: Bool = false,
}

pub fn BlockEntry.of(name: Str, layout: Layout) -> BlockEntry {
  BlockEntry {
    name,
    size: hectares(layout.size),
    roads: hectares(layout.roads),
    housing: hectares(layout.planned_housing),
    density: "{layout.density}",
    household: tenths(layout.household),
    is_built: layout.is_built,
  }
}

pub fn BlockEntry.layout(self) -> Layout {
  size = read_land(@size, :size, "the size")
  if size == 0 {
    fail Mistake { field: :size, message: "A block needs some land." }
  }

  roads = read_land(@roads, :roads, "the roads")
  planned_housing = read_land(@housing, :housing, "the housing")
  if roads + planned_housing > size {
    excess = hectares(roads + planned_housing - size)
    fail Mistake {
      field: :housing,
      message: "Roads and housing come to {excess} ha more than the size.",
    }
  }

  density = Density.of(read_count(@density) else -1) else fail Mistake {
    field: :density,
    message: "Homes per hectare is a whole number, up to 2,000.",
  }

  household = Household.of(read_scaled(@household, 1) else -1) else fail Mistake {
    field: :household,
    message: "People per home is from 1 to 20, with one decimal at most.",
  }

  Layout { size, roads, planned_housing, density, household, is_built: @is_built }
}

pub data FacilityEntry { name: Text = "", standard: Id?, land: Text = "", capacity: Text = "" }

pub fn FacilityEntry.of(site: Site) -> FacilityEntry {
  FacilityEntry {
    name: site.name,
    standard: site.standard,
    land: hectares(site.land),
    capacity: grouped(site.capacity),
  }
}

// Its land may be zero, as for a clinic in a rented room.
pub fn FacilityEntry.site(self) -> Site {
  name = read_name(@name)
  land = read_land(@land, :land, "its land")

  // With no standard the field is hidden, so it can't be put right, but a figure in it is kept.
  capacity: People = read_people(@capacity) catch mistake {
    if @standard is not none { fail mistake }
    0
  }

  Site { name, status: :existing, standard: @standard, capacity, land }
}

pub data ShareEntry { to: Id, places: Text = "" }

pub fn ShareEntry.of(share: Share) -> ShareEntry {
  ShareEntry { to: share.to, places: grouped(share.places) }
}

pub fn read_shares(entries: [ShareEntry], capacity: People) -> List<Share> {
  var shares = List<Share>()
  for row, entry in entries {
    places = read_count(entry.places) else 0
    if not (1 <= places <= capacity) {
      message = "A share is a whole number of places, from 1 to {grouped(capacity)}."
      fail Mistake { field: :places, message, row }
    }

    shares.push(Share { to: entry.to, places: Places(places) })
  }

  shares
}

pub data StandardEntry {
  name: Text = "",
  category: Category = :school,
  level: Level = :neighborhood,
  serves: Text = "",
  land: Text = "",
}

pub fn StandardEntry.of(standard: Standard) -> StandardEntry {
  StandardEntry {
    name: standard.name,
    category: standard.category,
    level: standard.level,
    serves: grouped(standard.serves),
    land: hectares(standard.land),
  }
}

pub fn StandardEntry.standard(self, id: Id, known: [Standard]) -> Standard {
  name = read_name(@name)
  if known.any(other => other.id != id and name_key(other.name) == name_key(name)) {
    fail Mistake { field: :name, message: "Another standard has that name." }
  }

  serves = Served.of(read_people(@serves))
    else fail Mistake { field: :people, message: "A site has to serve someone." }
  land = SiteLand.of(read_land(@land, :land, "its land"))
    else fail Mistake { field: :land, message: "A site needs some land." }
  Standard { id, name, category: @category, level: @level, serves, land }
}

test "a block's form reads back the layout that it was opened with" (layout: Layout) {
  expect BlockEntry.of("A1", layout).layout() == layout
}

test "a standard's form reads back the standard that it was opened with" (given: Standard) {
  standard = Standard { ..given, name: "School" }
  expect StandardEntry.of(standard).standard(standard.id, [standard]) == standard
}

test "a facility's form reads back the site that it was opened with" (given: Site) {
  site = Site { ..given, name: "Clinic", status: :existing, shares: [] }
  expect FacilityEntry.of(site).site() == site
}

test "a share's row reads back the share that it was opened with" (share: Share) {
  expect read_shares([ShareEntry.of(share)], share.places) == [share]
}

test "a mistake names its field" {
  expect read_name(" \u{a0} ") fails Mistake { field: :name, .. }
  expect BlockEntry { size: "0" }.layout() fails Mistake { field: :size, .. }
  expect BlockEntry { size: "10000.0001" }.layout() fails Mistake { field: :size, .. }
  expect BlockEntry { roads: "1,5" }.layout() fails Mistake { field: :roads, .. }
  expect BlockEntry { housing: "6.4001" }.layout() fails Mistake { field: :housing, .. }
  expect BlockEntry { density: "" }.layout() fails Mistake { field: :density, .. }
  expect BlockEntry { household: "4.55" }.layout() fails Mistake { field: :household, .. }
}
