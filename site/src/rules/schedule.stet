// An area's land schedule. The screen, the printout and the spreadsheet all show these same tables.
import csv
import ./area { Area }
import ./block { Site, Status }
import ./figures { grouped, hectares }
import ./land { Use }
import ./plan { Plan, sites_in }
import ./provision { land_to_find, provision_for, sites_to_find }
import ./standard { Standard }

pub type Cell = words(Text) | count(Int) | land(Int) | blank

// A line that `is_total` adds up other lines. `depth` is how far it's indented.
pub data Line { cells: List<Cell>, depth: Int = 0, is_total: Bool = false }

// The first `word_columns` hold words, and the rest hold figures.
pub data Table {
  key title: Text,
  headings: List<Text>,
  word_columns: Int,
  lines: List<Line>,
  when_empty: Text = "",
}

pub fn schedule_for(plan: Plan, area: Area) -> List<Table> {
  [land_use(area), amenity_land(plan, area), shortfalls(plan, area), site_list(plan, area)]
}

fn land_use(area: Area) -> Table {
  lines = area.outline().map(inner => {
    land = inner.land()
    var cells: List<Cell> = [:words(inner.name), :words(inner.level.label)]
    for use in Use.all { cells.push(:land(land.used_for(use))) }
    cells += [:land(land.size), :count(inner.homes()), :count(inner.residents())]
    Line { cells, depth: Int(inner.level) - Int(area.level), is_total: inner.level != :block }
  })

  headings: List<Text> = [
    "Area", "Level", "Housing", "Roads", "Amenities", "Unassigned", "Size", "Homes", "Residents",
  ]
  Table { title: "Land use", headings, word_columns: 2, lines }
}

fn amenity_land(plan: Plan, area: Area) -> Table {
  sites = sites_in(area).map(placed => placed.site)
  var lines = plan.standards.map(standard => {
    own = sites.filter(site => site.standard == standard.id)
    Line { cells: held_land(standard.name, own) + to_find(area, [standard]) }
  })

  others = sites.filter(site => site.standard is none)
  if not others.is_empty() {
    lines.push(Line { cells: held_land("Other facilities", others) + to_find(area, []) })
  }

  lines.push(Line {
    cells: held_land("All amenities", sites) + to_find(area, plan.standards),
    is_total: true,
  })

  headings: List<Text> = [
    "Amenity", "Existing", "Reserved", "Together", "Sites to find", "Land to find",
  ]
  Table { title: "Amenity land", headings, word_columns: 1, lines }
}

fn held_land(name: Str, sites: [Site]) -> List<Cell> {
  existing = sites.filter(site => site.status == :existing).sum(site => site.land)
  reserved = sites.filter(site => site.status == :reserved).sum(site => site.land)
  [:words(name), :land(existing), :land(reserved), :land(existing + reserved)]
}

// These are blank, and not zero, for an amenity that a larger area has to find.
fn to_find(area: Area, standards: [Standard]) -> List<Cell> {
  if not standards.any(standard => standard.applies_to(area.level)) { return [:blank, :blank] }
  [:count(sites_to_find(area, standards)), :land(land_to_find(area, standards))]
}

fn shortfalls(plan: Plan, area: Area) -> Table {
  names = plan.town.full_names()
  var lines = List<Line>()
  for catchment in area.outline() {
    for standard in plan.standards {
      if standard.level != catchment.level { continue }
      found = provision_for(catchment, standard)
      if found.sites_short == 0 { continue }
      var cells: List<Cell> = [
        :words(names.get(catchment.id) else catchment.name),
        :words(standard.name),
      ]
      cells += [:count(found.residents()), :count(found.unserved)]
      lines.push(Line { cells: cells + to_find(catchment, [standard]) })
    }
  }

  headings: List<Text> = [
    "Area", "Amenity", "Residents", "Unserved", "Sites to find", "Land to find",
  ]
  Table {
    title: "Still to find",
    headings,
    word_columns: 2,
    lines,
    when_empty: "Nothing is short at this level or below it.",
  }
}

fn site_list(plan: Plan, area: Area) -> Table {
  names = plan.town.full_names()
  lines = sites_in(area).map(placed => {
    site = placed.site
    var cells: List<Cell> = [
      :words(site.name),
      :words(site.status.name),
      :words(names.get(placed.place.block) else ""),
    ]
    match plan.catchment_of(placed) {
      some(served) =>
        cells += [:words(names.get(served.id) else served.name), :count(site.capacity)]
      none => cells += [:blank, :blank]
    }

    cells.push(:land(site.land))
    Line { cells }
  })

  headings: List<Text> = ["Site", "Status", "Block", "Serves", "Capacity", "Land"]
  Table {
    title: "Sites",
    headings,
    word_columns: 4,
    lines,
    when_empty: "No facility stands here, and no land is reserved.",
  }
}

// Two decimals are easier to read, but four are used throughout if any figure needs them.
pub fn places_needed(tables: [Table]) -> Int {
  cells = tables.flat_map(table => table.lines.flat_map(line => line.cells))
  if cells.any(cell => cell is :land(meters) and meters % 100 != 0) { 4 } else { 2 }
}

pub fn Cell.shown(self, places: Int) -> Text {
  match self {
    :words(text) => text
    :count(number) => grouped(number)
    :land(meters) => hectares(meters, least_places: places)
    :blank => "–"
  }
}

fn Cell.for_spreadsheet(self) -> Text {
  match self {
    :count(number) => "{number}"
    :blank => ""
    else => @shown(4)
  }
}

pub fn to_csv(area_name: Str, tables: [Table]) -> Text {
  var out = csv.Writer.for_people(',')
  out.write_row(["Land schedule for {area_name}", "Land is in hectares"])
  for table in tables {
    out.write_row([""])
    out.write_row([table.title])
    out.write_row(table.headings)
    for line in table.lines {
      out.write_row(line.cells.map(cell => cell.for_spreadsheet()))
    }
  }

  // Without this mark, Excel garbles names that aren't in English letters.
  "\u{feff}{out.take_text()}"
}
