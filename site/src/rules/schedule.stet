// An area's land schedule. The screen, the printout and the spreadsheet all show these same tables.
import csv
import ./area { Area, all_sites, all_transfers, areas_in, total }
import ./block { Id, Site, Status, Transfer }
import ./figures { grouped, hectares }
import ./plan { PlacedSite, Plan, sites_in }
import ./proofs/sums { sum_of_pieces }
import ./provision {
  land_to_find, people_in, provision_for, shortage, sites_lacking, sites_to_find,
}
import ./sharing { PlacedShare, all_shares }
import ./standard { Standard }

part proofs/schedule

pub type Cell = words(Text) | count(Int) | land(Int) | blank

// A line that `is_total` adds up other lines. `depth` is how far it's indented.
pub data Line { cells: List<Cell>, depth: Int = 0, is_total: Bool = false }

// The first `word_columns` hold words, and the rest hold figures.
pub data Table {
  key title: Text,
  headings: List<Text>,
  word_columns: Int,
  lines: List<Line>,
  when_empty: Text = "",
}

pub fn schedule_for(plan: Plan, area: Area) -> List<Table> {
  claim 4 <= result.size <= 5 and result[0].lines.size > 0 and result[1].lines.size > 0
  spec transfers = all_transfers(plan.town)
  spec whole_area = result[0].lines[0]
  spec all_amenities = result[1].lines[result[1].lines.size - 1]
  claim is_land_line(whole_area, area)

  // Each area, standard, shortage and site has its line, with the plan's figures.
  spec listed = areas_in(area).flat_map(inner => unmet(inner, plan.standards, transfers))
  claim result[0].lines.size == areas_in(area).size and result[1].lines.size > plan.standards.size
  claim result[2].lines.size == listed.size and result[3].lines.size == all_sites(area).size
  claim every index, inner in areas_in(area) { is_land_line(result[0].lines[index], inner) }
  claim every index, standard in plan.standards {
    is_standard_line(result[1].lines[index], area, standard, transfers)
  }

  claim every index, short in listed {
    is_shortfall_line(result[2].lines[index], short.0, short.1, transfers)
  }

  claim every index, site in all_sites(area) { is_site_line(result[3].lines[index], site) }

  // Three tables give the amenities' land, and they agree.
  claim figure(all_amenities, 3) == figure(whole_area, 4)
  claim column_sum(result[3].lines, 5) == figure(whole_area, 4)

  // Two give the sites and land to find, and both are the headline figures.
  spec sites = plan.standards.sum(standard => sites_lacking(area, standard, transfers))
  spec land =
    plan.standards.sum(standard => sites_lacking(area, standard, transfers) * standard.land)
  claim figure(all_amenities, 4) == sites and column_sum(result[2].lines, 4) == sites
  claim figure(all_amenities, 5) == land and column_sum(result[2].lines, 5) == land

  (gathered, shares) = (plan.town.transfers(), all_shares(plan))
  proof the_sites_take_the_amenity_land(area)
  var tables: List<Table> = [
    land_use(area),
    amenity_land(plan, area, gathered),
    shortfalls(plan, area, gathered),
    site_list(plan, area, shares),
  ]
  if shared_places(plan, area, shares) is some(table) { tables.push(table) }
  tables
}

// Columns count from 0, and a cell that has no figure counts as 0.
spec fn figure(line: Line, column: Int) -> Int {
  match line.cells.get(column) {
    some(:count(number)) | some(:land(number)) => number
    else => 0
  }
}

// What a column comes to, without the lines that are themselves totals.
spec fn column_sum(lines: [Line], column: Int) -> Int {
  lines.sum(line => if line.is_total { 0 } else { figure(line, column) })
}

// The figures under Land use, from Housing in column 2 to Residents in column 8.
spec fn land_use_figure(area: Area, column: Int) -> Int {
  match column {
    2 => total(area, block => block.land().housing)
    3 => total(area, block => block.layout.roads)
    4 => total(area, block => block.sites.sum(site => site.land))
    5 => total(area, block => block.land().unassigned)
    6 => total(area, block => block.layout.size)
    7 => total(area, block => block.homes())
    else => total(area, block => block.residents())
  }
}

spec fn is_land_line(line: Line, area: Area) -> Bool {
  line.is_total == (area.block is none)
    and line.cells.get(0) == Cell.words(area.name)
    and (every column in 2..=8 { figure(line, column) == land_use_figure(area, column) })
    and figure(line, 2) + figure(line, 3) + figure(line, 4) + figure(line, 5) == figure(line, 6)
}

fn land_line(area: Area, depth: Int) -> Line {
  claim is_land_line(result, area)

  land = area.land()
  cells: List<Cell> = [
    :words(area.name), :words(area.level.label), :land(land.housing), :land(land.roads),
    :land(land.amenities), :land(land.unassigned), :land(land.size), :count(area.homes()),
    :count(area.residents()),
  ]
  Line { cells, depth, is_total: area.level != :block }
}

fn land_use(area: Area) -> Table {
  // Each area has a line, with the totals of its blocks, and its four uses come to its size.
  claim result.lines.size == areas_in(area).size
  claim every index, inner in areas_in(area) { is_land_line(result.lines[index], inner) }

  // Down each column, the blocks' lines come to the first line.
  claim every column in 2..=8 {
    column_sum(result.lines, column) == figure(result.lines[0], column)
  }

  lines = area.outline().map(inner => land_line(inner, Int(inner.level) - Int(area.level)))
  proof the_blocks_come_to_the_first_line(lines, area)
  headings: List<Text> = [
    "Area", "Level", "Housing", "Roads", "Amenities", "Unassigned", "Size", "Homes", "Residents",
  ]
  Table { title: "Land use", headings, word_columns: 2, lines }
}

spec fn land_held(sites: [Site], status: Status) -> Int {
  sites.sum(site => if site.status == status { site.land } else { 0 })
}

// Under Amenity land, columns 1 to 3 have what's held, and 4 and 5 have what's still to find.
spec fn is_amenity_line(
  line: Line,
  sites: [Site],
  area: Area,
  standards: [Standard],
  transfers: [Transfer],
) -> Bool {
  figure(line, 1) == land_held(sites, :existing)
    and figure(line, 2) == land_held(sites, :reserved)
    and figure(line, 3) == sites.sum(site => site.land)
    and figure(line, 4) == standards.sum(standard => sites_lacking(area, standard, transfers))
    and figure(line, 5)
      == standards.sum(standard => sites_lacking(area, standard, transfers) * standard.land)
}

spec fn is_standard_line(
  line: Line,
  area: Area,
  standard: Standard,
  transfers: [Transfer],
) -> Bool {
  sites = all_sites(area).filter(site => site.standard == standard.id)
  line.cells.get(0) == Cell.words(standard.name)
    and is_amenity_line(line, sites, area, [standard], transfers)
}

fn amenity_line(
  name: Str,
  sites: [Site],
  area: Area,
  standards: [Standard],
  transfers: [Transfer],
) -> Line {
  claim is_amenity_line(result, sites, area, standards, transfers)
  claim result.cells.get(0) == Cell.words(name) and not result.is_total
  claim figure(result, 1) + figure(result, 2) == figure(result, 3)

  existing = sites.filter(site => site.status == :existing).sum(site => site.land)
  reserved = sites.filter(site => site.status == :reserved).sum(site => site.land)
  held: List<Cell> = [:words(name), :land(existing), :land(reserved), :land(existing + reserved)]
  Line { cells: held + to_find(area, standards, transfers) }
}

fn amenity_land(plan: Plan, area: Area, transfers: [Transfer]) -> Table {
  // Each standard has a line for its own sites, and the last line is for all of them.
  claim result.lines.size > plan.standards.size
  claim every index, standard in plan.standards {
    is_standard_line(result.lines[index], area, standard, transfers)
  }

  claim result.lines.last() is some(all)
    and all.is_total
    and is_amenity_line(all, all_sites(area), area, plan.standards, transfers)

  // It adds up, across and down.
  claim every line in result.lines { figure(line, 1) + figure(line, 2) == figure(line, 3) }
  claim every column in 1..=5 {
    column_sum(result.lines, column) == figure(result.lines[result.lines.size - 1], column)
  }

  sites = area.sites()
  var lines = plan.standards.map(standard => {
    amenity_line(
      standard.name,
      sites.filter(site => site.standard == standard.id),
      area,
      [standard],
      transfers,
    )
  })

  others = sites.filter(site => not plan.standards.any(standard => standard.id == site.standard))
  proof the_standards_share_out_the_sites(lines, sites, area, plan, transfers)
  other = amenity_line("Other facilities", others, area, [], transfers)
  last = Line {
    ..amenity_line("All amenities", sites, area, plan.standards, transfers),
    is_total: true,
  }

  // The standards' lines and `other` come to `last`, and `other` is only left out when it's zero.
  prove is_amenity_line(last, sites, area, plan.standards, transfers)
  prove every column in 1..=5 {
    column_sum(lines, column) + figure(other, column) == figure(last, column)
  } by {
    cases column
  }

  prove every column in 1..=5 {
    if others.is_empty() { figure(other, column) == 0 }
  } by {
    cases column
  }

  if not others.is_empty() { lines.push(other) }
  prove every column in 1..=5 { column_sum(lines, column) == figure(last, column) }
  lines.push(last)

  headings: List<Text> = [
    "Amenity", "Existing", "Reserved", "Together", "Sites to find", "Land to find",
  ]
  Table { title: "Amenity land", headings, word_columns: 1, lines }
}

// These are blank, and not zero, for an amenity that a larger area has to find.
fn to_find(area: Area, standards: [Standard], transfers: [Transfer]) -> List<Cell> {
  if not standards.any(standard => standard.applies_to(area.level)) { return [:blank, :blank] }
  [
    :count(sites_to_find(area, standards, transfers)),
    :land(land_to_find(area, standards, transfers)),
  ]
}

// The standards that an area has to meet by itself, and doesn't.
spec fn unmet(catchment: Area, standards: [Standard], transfers: [Transfer]) -> [(Area, Standard)] {
  standards
    .filter(
      standard => standard.level == catchment.level and shortage(catchment, standard, transfers) > 0
    )
    .map(standard => (catchment, standard))
}

fn unmet_in(
  catchment: Area,
  standards: [Standard],
  transfers: [Transfer],
) -> List<(Area, Standard)> {
  claim result == unmet(catchment, standards, transfers)

  var found = List<(Area, Standard)>()
  for standard in standards {
    if standard.level != catchment.level { continue }
    if provision_for(catchment, standard, transfers).sites_short > 0 {
      found.push((copy catchment, standard))
    }
  }

  found
}

fn label(names: Map<Id, Text>, id: Id) -> Text {
  names.get(id) else panic("the area is in the plan")
}

spec fn is_shortfall_line(
  line: Line,
  catchment: Area,
  standard: Standard,
  transfers: [Transfer],
) -> Bool {
  not line.is_total
    and line.cells.get(1) == Cell.words(standard.name)
    and figure(line, 2) == people_in(catchment)
    and figure(line, 3) == shortage(catchment, standard, transfers)
    and figure(line, 4) == sites_lacking(catchment, standard, transfers)
    and figure(line, 5) == sites_lacking(catchment, standard, transfers) * standard.land
}

fn shortfall_line(name: Str, catchment: Area, standard: Standard, transfers: [Transfer]) -> Line {
  require catchment.level == standard.level
  claim is_shortfall_line(result, catchment, standard, transfers)

  found = provision_for(catchment, standard, transfers)
  cells: List<Cell> = [
    :words(name), :words(standard.name), :count(found.residents()), :count(found.unserved),
    :count(found.sites_short), :land(found.sites_short * standard.land),
  ]
  Line { cells }
}

fn shortfalls(plan: Plan, area: Area, transfers: [Transfer]) -> Table {
  // Each shortage has one line, and nothing else has any.
  spec listed = areas_in(area).flat_map(inner => unmet(inner, plan.standards, transfers))
  claim result.lines.size == listed.size
  claim every index, short in listed {
    is_shortfall_line(result.lines[index], short.0, short.1, transfers)
  }

  // The lines come to the area's sites and land to find.
  claim column_sum(result.lines, 4)
    == plan.standards.sum(standard => sites_lacking(area, standard, transfers))
  claim column_sum(result.lines, 5)
    == plan.standards.sum(standard => sites_lacking(area, standard, transfers) * standard.land)

  names = plan.town.full_names()
  shortages = area.outline().flat_map(inner => unmet_in(inner, plan.standards, transfers))
  lines = shortages.map(((catchment, standard)) => {
    shortfall_line(label(names, catchment.id), catchment, standard, transfers)
  })

  proof the_shortfalls_come_to_the_headline(lines, area, plan.standards, transfers)
  headings: List<Text> = [
    "Area", "Amenity", "Residents", "Unserved", "Sites to find", "Land to find",
  ]
  Table {
    title: "Still to find",
    headings,
    word_columns: 2,
    lines,
    when_empty: "Nothing is short at this level or below it.",
  }
}

spec fn is_site_line(line: Line, site: Site) -> Bool {
  not line.is_total and line.cells.get(0) == Cell.words(site.name) and figure(line, 5) == site.land
}

fn site_line(plan: Plan, placed: PlacedSite, shares: [PlacedShare], names: Map<Id, Text>) -> Line {
  claim is_site_line(result, placed.site)

  site = placed.site
  var cells: List<Cell> = [
    :words(site.name),
    :words(site.status.name),
    :words(label(names, placed.place.block)),
  ]
  match plan.catchment_of(placed) {
    some(catchment) => {
      others = shares.filter(share => share.source.place == placed.place).map(share => share.to)
      labels = ([catchment.id] + others).map(id => label(names, id))
      cells += [:words(labels.join(", ")), :count(site.capacity)]
    }
    none => cells += [:blank, :blank]
  }

  cells.push(:land(site.land))
  Line { cells }
}

fn site_list(plan: Plan, area: Area, shares: [PlacedShare]) -> Table {
  // Each site has one line.
  claim result.lines.size == all_sites(area).size
  claim every index, site in all_sites(area) { is_site_line(result.lines[index], site) }
  claim column_sum(result.lines, 5) == all_sites(area).sum(site => site.land)

  names = plan.town.full_names()
  lines = sites_in(area).map(placed => site_line(plan, placed, shares, names))
  headings: List<Text> = ["Site", "Status", "Block", "Serves", "Capacity", "Land"]
  Table {
    title: "Sites",
    headings,
    word_columns: 4,
    lines,
    when_empty: "No facility stands here, and no land is reserved.",
  }
}

// It's none if no share's site or receiving area is within the area.
fn shared_places(plan: Plan, area: Area, shares: [PlacedShare]) -> Table? {
  within = shares.filter(share => area.has(share.source.place.block) or area.has(share.to))
  if within.is_empty() { return none }

  names = plan.town.full_names()
  lines = within.map(share => {
    PlacedSite { place, site } = share.source
    cells: List<Cell> = [
      :words(site.name), :words(site.status.name), :words(label(names, place.block)),
      :words(label(names, share.from)), :words(label(names, share.to)), :count(share.places),
    ]
    Line { cells }
  })

  headings: List<Text> = ["Site", "Status", "Block", "From", "To", "Places"]
  Table { title: "Shared places", headings, word_columns: 5, lines }
}

// Two decimals are easier to read, but four are used throughout if any figure needs them.
pub fn places_needed(tables: [Table]) -> Int {
  cells = tables.flat_map(table => table.lines.flat_map(line => line.cells))
  if cells.any(cell => cell is :land(meters) and meters % 100 != 0) { 4 } else { 2 }
}

pub fn Cell.shown(self, places: Int) -> Text {
  match self {
    :words(text) => text
    :count(number) => grouped(number)
    :land(meters) => hectares(meters, least_places: places)
    :blank => "–"
  }
}

fn Cell.for_spreadsheet(self) -> Text {
  match self {
    :count(number) => "{number}"
    :blank => ""
    else => @shown(4)
  }
}

// `:words` keeps a spreadsheet from taking block 12/3 for a date. It's only used where there's that
// risk, because its mark shows, and it would put one on E1 too.
fn Cell.format(self) -> csv.ColumnFormat {
  if self is :words(text) and text.bytes.first() is some('0'..='9') { :words } else { :general }
}

fn csv_row(cells: [Cell]) -> Text {
  var out = csv.Writer.for_people(',', cells.map(cell => cell.format()))
  out.write_row(cells.map(cell => cell.for_spreadsheet()))
  out.take_text()
}

pub fn to_csv(area_name: Str, tables: [Table]) -> Text {
  // Without this mark, Excel garbles names that aren't in English letters.
  var text = "\u{feff}"
  text.add(csv_row([:words("Land schedule for {area_name}"), :words("Land is in hectares")]))
  for table in tables {
    text.add(csv_row([:blank]))
    text.add(csv_row([:words(table.title)]))
    text.add(csv_row(table.headings.map(heading => Cell.words(heading))))
    for line in table.lines { text.add(csv_row(line.cells)) }
  }

  text
}
