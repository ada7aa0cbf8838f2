// Compares every cell of a schedule with what the slow model's flat list of blocks gives.
import random { Rng }
import ./block { Id }
import ./drawn_towns { draw_shares, drawn_plan }
import ./example { example_plan }
import ./plan_model { Entry, Model, as_it_looks }
import ./random_edits { Step, plan_after }
import ./shortfall_model { Row, rows_of, shortfall }
import ./siting { propose }

// `areas` and `town` are the whole town's. `own` and `rows` are for the area whose schedule it is.
data Scope {
  areas: List<Entry>,
  town: List<Row>,
  standards: List<Standard>,
  own: List<Entry>,
  rows: List<Row>,
}

fn Scope.of(plan: Plan, area: Area) -> Scope {
  Scope {
    areas: Model.of(plan).entries,
    town: rows_of(plan.town),
    standards: plan.standards,
    own: Model.of(plan).entries.filter(entry => area.has(entry.id else -1)),
    rows: rows_of(plan.town).filter(row => row.address.has(area.id)),
  }
}

fn Scope.rows_in(self, entry: Entry) -> List<Row> {
  @rows.filter(row => row.address[Int(entry.level)] == entry.id)
}

// The name at this place in the outline, and then those of the areas that hold it.
fn Scope.address(self, at: Int) -> List<Text> {
  Entry { name, level, .. } = @areas[at]
  parent = @areas[..at].find_last_where(entry => Int(entry.level) < Int(level)) else return [name]
  [name] + @address(parent)
}

fn Scope.full_name(self, id: Id?) -> Cell {
  at = @areas.find_where(entry => entry.id == id) else panic("it's in the town")
  all = List.filled_by(@areas.size, other => @address(other).map(as_it_looks))
  own = all[at]

  // It has to go as far as the first of its names that differs from each other address's.
  needed = all.filter_map(other => {
    var same = 0
    while same < own.size and other.get(same) == own[same] { same += 1 }
    if same < own.size { same + 1 } else { none }
  })

  typed = @address(at)
  outer = typed[1..(needed.max() else 1)]
  earlier = all[..at].count(other => other == own)
  brackets = if outer.is_empty() { "" } else { " ({outer.join(", ")})" }
  :words("{typed[0]}{brackets}{if earlier > 0 { " #{earlier + 1}" } else { "" }}")
}

fn Scope.land_use(self) -> List<Line> {
  @own.map(entry => {
    rows = @rows_in(entry)
    (size, roads) = (rows.sum(row => row.layout.size), rows.sum(row => row.layout.roads))
    housing = rows.sum(row => row.housing())
    amenities = rows.sum(row => row.sites.sum(site => site.land))
    Line {
      cells: [
        :words(entry.name),
        :words(entry.level.label),
        :land(housing),
        :land(roads),
        :land(amenities),
        :land(size - housing - roads - amenities),
        :land(size),
        :count(rows.sum(row => row.homes())),
        :count(rows.sum(row => row.residents())),
      ],
      depth: Int(entry.level) - Int(@own[0].level),
      is_total: entry.layout is none,
    }
  })
}

fn Scope.amenity_cells(
  self,
  name: Str,
  counts: fn(Site) -> Bool,
  standards: [Standard],
) -> List<Cell> {
  sites = @rows.flat_map(row => row.sites).filter(site => counts(site))
  together = sites.sum(site => site.land)
  reserved = sites.filter(site => site.status == :reserved).sum(site => site.land)
  held: List<Cell> = [:words(name), :land(together - reserved), :land(reserved), :land(together)]
  own = standards.filter(standard => Int(standard.level) >= Int(@own[0].level))
  if own.is_empty() { return held + [Cell.blank, :blank] }
  held + [
    Cell.count(own.sum(standard => shortfall(@rows, standard).1)),
    :land(own.sum(standard => shortfall(@rows, standard).1 * standard.land)),
  ]
}

fn Scope.amenity_land(self) -> List<Line> {
  var lines = @standards.map(standard => {
    Line { cells: @amenity_cells(standard.name, site => site.standard == standard.id, [standard]) }
  })

  if @rows.any(row => row.sites.any(site => site.standard is none)) {
    lines.push(Line {
      cells: @amenity_cells("Other facilities", site => site.standard is none, []),
    })
  }

  lines + [Line { cells: @amenity_cells("All amenities", _ => true, @standards), is_total: true }]
}

fn Scope.still_to_find(self) -> List<Line> {
  @own.flat_map(entry => {
    rows = @rows_in(entry)
    @standards.filter(standard => standard.level == entry.level).filter_map(standard => {
      (unserved, sites) = shortfall(rows, standard)
      if unserved == 0 { return none }
      Line {
        cells: [
          @full_name(entry.id), :words(standard.name), :count(rows.sum(row => row.residents())),
          :count(unserved), :count(sites), :land(sites * standard.land),
        ],
      }
    })
  })
}

fn Scope.served_by(self, site: Site, own: Id) -> Cell {
  others = @areas.filter(entry => site.shares.any(share => share.to == entry.id))
  names = [@full_name(own)] + others.map(entry => @full_name(entry.id))
  :words(names.map(name => name.shown(0)).join(", "))
}

fn Scope.shared_places(self) -> List<Line> {
  var lines = List<Line>()
  for row in @town {
    for site in row.sites {
      for to in @areas {
        share = site.shares.first_where(it => it.to == to.id) else continue
        if not @rows.has(row) and not @own.has(to) { continue }
        status = if site.status == :existing { "existing" } else { "reserved" }
        (block, from) = (@full_name(row.address[3]), @full_name(row.address[Int(to.level)]))
        lines.push(Line {
          cells: [
            :words(site.name),
            :words(status),
            block,
            from,
            @full_name(to.id),
            :count(share.places),
          ],
        })
      }
    }
  }

  lines
}

fn Scope.sites(self) -> List<Line> {
  @rows.flat_map(row => {
    row.sites.map(site => {
      status = if site.status == :existing { "existing" } else { "reserved" }
      (serves, capacity) = match @standards.first_where(standard => standard.id == site.standard) {
        some(standard) =>
          (@served_by(site, row.address[Int(standard.level)]), Cell.count(site.capacity))
        none => (Cell.blank, Cell.blank)
      }

      block = @full_name(row.address[3])
      Line { cells: [:words(site.name), :words(status), block, serves, capacity, :land(site.land)] }
    })
  })
}

const expected_headings: List<Text> = [
  "Land use: Area, Level, Housing, Roads, Amenities, Unassigned, Size, Homes, Residents",
  "Amenity land: Amenity, Existing, Reserved, Together, Sites to find, Land to find",
  "Still to find: Area, Amenity, Residents, Unserved, Sites to find, Land to find",
  "Sites: Site, Status, Block, Serves, Capacity, Land",
  "Shared places: Site, Status, Block, From, To, Places",
]

// Hectares with this many decimals. It's only right if none is rounded off.
fn written_land(meters: Int, places: Int) -> Text {
  "{meters / 10_000}.{(meters % 10_000).zero_pad(4).first_bytes(places)}"
}

// The screen rounds no land off, and the spreadsheet has every cell, in its place.
fn expect_written_exactly(tables: [Table]) {
  cells = tables.flat_map(table => table.lines.flat_map(line => line.cells))
  lands = cells.filter_map(cell => if cell is :land(meters) { meters } else { none })
  places = if lands.all(meters => meters % 100 == 0) { 2 } else { 4 }
  expect places_needed(tables) == places
  expect lands.all(meters => Cell.land(meters).shown(places) == written_land(meters, places))

  expected = tables.flat_map(table => {
    lines = table.lines.map(line => {
      line.cells.map(cell => match cell {
        :words(text) => text
        :count(number) => "{number}"
        :land(meters) => written_land(meters, 4)
        :blank => ""
      })
    })

    [[""], [table.title], table.headings] + lines
  })

  expect csv.rows(to_csv("Anywhere", tables), ',')[1..] == expected
}

fn expect_every_schedule(plan: Plan) {
  for area in plan.town.outline() {
    (tables, scope) = (schedule_for(plan, area), Scope.of(plan, area))
    shared = scope.shared_places()
    expect tables.map(table => "{table.title}: {table.headings.join(", ")}")
      == expected_headings[..if shared.is_empty() { 4 } else { 5 }]
    expect tables[0].lines == scope.land_use()
    expect tables[1].lines == scope.amenity_land()
    expect tables[2].lines == scope.still_to_find()
    expect tables[3].lines == scope.sites()
    expect shared.is_empty() or tables[4].lines == shared
    expect_written_exactly(tables)
  }
}

// Most of its areas and all of its standards have names of their own, so that a line shows if it's
// about the wrong one.
fn drawn_and_named(edit rng: Rng) -> Plan {
  var plan = drawn_plan(edit rng)
  for id in plan.town.ids() {
    if rng.chance(0.8) { plan.rename(id, "Area {id}, \"A\"") }
  }

  for standard in copy plan.standards {
    _ = plan.set_standard(Standard { ..standard, name: "Amenity {standard.id}" })
  }

  plan
}

test "a drawn town's schedules agree with the model, before and after it finds land" (seed: u32) {
  set_time_limit(2m)
  var rng = random.new(seed)
  var plan = drawn_and_named(edit rng)
  if each(false, true) { draw_shares(edit plan, edit rng) }
  expect_every_schedule(plan)
  plan = propose(plan, plan.town).plan
  plan.remove_standard(901)
  expect_every_schedule(plan)
}

test "an edited town's schedules agree with the model" (steps: List<Step>) {
  set_time_limit(2m)
  expect_every_schedule(plan_after(steps, has_shares: each(false, true)))
}

test "the schedules of the example town, and of an empty one, agree with the model" {
  for plan in [example_plan(), example_plan().emptied("Empty"), Plan("Bare")] {
    expect_every_schedule(plan)
  }
}
