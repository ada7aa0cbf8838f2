// Adds blocks to a plan from the rows of a spreadsheet.
import csv
import unicode
import ./area { Level }
import ./block { Id, Layout }
import ./entries { BlockEntry, Mistake, read_name }
import ./names { name_key, single_spaced }
import ./plan { Plan, Refusal }

pub const columns: List<Text> = [
  "Sector", "Neighborhood", "Block", "Size", "Roads", "Housing", "Homes per ha", "People per home",
  "Built",
]

// It's none for a column that has no figure.
table unit_of(column: Int) -> Str? {
  3..=5 => "hectares"
  6     => "homes per hectare"
  7     => "people per home"
  else  => none
}

const quotation_marks = "\"'“”„‘’\u{2033}\u{3003}"
const no_dittos = "Dittos aren't filled in, so write each cell out."

// Rows that add a block under a name that the plan already had. Each may be meant for one of
// `blocks`, which have that name and which no row updates.
pub data Namesakes { name: Text, rows: List<Int>, blocks: List<Id> }

// A heading that isn't the page's own, so that the figures under it may not be in `unit`, or may be
// of something else.
pub data OtherHeading { text: Text, column: Int, unit: Text }

pub data Pasted {
  plan: Plan,
  added: Int,
  updated: Int,
  other_headings: List<OtherHeading>,
  namesakes: List<Namesakes>,
}

// Areas are matched by name, and made if they're new. So rows that are pasted again, with
// corrections, update their blocks.
pub fn paste_blocks(plan: Plan, text: Str) -> Pasted {
  separator: csv.Separator = if text.has('\t') { '\t' } else { ',' }
  lines = text.replace("\r\n", "\n").replace("\r", "\n").lines()
  var changed = plan, row_of = Map<Id, Int>(), other_headings = List<OtherHeading>()
  var next_line = 0, number = 0
  while next_line < lines.size {
    rest = lines[next_line..]
    next_line += 1
    number += 1

    // A line is read by itself, so that a stray quotation mark can't swallow the rows below it.
    found = cells_of(rest[0], separator)
    if found is some(cells) and cells.all(cell => cell.is_blank() and not is_ditto(cell)) {
      continue
    }

    if row_of.size == 0 and first_heading(rest, separator) is some(heading) {
      check_heading(heading) catch mistake { fail in_row(number, mistake.message) }
      other_headings.append(find_other_headings(heading))
      next_line += heading.sum(cell => cell.bytes.count(byte => byte == '\n'))
      continue
    }

    cells = found else fail in_row(number, "Its quotation marks don't match up. {no_dittos}")
    if row_of.size == 0 and looks_like_a_heading(cells) {
      fail in_row(number, "If it's a heading, it can only have quotation marks around whole cells.")
    }

    id = put_block(edit changed, cells) catch mistake { fail in_row(number, mistake.message) }
    if row_of.has(id) { fail in_row(number, "An earlier row has the same block.") }
    row_of[id] = number
  }

  if row_of.size == 0 {
    fail Mistake { field: :rows, message: "Paste at least one block." }
  }

  added = changed.town.areas_at(:block).size - plan.town.areas_at(:block).size
  namesakes = find_namesakes(plan, changed, row_of)
  Pasted { plan: changed, added, updated: row_of.size - added, other_headings, namesakes }
}

// `row_of` has the number of the row that added or updated each block.
fn find_namesakes(before: Plan, after: Plan, row_of: Map<Id, Int>) -> List<Namesakes> {
  var by_name = Map<Text, Namesakes>()
  for id, row in row_of {
    if before.town.has(id) { continue }
    name = after.town.find(id)?.name else panic("it was just added")
    by_name.get_or_insert(name_key(name), Namesakes { name, rows: [], blocks: [] }).rows.push(row)
  }

  for block in before.town.areas_at(:block) {
    if row_of.has(block.id) { continue }
    if edit by_name.get(name_key(block.name)) is some(found) { found.blocks.push(block.id) }
  }

  by_name.values().filter(found => not found.blocks.is_empty())
}

fn in_row(number: Int, message: Str) -> Mistake {
  Mistake { field: :rows, message: "Row {number}: {message}" }
}

// Returns none if a quotation mark has no partner. Unlike in CSV, marks that don't enclose a whole
// cell are part of it, wherever they stand.
fn cells_of(line: Str, separator: csv.Separator) -> List<Text>? {
  if has_odd_marks(line) { return none }
  pieces = line.split(separator).list()
  var cells = List<Text>(), at = 0
  while at < pieces.size {
    // A cell in quotation marks runs past any separators, to the piece that closes it.
    closing = if has_odd_marks(pieces[at]) {
      pieces[at + 1..].find_where(has_odd_marks)
    } else {
      none
    }

    end = if closing is some(further) { at + further + 2 } else { at + 1 }
    if unquoted(pieces[at..end].join("{Char(separator)}")) is some(cell) {
      cells.push(cell)
      at = end
    } else {
      cells.push(pieces[at])
      at += 1
    }
  }

  cells
}

fn has_odd_marks(text: Str) -> Bool { text.bytes.count(byte => byte == '"') % 2 == 1 }

// Returns none unless the cell is wholly in quotation marks, with any inside it doubled.
fn unquoted(cell: Str) -> Text? {
  inside = try (try unicode.trim(cell).strip_prefix(`"`)).strip_suffix(`"`)
  if inside.replace(`""`, "").has('"') { none } else { inside.replace(`""`, `"`) }
}

// Two dittos side by side are read as one cell, which has just the tab between them.
fn is_ditto(cell: Str) -> Bool {
  marks = single_spaced(cell).replace(" ", "")
  if marks.is_empty() { return cell.has('\t') }
  marks.chars.all(mark => quotation_marks.contains("{mark}"))
}

// The heading that these lines start with, if any. Its cells may run over several of them.
fn first_heading(lines: [Str], separator: csv.Separator) -> List<Text>? {
  text = lines.join("\n")
  var reader = csv.reader(text, separator)
  _ = reader.next() catch _ { return none }
  if looks_like_a_heading(reader.row) { reader.row } else { none }
}

fn looks_like_a_heading(cells: [Text]) -> Bool {
  cells.size >= 8 and not cells.any(cell => cell.bytes.any(byte => byte.is_digit()))
}

// Cells are read by their position, so a heading mustn't put a column anywhere else. It has to name
// two of them, since it could otherwise be a block that has no figures yet.
fn check_heading(cells: [Text]) {
  var named = 0
  for at, cell in cells {
    (label, _unit) = cell.cut('(')
    column = columns.find_where(name => name_key(name) == name_key(label)) else continue
    if column != at {
      fail Mistake {
        field: :rows,
        message: "{columns[column]} has to be column {column + 1}, and is column {at + 1}.",
      }
    }

    named += 1
  }

  if named < 2 {
    fail Mistake { field: :rows, message: "It has no figures. If it's a heading, leave it out." }
  }
}

fn find_other_headings(cells: [Text]) -> List<OtherHeading> {
  var found = List<OtherHeading>()
  for column, cell in cells {
    unit = unit_of(column) else continue
    key = name_key(cell)
    label = key.strip_suffix("(ha)") else key.strip_suffix("(hectares)") else key
    if name_key(label) != name_key(columns[column]) {
      found.push(OtherHeading { text: single_spaced(cell), column, unit })
    }
  }

  found
}

fn put_block(edit plan: Plan, cells: [Text]) -> Id {
  if cells.find_where(is_ditto) is some(at) and at < columns.size {
    fail Mistake { field: :rows, message: "Column {at + 1} is only quotation marks. {no_dittos}" }
  }

  [sector, neighborhood, name, size, roads, housing, density, household, ..] = cells
    else fail Mistake {
      field: :rows,
      message: "It needs at least 8 columns, and has {cells.size}.",
    }

  said_built = read_yes_or_no(cells.get(8) else "")
  is_built = said_built else false
  layout = BlockEntry { name, size, roads, housing, density, household, is_built }.layout()
  (sector_name, neighborhood_name, block_name) = (
    read_name(sector),
    read_name(neighborhood),
    read_name(name),
  ) catch _ {
    fail Mistake {
      field: :rows,
      message: "It needs the names of its sector, its neighborhood and its block.",
    }
  }

  {
    sector_id = group_named(edit plan, plan.town.id, sector_name, :sector)
    parent = group_named(edit plan, sector_id, neighborhood_name, :neighborhood)
    id = part_named(plan, parent, block_name) else return plan.add_block(parent, block_name, layout)

    // Standing homes only lose their protection if the row says so.
    (_, block) = plan.named_block(id)
    plan.set_layout(id, Layout { ..layout, is_built: said_built else block.layout.is_built })
    id
  } catch Refusal(refusal) {
    fail Mistake { field: :rows, message: refusal.explanation() }
  }
}

// Returns none for a blank.
fn read_yes_or_no(text: Str) -> Bool? {
  match text.trim().lower_ascii() {
    "yes" | "y" | "true" => true
    "no" | "n" | "false" => false
    "" => none
    else => fail Mistake { field: :rows, message: "Built has to be yes, no or blank." }
  }
}

fn group_named(edit plan: Plan, parent: Id, name: Str, level: Level) -> Id {
  part_named(plan, parent, name) else plan.add_group(parent, name, level)
}

// Regrouping can bring two areas of one name together, and a row doesn't say which it's for.
fn part_named(plan: Plan, parent_id: Id, name: Str) -> Id? {
  key = name_key(name)
  parent = plan.town.find(parent_id) else panic("it was just found or added")
  parts = parent.parts.filter(part => name_key(part.name) == key)
  if parts.size > 1 {
    fail Mistake {
      field: :rows,
      message: "{parent.name} has more than one {parts[0].level.noun} called {name}. Rename one of them first.",
    }
  }

  parts.first()?.id
}
