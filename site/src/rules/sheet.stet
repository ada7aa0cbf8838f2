// Reads the text that's pasted from a spreadsheet, as headings and then a row for each block. It
// knows nothing of the plan, which pasted_blocks changes.
import csv
import unicode
import ./block { Layout }
import ./entries { BlockEntry, Mistake, read_name }
import ./names { name_key, single_spaced }

pub const columns: List<Text> = [
  "Sector", "Neighborhood", "Block", "Size", "Roads", "Housing", "Homes per ha", "People per home",
  "Built",
]

// It's none for a column that has no figure.
table unit_of(column: Int) -> Str? {
  3..=5 => "hectares"
  6     => "homes per hectare"
  7     => "people per home"
  else  => none
}

const quotation_marks = "\"'“”„‘’\u{2033}\u{3003}"
const no_dittos = "Dittos aren't filled in, so write each cell out."

// A heading that isn't the page's own, so that the figures under it may not be in `unit`, or may be
// of something else.
pub data OtherHeading { text: Text, column: Int, unit: Text }

// A row that's neither blank nor a heading, though its `number` counts those too. `cells` is none
// if one of its quotation marks has no partner.
pub type SheetRow { pub readonly number: Int, cells: List<Text>? }

// Unless the row `says_if_built`, its layout's `is_built` means nothing.
pub data PastedBlock {
  sector: Text,
  neighborhood: Text,
  name: Text,
  layout: Layout,
  says_if_built: Bool,
}

pub data Sheet { other_headings: List<OtherHeading> = [], rows: List<SheetRow> = [] }

// All that can be wrong with a paste is in the form's one field.
pub fn paste_mistake(message: Str) -> Mistake { Mistake { field: :rows, message } }

pub fn in_row(number: Int, message: Str) -> Mistake { paste_mistake("Row {number}: {message}") }

// A wrong heading is refused here, but a wrong row only by `SheetRow.block`. That's because the
// plan may refuse a row above it, and the first one that's wrong is the one to name.
pub fn read_sheet(text: Str) -> Sheet {
  separator: csv.Separator = if text.has('\t') { '\t' } else { ',' }
  lines = text.replace("\r\n", "\n").replace("\r", "\n").lines()
  var sheet = Sheet {}

  // A heading is one row however many lines it has, so the rows' numbers can fall behind the lines.
  var next_line = 0, row_number = 0
  while next_line < lines.size {
    rest = lines[next_line..]
    next_line += 1
    row_number += 1

    row = SheetRow { number: row_number, cells: cells_of_line(rest[0], separator) }
    if row.is_blank() { continue }
    may_be_heading = sheet.rows.is_empty()
    if may_be_heading and heading_at_start(rest, separator) is some(heading) {
      check_heading(heading) catch mistake { fail in_row(row_number, mistake.message) }
      sheet.other_headings.append(find_other_headings(heading))
      next_line += heading.sum(cell => cell.bytes.count(byte => byte == '\n'))
    } else if may_be_heading and row.cells is some(cells) and looks_like_a_heading(cells) {
      message = "If it's a heading, it can only have quotation marks around whole cells."
      fail in_row(row_number, message)
    } else {
      sheet.rows.push(row)
    }
  }

  if sheet.rows.is_empty() { fail paste_mistake("Paste at least one block.") }
  sheet
}

fn SheetRow.is_blank(self) -> Bool {
  @cells is some(cells) and cells.all(cell => cell.is_blank() and not is_ditto(cell))
}

pub fn SheetRow.block(self) -> PastedBlock {
  cells = @cells else fail paste_mistake("Its quotation marks don't match up. {no_dittos}")
  if cells.find_where(is_ditto) is some(at) and at < columns.size {
    fail paste_mistake("Column {at + 1} is only quotation marks. {no_dittos}")
  }

  [sector, neighborhood, name, size, roads, housing, density, household, ..] =
    cells else fail paste_mistake("It needs at least 8 columns, and has {cells.size}.")
  said_built = read_yes_or_no(cells.get(8) else "")
  is_built = said_built else false
  layout = BlockEntry { name, size, roads, housing, density, household, is_built }.layout()
  PastedBlock {
    sector: read_area_name(sector),
    neighborhood: read_area_name(neighborhood),
    name: read_area_name(name),
    layout,
    says_if_built: said_built is not none,
  }
}

fn read_area_name(cell: Str) -> Text {
  read_name(cell) catch _ {
    fail paste_mistake("It needs the names of its sector, its neighborhood and its block.")
  }
}

// Returns none for a blank.
fn read_yes_or_no(text: Str) -> Bool? {
  match text.trim().lower_ascii() {
    "yes" | "y" | "true" => true
    "no" | "n" | "false" => false
    "" => none
    else => fail paste_mistake("Built has to be yes, no or blank.")
  }
}

// Returns none if a quotation mark has no partner. This isn't CSV, in two ways. The line is read by
// itself, so that a ditto can't swallow the rows below it. And marks that don't enclose a whole
// cell are part of it, so that a name can have them.
fn cells_of_line(line: Str, separator: csv.Separator) -> List<Text>? {
  if has_odd_marks(line) { return none }
  pieces = line.split(separator).list()
  var cells = List<Text>(), at = 0
  while at < pieces.size {
    // A cell in quotation marks runs past any separators, to the piece that closes it.
    closing = if has_odd_marks(pieces[at]) {
      pieces[at + 1..].find_where(has_odd_marks)
    } else {
      none
    }

    end = if closing is some(further) { at + further + 2 } else { at + 1 }
    if unquoted(pieces[at..end].join("{Char(separator)}")) is some(cell) {
      cells.push(cell)
      at = end
    } else {
      cells.push(pieces[at])
      at += 1
    }
  }

  cells
}

fn has_odd_marks(text: Str) -> Bool { text.bytes.count(byte => byte == '"') % 2 == 1 }

// Returns none unless the cell is wholly in quotation marks, with any inside it doubled.
fn unquoted(cell: Str) -> Text? {
  inside = try (try unicode.trim(cell).strip_prefix(`"`)).strip_suffix(`"`)
  if inside.replace(`""`, "").has('"') { none } else { inside.replace(`""`, `"`) }
}

// Two dittos side by side are read as one cell, which has just the tab between them.
fn is_ditto(cell: Str) -> Bool {
  marks = single_spaced(cell).replace(" ", "")
  if marks.is_empty() { return cell.has('\t') }
  marks.chars.all(mark => quotation_marks.contains("{mark}"))
}

// The heading that these lines start with, if any. Unlike a block's row, it's read as CSV, because
// a heading such as "Size (ha)" often has a line break inside its cell.
fn heading_at_start(lines: [Str], separator: csv.Separator) -> List<Text>? {
  text = lines.join("\n")
  var reader = csv.reader(text, separator)
  _ = reader.next() catch _ { return none }
  if looks_like_a_heading(reader.row) { reader.row } else { none }
}

fn looks_like_a_heading(cells: [Text]) -> Bool {
  cells.size >= 8 and not cells.any(cell => cell.bytes.any(byte => byte.is_digit()))
}

// Cells are read by their position, so a heading mustn't put a column anywhere else. It has to name
// two of them, since it could otherwise be a block that has no figures yet.
fn check_heading(cells: [Text]) {
  var named = 0
  for at, cell in cells {
    column = column_named_by(cell) else continue
    if column != at {
      fail paste_mistake("{columns[column]} has to be column {column + 1}, and is column {at + 1}.")
    }

    named += 1
  }

  if named < 2 {
    fail paste_mistake("It has no figures. If it's a heading, leave it out.")
  }
}

// Any unit is ignored here, since "Roads (acres)" belongs in the same column as "Roads".
fn column_named_by(heading: Str) -> Int? {
  (label, _unit) = heading.cut('(')
  columns.find_where(name => name_key(name) == name_key(label))
}

fn find_other_headings(cells: [Text]) -> List<OtherHeading> {
  var found = List<OtherHeading>()
  for column, cell in cells {
    unit = unit_of(column) else continue
    if not is_own_heading(cell, column) {
      found.push(OtherHeading { text: single_spaced(cell), column, unit })
    }
  }

  found
}

// Only hectares are ignored here. Nothing is converted, so any other unit has to be asked about.
fn is_own_heading(heading: Str, column: Int) -> Bool {
  key = name_key(heading)
  label = key.strip_suffix("(ha)") else key.strip_suffix("(hectares)") else key
  name_key(label) == name_key(columns[column])
}
