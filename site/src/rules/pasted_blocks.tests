import csv
import random { Rng }
import ./block { Layout }
import ./samples { layout_of, school, small_plan }
import ./sheet { columns }

const rows = "Sector,Neighborhood,Block,Size,Roads,Housing,Homes per ha,People per home\n west ,FORT,F2,5,1,3,100,4\nNorth,Hill,H1,2,0.5,1,50,5,yes\n"

test "rows update the blocks that they name, and add the rest" {
  pasted = paste_blocks(small_plan(), rows)
  expect (pasted.added, pasted.updated) == (1, 1)
  expect pasted.plan.town.parts.map(sector => (sector.name, sector.residents()))
    == [("West", 10_200), ("East", 2000), ("North", 250)]
  expect pasted.plan.town.areas_at(:block).map(area => area.block?.layout.is_built == true)
    == [false, false, false, false, true]
}

test "pasting the same rows again changes nothing" {
  once = paste_blocks(small_plan(), rows).plan
  expect paste_blocks(once, rows.replace(",", "\t")).plan == once
}

test "a block stays built unless its row says that it isn't" {
  var plan = small_plan()
  plan.set_layout(4, Layout { ..layout_of(20_000), is_built: true })
  for (ending, is_built) in [("", true), (",", true), (",yes", true), (",no", false)] {
    town = paste_blocks(plan, "West,Fort,F2,3,1,2,100,4{ending}").plan.town
    expect town.find(4)?.block?.layout == Layout { ..layout_of(20_000), household: 40, is_built }
  }
}

test "a row that's wrong is named, and none are taken" {
  var plan = small_plan()
  plan.add_site(4, school.reserved_site())
  for (text, message) in [
    (" \n", "Paste at least one block."),
    ("A,B,C,1,0,1,10", "Row 1: It needs at least 8 columns, and has 7."),
    (
      "A,B,C,x,0,1,10,5",
      "Row 1: Give the size in hectares, such as 2.5, with up to 4 decimals and at most 10,000.",
    ),
    ("A,B,C,1,0,1,10,5\na,b,c,2,0,1,10,5", "Row 2: An earlier row has the same block."),
    ("A,,C,1,0,1,10,5", "Row 1: It needs the names of its sector, its neighborhood and its block."),
    ("A,B,C,1,0,1,10,5,partly", "Row 1: Built has to be yes, no or blank."),
    ("West,Fort,F2,1,0.7,0,10,5", "Row 1: F2 has room for only 0.30 ha of sites."),
    (
      "A,\"B\nC\",D,1,0,1,10,5",
      "Row 1: Its quotation marks don't match up. Dittos aren't filled in, so write each cell out.",
    ),
    (
      "A\t\"\t\"\t1\t0\t1\t10\t5",
      "Row 1: Column 2 is only quotation marks. Dittos aren't filled in, so write each cell out.",
    ),
  ] {
    _ = paste_blocks(plan, text) catch mistake {
      expect mistake.message == message
      continue
    }

    panic("{text} was taken")
  }
}

// Why the rows are refused. It's none if they're taken.
fn refusal_of(plan: Plan, text: Str) -> Text? {
  _ = paste_blocks(plan, text) catch mistake { return mistake.message }
  none
}

test "a row that could be for either of two blocks changes neither" {
  var plan = small_plan()
  plan.rename(6, "F1")
  plan.regroup(6, 2, before: 3)
  expect refusal_of(plan, "West,Fort,F1,9,1,6,100,4")
    == "Row 1: Fort has more than one block called F1. Rename one of them first."
  expect refusal_of(plan, "West,Fort,F2,9,1,6,100,4") is none
}

test "a heading that has its columns in another order is refused" {
  heading =
    "Sector,Neighborhood,Block,Size (ha),Housing (ha),Roads (ha),Homes per ha,People per home"
  expect refusal_of(small_plan(), "{heading}\nNorth,Hill,H1,8,5.6,1.6,100,4.5")
    == "Row 1: Housing has to be column 6, and is column 5."
}

test "a first block whose figures are missing isn't skipped as a heading" {
  expect refusal_of(small_plan(), "North,Hill,Block A,,,,,\nNorth,Hill,Block B,8,1,5,100,4")
    == "Row 1: It has no figures. If it's a heading, leave it out."
}

test "a heading may word some columns in its own way" {
  heading =
    "SECTOR,Neighbourhood,Pocket,Block size,Roads (ha),Plots,Housing density,Household,Built?"
  expect paste_blocks(small_plan(), "{heading}\nNorth,Hill,H1,8,1,5,100,4").added == 1
}

test "no cell is read as anything but what its heading calls it" (seed: u32) {
  // Many other orders of these make a block too.
  cells: List<Text> = ["North", "Hill", "H1", "19", "2", "3", "4", "5", "no"]
  var rng = random.new(seed)
  var order = List.filled_by(cells.size, at => at)
  for _ in 0..rng.between(0, 2) { order.swap(rng.below(order.size), rng.below(order.size)) }
  text = "{order.map(at => columns[at]).join("\t")}\n{order.map(at => cells[at]).join("\t")}"
  pasted = paste_blocks(small_plan(), text) catch _ {
    expect order != order.sorted()
    return
  }

  expect pasted == paste_blocks(small_plan(), cells.join("\t"))
}

test "a block's row is taken or refused, and never skipped, wherever it is" {
  name = each("Pocket A", "A1", "Roads", "Block")
  figures = each("8,1,5,100,4", ",,,,", "-,-,-,-,-", "to come,,,,", "८,१,५,१००,४")
  row = "North,Hill,{name},{figures}"
  other = "North,Hill,Other,8,1,5,100,4"
  pasted = paste_blocks(small_plan(), each("{row}\n{other}", "{other}\n{row}")) catch _ { return }
  expect pasted.added == 2
}

test "a wrong row's number counts the blank lines above it" {
  expect refusal_of(small_plan(), "\nA,B,C,8,1,5,100,4\n\nA,B,D,8,1,5,100")
    == "Row 4: It needs at least 8 columns, and has 7."
}

test "the first row that's wrong is the one that's named, whatever is wrong with it" {
  var plan = small_plan()
  plan.add_site(4, school.reserved_site())
  wrong = ["West,Fort,F2,1,0.7,0,10,5", "A,B,C,x,0,1,10,5", `A,B",C,1,0,1,10,5`, "A,B,Z,1,0,1,10,5"]
  (first, second) = (each(wrong), each(wrong))
  above = "A,B,Z,1,0,1,10,5\n{first}"
  expect refusal_of(plan, above)?.starts_with("Row 2: ") == true
  expect refusal_of(plan, "{above}\n{second}") == refusal_of(plan, above)
}

test "each kind of line ending starts a row" {
  text = ["A,B,C,8,1,5,100,4,,a note", "A,B,D,8,1,5,100,4"].join(each("\n", "\r\n", "\r"))
  expect paste_blocks(small_plan(), text).added == 2
}

// Up to four new blocks of 3,000 residents each, with a note after the last column.
fn drawn_sheet(edit rng: Rng) -> List<List<Text>> {
  List.filled_by(rng.between(1, 4), at => {
    ["North", "Hill", "H{at + 1}", "10", "2", "6", "100", "5", "no", "surveyed"]
  })
}

fn written(sheet: [List<Text>], separator: Str) -> Text {
  sheet.map(cells => cells.join(separator)).join("\n")
}

test "wherever quotation marks fall, each line is its own block or nothing is pasted" (seed: u32) {
  var rng = random.new(seed)
  for _ in 0..20 {
    var sheet = drawn_sheet(edit rng)
    for _ in 0..rng.between(1, 4) {
      edit cell = sheet[rng.below(sheet.size)][[0, 1, 2, 9, rng.below(10)][rng.below(5)]]
      cell = [`"`, "\"{cell}", "{cell}\"", "\"{cell}\""][rng.below(4)]
    }

    heading: List<List<Text>> = if rng.chance(0.5) { [columns] } else { [] }
    text = written(heading + sheet, ["\t", ","][rng.below(2)])
    pasted = paste_blocks(small_plan(), text) catch _ { continue }
    expect (pasted.added, pasted.updated) == (sheet.size, 0)
    expect pasted.plan.town.residents() == 12_000 + 3000 * sheet.size
  }
}

test "the first row that has a ditto in any of its columns is the one that's refused" (seed: u32) {
  var rng = random.new(seed), sheet = drawn_sheet(edit rng)
  ditto = each(`"`, `""""`, ` " `, `"" ""`, "”", "''", "\u{3003}")
  first = rng.below(sheet.size)
  sheet[first][rng.below(columns.size)] = ditto
  chance = [0.0, 0.3, 1.0][rng.below(3)]
  for edit cells in sheet[first..] {
    for edit cell in cells {
      if rng.chance(chance) { cell = ditto }
    }
  }

  // A heading is one row, however many lines it has.
  heading: List<List<Text>> = each([], [columns], [["\"Sector\nname\""] + columns[1..]])
  refusal = refusal_of(small_plan(), written(heading + sheet, each("\t", ","))) else "It was taken."
  expect refusal.cut(':').0 == "Row {heading.size + first + 1}"
}

// It has a letter, and any number of pairs of quotation marks, anywhere.
fn drawn_name(edit rng: Rng, letters: [Text]) -> Text {
  var parts: List<Text> = ["G"]
  for _ in 0..rng.below(4) { parts.push(letters[rng.below(letters.size)]) }
  for _ in 0..2 * rng.below(4) { parts.push(`"`) }
  rng.shuffle(edit parts)
  parts.join("").trim()
}

fn in_quotes(name: Str) -> Text { "\"{name.replace(`"`, `""`)}\"" }

fn names_added(text: Str) -> List<Text> {
  paste_blocks(Plan("Newtown"), text).plan.town.outline()[1..].map(area => area.name)
}

test "a name is pasted as it was written, in quotation marks or not" (seed: u32) {
  var rng = random.new(seed)
  separator = each("\t", ",", ", ")
  var names = List<Text>(), cells = List<Text>()
  for _ in 0..3 {
    is_quoted = rng.chance(0.5)
    name =
      drawn_name(edit rng, if is_quoted { ["a", " ", ",", separator] } else { ["a", " ", "5"] })

    // The library says whether the name, left bare, would itself be a cell in quotation marks.
    is_cell = name.starts_with(`"`) and (csv.rows(name, ',') catch _ { [] }).size == 1
    names.push(name)
    cells.push(if is_quoted or is_cell { in_quotes(name) } else { name })
  }

  expect names_added((cells + ["10", "2", "6", "100", "5"]).join(separator)) == names
}

test "a mark's partner may be anywhere on its line" {
  expect names_added(`East,Ward 5",Block 6",10,2,6,100,5`) == ["East", `Ward 5"`, `Block 6"`]
}

test "a heading with quotation marks inside a cell is refused" {
  heading = columns.join(",").replace("Size", `Size "gross"`)
  expect refusal_of(small_plan(), "{heading}\nNorth,Hill,H1,8,1,5,100,4")
    == "Row 1: If it's a heading, it can only have quotation marks around whole cells."
}
