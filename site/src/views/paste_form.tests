import random
import test_tabs { BrowserTab, css, open_tab }
import ../pages {
  area_names_of, choose_for_area, expect_example_town, figures_of, id_of, land_of, open_plan,
  outline_of, outline_row, town_of,
}
import ../rules/example { example_plan }

with test_tabs

const corrected_d3 = "Riverside, Ashok Vihar, D3, 4.2, 0.8, 3, 90, 4.5, no"
const another_d3 = "Riverside, Lake View, D3, 4.2, 0.8, 3, 80, 4.5, no"

fn paste(tab: BrowserTab, rows: Str) {
  choose_for_area(tab, "Navagram", "Paste blocks from a spreadsheet")
  tab.paste("Rows", rows)
  tab.click("Add blocks")
}

test "a row for a block that has been regrouped is asked about, and can be corrected" {
  tab = open_tab("/")
  tab.drag(outline_row("D3"), outline_row("Neem Bagh"))
  before = outline_of(tab)
  paste(tab, corrected_d3)
  expect town_of(tab) == ("Size 134.90 ha", "Navagram 44,429 people 29 short")
  expect tab.has_text(css("dialog"), "Row 1 adds D3, and there's already one in Neem Bagh.")
  tab.click("Go back")
  expect outline_of(tab) == before and tab.value("Rows") == corrected_d3

  tab.type("Rows", corrected_d3.replace("Riverside, Ashok Vihar", "North Extension, Neem Bagh"))
  tab.click("Add blocks")
  expect tab.count(css("dialog")) == 0
    and town_of(tab) == ("Size 134.90 ha", "Navagram 44,564 people 29 short")
}

test "yes adds the namesake as one step, and there's no question if a row updates the other" {
  tab = open_tab("/")
  paste(tab, another_d3)
  expect town_of(tab) == ("Size 134.90 ha", "Navagram 44,429 people 31 short")
  tab.click("Paste anyway")
  expect tab.count(css("dialog")) == 0
    and town_of(tab) == ("Size 139.10 ha", "Navagram 45,509 people 36 short")
  tab.click("Undo")
  expect tab.count(css(".welcome")) == 1 and tab.is_disabled("Undo")

  paste(tab, "{another_d3}\nRiverside, Ashok Vihar, D3, 4.2, 0.8, 3, 80, 4.5, no")
  expect tab.count(css("dialog")) == 0
    and town_of(tab) == ("Size 139.10 ha", "Navagram 45,509 people 36 short")
}

test "one question covers the whole paste, and a no keeps even its other rows out" {
  var plan = example_plan()
  plan.rename(id_of(plan, "G1"), "d3")
  tab = open_plan(plan)
  figures = "4.2, 0.8, 3, 80, 4.5"
  paste(tab, """
    {columns.join(", ")}
    {another_d3}

    Riverside, Ashok Vihar, D2, {figures}
    Riverside, Lake View, a1, {figures}
    Riverside, Lake View, H1, {figures}
    Riverside, Hill View, D3, {figures}
    """)
  expect tab.has_text(
    css("dialog"),
    "Rows 2 and 7 add D3, and there's already one in Ashok Vihar and in Phule Colony. Row 5 adds a1, and there's already one in Fort Ward. To update",
  )
  tab.press("escape")
  expect tab.value("Rows").contains(another_d3) and tab.count(css("dialog")) == 1
  expect tab.stored(:unsent, "plan") is none
  tab.click("Add blocks")
  tab.click("Paste anyway")
  expect tab.is_visible("Added 4 blocks, and updated 1.") and tab.count(css("dialog")) == 0
}

test "another tab's change withdraws the question, and nothing is pasted" {
  (first, second) = (open_tab("/"), open_tab("/"))
  paste(first, another_d3)
  expect first.is_visible("Paste anyway")
  second.drag(outline_row("D3"), outline_row("Neem Bagh"))
  expect first.count(css("dialog")) == 0 and outline_of(first) == outline_of(second)
  expect town_of(first) == ("Size 134.90 ha", "Navagram 44,429 people 29 short")
}

fn paste_instead(tab: BrowserTab, rows: Str) {
  tab.type("Rows", rows)
  tab.click("Add blocks")
}

fn expect_refused(tab: BrowserTab, row: Int) {
  expect tab.texts(css(".mistake")).map(message => "{message.cut(':').0}") == ["Row {row}"]
  expect_example_town(tab)
  expect tab.stored(:unsent, "plan") is none
}

test "rows with ditto marks are refused, and are taken once those are written out" {
  set_time_limit(2m)
  rows = """
    East\tWard 1\tH1\t10\t2\t6\t100\t5
    "\tWard 1\tH2\t10\t2\t6\t100\t5
    "\tWard 2\tH3\t10\t2\t6\t100\t5
    """
  tab = open_tab("/")
  paste(tab, rows)
  expect_refused(tab, 2)
  paste_instead(tab, """
    East\tWard 1\tH1\t10\t2\t6\t100\t5\t"
    "\tWard 1\tH2\t10\t2\t6\t100\t5
    """)
  expect_refused(tab, 1)
  for other in [rows.replace("\t", ","), rows.replace(`"`, `""""`)] {
    paste_instead(tab, other)
    expect_refused(tab, 2)
  }

  paste_instead(tab, rows.replace(`"`, "East"))
  expect tab.is_visible("Added 3 blocks, and updated 0.")
  expect town_of(tab) == ("Size 164.90 ha", "Navagram 53,429 people 41 short")
}

test "a heading of two lines counts as one row, and so does a blank line" {
  set_time_limit(2m)
  tab = open_tab("/")
  paste(tab, """
    Sector\tNeighborhood\tBlock\t"Size
    (ha)"\tRoads\tHousing\tHomes per ha\tPeople per home
    East\tWard 1\tH1\t10\t2\t6\t100\t5

    East\tWard 1\tH2\t10\t2\t6\t2001\t5
    """)
  expect tab.texts(css(".mistake")) == ["Row 4: Homes per hectare is a whole number, up to 2,000."]
  expect_refused(tab, 4)
}

test "Built can be written as Y or as FALSE" {
  set_time_limit(2m)
  tab = open_tab("/")
  paste(tab, """
    East\tWard 1\tH1\t10\t2\t6\t100\t5\tY
    Old Town\tFort Ward\tA3\t6.1\t1.1\t3.7\t120\t4.5\tFALSE
    """)
  expect tab.is_visible("Added 1 block, and updated 1.")
  expect outline_of(tab)[0] == "Navagram 47,429 people 36 short"
  tab.click(outline_row("H1"))
  expect figures_of(tab)[2] == "Room for sites 2.00 ha its homes are built"
  tab.click(outline_row("A3"))
  expect figures_of(tab)[2] == "Room for sites 4.15 ha if homes give way"
}

test "a no-break space doesn't make a second neighborhood" {
  set_time_limit(2m)
  tab = open_tab("/")
  paste(tab, "Old Town\tFort\u{a0}Ward\tA4\t10\t2\t6\t100\t5")
  expect outline_of(tab).filter(row => row.starts_with("Fort"))
    == ["Fort Ward 10,439 people 1 short"]
  expect outline_of(tab)[0] == "Navagram 47,429 people 33 short"
}

fn open_renamed(block: Str, name: Str) -> BrowserTab {
  var plan = example_plan()
  plan.rename(id_of(plan, block), name)
  open_plan(plan)
}

test "a no-break space doesn't make a second block" {
  set_time_limit(2m)
  tab = open_renamed("F1", "Pocket F")
  paste(tab, "North Extension\tNeem Bagh\tPocket\u{a0}F\t13\t2.4\t6.2\t80\t4.5")
  expect tab.is_visible("Added 0 blocks, and updated 1.")
  expect outline_of(tab).has("Pocket F 2,232 people")
  expect town_of(tab) == ("Size 134.90 ha", "Navagram 44,708 people 31 short")
}

const h1 = "East\tWard 1\tH1\t10\t2\t6\t100\t5"
const about_columns = "Are these the right columns?"

// What the question that's open says of the headings, without its advice.
fn readings_of(tab: BrowserTab) -> Text {
  question = tab.texts(css("dialog", showing: about_columns)).first() else return "Nothing's asked."
  "{question.replace(about_columns, "").cut_text("Nothing is converted").0.trim()}"
}

test "a heading in acres is asked about, and its figures are then read as hectares" {
  set_time_limit(2m)
  rows = """
    Sector\tNeighborhood\tBlock\tSize (acres)\tRoads (acres)\tHousing (acres)\tHomes per ha\tPeople per home
    {h1}
    """
  tab = open_tab("/")
  paste(tab, rows)
  expect readings_of(tab)
    == [
      `"Size (acres)" would be read as Size, in hectares.`,
      `"Roads (acres)" would be read as Roads, in hectares.`,
      `"Housing (acres)" would be read as Housing, in hectares.`,
    ].join(" ")
  tab.click("Go back")
  expect_example_town(tab)
  expect tab.stored(:unsent, "plan") is none
  expect tab.value("Rows") == rows

  tab.click("Add blocks")
  tab.click("Paste anyway")
  expect tab.count(css("dialog")) == 0
    and town_of(tab) == ("Size 144.90 ha", "Navagram 47,429 people 36 short")
  tab.click(outline_row("H1"))
  expect land_of(tab)[4] == "Size 10.00 ha"
  tab.click("Undo")
  expect outline_of(tab)[0] == "Navagram 44,429 people 31 short" and tab.is_disabled("Undo")
}

test "only a figure's heading is asked about, and not for its capitals or for saying hectares" {
  set_time_limit(2m)
  size = each("Size (ha)", "\"Size\n(ha)\"")
  rows = """
    Sector\tNeighbourhood\tPocket\t{size}\tROADS (hectares)\tHousing\tHomes per ha\tPeople per home
    {h1}
    """
  tab = open_tab("/")
  paste(tab, rows.replace("per ha", "per acre"))
  expect readings_of(tab) == `"Homes per acre" would be read as Homes per ha, in homes per hectare.`
  tab.click("Go back")
  paste_instead(tab, rows)
  expect tab.count(css("dialog")) == 0 and tab.is_visible("Added 1 block, and updated 0.")
}

// Each figure's column, with its unit and a heading that a planner might give it instead.
const figure_columns: List<(Text, Text, Text)> = [
  ("Size", "hectares", "Area"),
  ("Roads", "hectares", "Residential"),
  ("Housing", "hectares", "Road"),
  ("Homes per ha", "homes per hectare", "Density"),
  ("People per home", "people per home", "Household"),
]

test "one question has every heading that isn't the page's own, and comes before any other" {
  set_time_limit(2m)
  var rng = random.new(each(1..=3))
  tab = open_tab("/")
  paste(tab, "")
  for _ in 0..12 {
    var heading: List<Text> = ["Sector", "Ward", "Block"], expected = List<Text>()
    for at, (name, unit, other) in figure_columns {
      own: List<Text> = [
        name,
        name.upper_ascii(),
        "{name}(HA)",
        " {name} (Hectares) ",
        "\"{name}\n(ha)\"",
        name.replace(" ", "\u{a0} "),
      ]
      others: List<Text> = [
        other, "{other} (ha)", "{name} (sq m)", "{name} in acres", "{name} (acres) (ha)",
        "{name} (ha) net", "{name} (lakh ha)", "(ha)", "",
      ]
      is_own = rng.chance(0.7)
      cell = if is_own { own[rng.below(own.size)] } else { others[rng.below(others.size)] }
      subject = if cell.is_empty() { "Column {at + 4} has no heading, and" } else { "\"{cell}\"" }
      if not is_own {
        expected.push("{subject} would be read as {name}, in {unit}.")
      }

      heading.push(cell)
    }

    paste_instead(tab, "{heading.join(",")},Standing\n{another_d3}")
    if not expected.is_empty() {
      expect readings_of(tab) == expected.join(" ")
      tab.click("Paste anyway")
    }

    expect tab.is_visible("Are these new blocks?")
    tab.click("Go back")
    expect tab.count(css("dialog")) == 1 and tab.stored(:unsent, "plan") is none
  }
}

test "another tab's change withdraws the question about a heading too" {
  set_time_limit(2m)
  (first, second) = (open_tab("/"), open_tab("/"))
  paste(first, "{columns.join("\t").replace("Size", "Area")}\n{h1}")
  expect first.is_visible(about_columns)
  second.drag(outline_row("D3"), outline_row("Neem Bagh"))
  expect first.count(css("dialog")) == 0 and outline_of(first) == outline_of(second)
  expect town_of(first) == ("Size 134.90 ha", "Navagram 44,429 people 29 short")
}

test "a block whose name has quotation marks is updated, however its cell is written" {
  set_time_limit(2m)
  tab = open_renamed("G2", `Block "G"`)
  name = each(`Block "G"`, `"Block ""G"""`)
  paste(tab, "North Extension\tPhule Colony\t{name}\t6\t1.1\t4.2\t150\t4.5")
  expect tab.texts(css(".mistake")).is_empty() and tab.is_visible("Added 0 blocks, and updated 1.")
  expect town_of(tab) == ("Size 135.30 ha", "Navagram 44,429 people 31 short")
}

test "quotation marks around a cell are dropped, and those around part of one are kept" {
  set_time_limit(2m)
  tab = open_tab("/")
  paste(tab, `East,"Ward 1, South","A" Block,10,2,6,100,5`)
  expect area_names_of(tab)[28..] == ["East", "Ward 1, South", `"A" Block`]
}
