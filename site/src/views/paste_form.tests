import test_tabs { BrowserTab, css, open_tab }
import ../pages { land_of, outline_of, outline_row }

with test_tabs

const corrected_d3 = "Riverside, Ashok Vihar, D3, 4.2, 0.8, 3, 90, 4.5, no"
const another_d3 = "Riverside, Lake View, D3, 4.2, 0.8, 3, 80, 4.5, no"

fn paste(tab: BrowserTab, rows: Str) {
  tab.click(outline_row("Navagram"))
  tab.click("More for Navagram")
  tab.click("Paste blocks from a spreadsheet")
  tab.paste("Rows", rows)
  tab.click("Add blocks")
}

fn totals_of(tab: BrowserTab) -> (Text, Text) {
  (land_of(tab)[4], tab.texts(css(".area-row .people"))[0])
}

test "a row for a block that has been regrouped is asked about, and can be corrected" {
  tab = open_tab("/")
  tab.drag(outline_row("D3"), outline_row("Neem Bagh"))
  before = outline_of(tab)
  paste(tab, corrected_d3)
  expect totals_of(tab) == ("Size 134.90 ha", "44,429 people")
  expect tab.has_text(css("dialog"), "Row 1 adds D3, and there's already one in Neem Bagh.")
  tab.click("Go back")
  expect outline_of(tab) == before and tab.value("Rows") == corrected_d3

  tab.type("Rows", corrected_d3.replace("Riverside, Ashok Vihar", "North Extension, Neem Bagh"))
  tab.click("Add blocks")
  expect tab.count(css("dialog")) == 0 and totals_of(tab) == ("Size 134.90 ha", "44,564 people")
}

test "yes adds the namesake as one step, and there's no question if a row updates the other" {
  tab = open_tab("/")
  paste(tab, another_d3)
  expect totals_of(tab) == ("Size 134.90 ha", "44,429 people")
  tab.click("Paste anyway")
  expect tab.count(css("dialog")) == 0 and totals_of(tab) == ("Size 139.10 ha", "45,509 people")
  tab.click("Undo")
  expect tab.count(css(".welcome")) == 1 and tab.is_disabled("Undo")

  paste(tab, "{another_d3}\nRiverside, Ashok Vihar, D3, 4.2, 0.8, 3, 80, 4.5, no")
  expect tab.count(css("dialog")) == 0 and totals_of(tab) == ("Size 139.10 ha", "45,509 people")
}
