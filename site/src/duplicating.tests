// Duplicating an area from its menu, in the example town.
import test_tabs { BrowserTab, css, open_tab, role }
import ./pages {
  area_names_of, balances_of, card, choose_for_area, expect_example_town, figures_of, id_of,
  land_of, open_area_menu, open_file, open_plan, outline_of, outline_row, sites_of, town_of,
  with_shares,
}
import ./rules/block { Site }
import ./rules/example { example_plan }
import ./rules/plan_file
import ./rules/samples { facility, school }

with test_tabs

fn duplicate(tab: BrowserTab, name: Str) { choose_for_area(tab, name, "Duplicate") }

// The outline's names from one to another.
fn names_between(tab: BrowserTab, first: Text, last: Text) -> List<Text> {
  names = area_names_of(tab)
  names[
    (names.find(first) else panic("it isn't there"))..=(names.find(last) else panic("nor that"))
  ]
}

test "a block's duplicate follows it, is selected, and is undone and redone" {
  set_time_limit(2m)
  tab = open_tab("/")
  duplicate(tab, "F1")
  expect names_between(tab, "Neem Bagh", "F2") == ["Neem Bagh", "F1", "F1 copy", "F2"]
  expect tab.texts(css("h1")) == ["F1 copy"] and tab.is_visible("Made the block F1 copy.")
  expect tab.is_visible("F1 copy on the map")
  expect land_of(tab)[4] == "Size 13.00 ha"
  expect figures_of(tab)[..2] == ["Residents 1,953 4.5 to a home", "Homes 434 all as planned"]
  expect outline_of(tab).has("Neem Bagh 5,490 people 4 short")
  tab.click(outline_row("Navagram"))
  (town, figures) = (town_of(tab), figures_of(tab))
  expect town == ("Size 147.90 ha", "Navagram 46,382 people 33 short")
  expect figures[2] == "Land to find 24.46 ha for 33 sites"

  tab.click("Undo")
  expect_example_town(tab)
  expect tab.is_disabled("Undo")
  tab.click("Redo")
  expect (town_of(tab), figures_of(tab)) == (town, figures) and area_names_of(tab).has("F1 copy")
}

fn reserved_schools(tab: BrowserTab) -> List<Text> {
  tab.click(role(:tab, "Land schedule"))
  tab.texts(css("section[aria-label='Sites'] tbody tr")).filter(it => it.starts_with("Primary"))
}

test "a neighborhood's duplicate has its blocks and reserved site, and is saved" {
  set_time_limit(2m)
  tab = open_tab("/")
  duplicate(tab, "Tagore Nagar")
  expect tab.is_visible("Made the neighborhood Tagore Nagar copy, with 2 blocks and 1 site.")
  expect names_between(tab, "Tagore Nagar", "Neem Bagh")
    == ["Tagore Nagar", "E1", "E2", "Tagore Nagar copy", "E1", "E2", "Neem Bagh"]
  expect figures_of(tab)[0] == "Residents 7,326 in 2 blocks"
  tab.click(card("Primary school"))
  expect balances_of(tab) == ["Tagore Nagar copy 2,326 unserved, 1 site short"]
  outline = outline_of(tab)

  tab.click("Save a copy")
  other = open_tab("/", browser: "laptop")
  open_file(other, tab.downloads()[0].text())
  other.click("Replace")
  tab.reload()
  for opened in [tab, other] {
    opened.click(outline_row("Navagram"))
    figures = figures_of(opened)
    expect figures[0] == "Residents 51,755 in 19 blocks" and outline_of(opened) == outline
    expect figures[2] == "Land to find 26.76 ha for 35 sites"
    expect reserved_schools(opened) == [
      "Primary school reserved E1 (Tagore Nagar) Tagore Nagar 5,000 0.40",
      "Primary school reserved E1 (Tagore Nagar copy) Tagore Nagar copy 5,000 0.40",
    ]
  }
}

test "a sector's duplicate adds to the town's needs, and one Undo takes it all away" {
  set_time_limit(2m)
  tab = open_tab("/")
  duplicate(tab, "North Extension")
  expect outline_of(tab).has("North Extension copy 17,208 people 16 short")
  expect land_of(tab)[4] == "Size 52.00 ha"
  expect area_names_of(tab)[28..] == [
    "North Extension copy", "Tagore Nagar", "E1", "E2", "Neem Bagh", "F1", "F2", "Phule Colony",
    "G1", "G2",
  ]
  tab.click(outline_row("Navagram"))
  expect town_of(tab) == ("Size 186.90 ha", "Navagram 61,637 people 48 short")
  expect figures_of(tab)[0] == "Residents 61,637 in 23 blocks"
  expect figures_of(tab)[2] == "Land to find 34.70 ha for 48 sites"
  tab.click(card("Hospital"))
  expect balances_of(tab) == ["Navagram 1,637 unserved, 1 site short"]

  tab.click("Undo")
  expect plan_file.from_text(tab.stored(:unsent, "plan") else "") == example_plan()
}

test "a duplicate gives up the same homes for a site, and releases it without the original" {
  set_time_limit(2m)
  var plan = example_plan()
  plan.add_site(id_of(plan, "G1"), plan.standards[2].reserved_site())
  tab = open_plan(plan)
  duplicate(tab, "G1")
  expect figures_of(tab)[1] == "Homes 570 210 given up for sites"
  tab.click("Change Secondary school in G1 copy")
  tab.click("Release")
  expect figures_of(tab)[1] == "Homes 780 all as planned"
  expect land_of(tab)[3] == "Unassigned 0.40 5.7%"

  tab.click(outline_row("G1"))
  expect figures_of(tab)[1] == "Homes 570 210 given up for sites"
  expect tab.is_visible("Change Secondary school in G1")
}

test "each duplicate takes the first name that's free" {
  set_time_limit(2m)
  tab = open_tab("/")
  for name in ["F2", "F2", "F2 copy"] { duplicate(tab, name) }
  expect names_between(tab, "F1", "Phule Colony")
    == ["F1", "F2", "F2 copy 2", "F2 copy", "F2 copy copy", "Phule Colony"]
  expect outline_of(tab).has("Neem Bagh 8,289 people 4 short")
}

test "a name that's taken in other capitals isn't free" {
  var plan = example_plan()
  plan.rename(id_of(plan, "F1"), "f2 COPY")
  tab = open_plan(plan)
  duplicate(tab, "F2")
  expect tab.texts(css("h1")) == ["F2 copy 2"]
}

test "an empty neighborhood can be duplicated, and the town can't" {
  set_time_limit(2m)
  var plan = example_plan()
  _ = plan.add_group(id_of(plan, "Riverside"), "Ward 9", :neighborhood)
  tab = open_plan(plan)
  duplicate(tab, "Ward 9")
  expect tab.is_visible("Made the neighborhood Ward 9 copy.")
  expect names_between(tab, "Ward 9", "North Extension")
    == ["Ward 9", "Ward 9 copy", "North Extension"]
  tab.click(outline_row("Navagram"))
  expect_example_town(tab)
  open_area_menu(tab, "Navagram")
  expect tab.texts(role(:menuitem)) == ["Rename", "Paste blocks from a spreadsheet"]
}

test "an existing facility isn't credited again in a duplicate, and the page says so" {
  set_time_limit(2m)
  var plan = example_plan()
  plan.add_site(id_of(plan, "A1"), Site { ..facility(school, 0), name: "Temple", standard: none })
  tab = open_plan(plan)
  duplicate(tab, "A1")
  expect tab.is_visible(
    "Made the block A1 copy, with 1 site. It leaves out 2 existing facilities, so that no place is credited twice."
  )
  expect sites_of(tab) == ["Temple Existing in A1 copy, 0.20 ha. It counts toward no standard."]
  expect figures_of(tab)[2] == "Room for sites 1.30 ha its homes are built"

  // The school's 12,000 places are now for 7,439 residents and 3,042 more.
  tab.click(card("Primary school"))
  expect balances_of(tab) == ["Fort Ward 1,519 to spare"]
}

test "a duplicate neither gives nor receives its original's shares, and the page says so" {
  set_time_limit(2m)
  plan = with_shares(example_plan(), "E1", [("Neem Bagh", 1000)])
  tab = open_plan(with_shares(plan, "A1", [("Tagore Nagar", 300), ("Gandhi Bazaar", 200)]))
  duplicate(tab, "Tagore Nagar")
  expect tab.count(css(".toast")) == 1
    and tab.is_visible(
      "Made the neighborhood Tagore Nagar copy, with 2 blocks and 1 site. It leaves out 2 shares, so that no place is credited twice."
    )
  tab.click(outline_row("North Extension"))
  tab.click(card("Primary school"))
  expect balances_of(tab)[..3] == [
    "Tagore Nagar 3,026 unserved, 1 site short",
    "Tagore Nagar copy 2,326 unserved, 1 site short",
    "Neem Bagh 2,537 unserved, 1 site short",
  ]
}
