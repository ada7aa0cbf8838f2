// The example in README.md, step by step, with the figures that it gives.
import test_tabs { css, open_tab, role }
import ./pages {
  balances_of, card, choose_for_area, expect_example_town, figures_of, outline_of, outline_row,
}

with test_tabs

test "the example goes from a shortage to a land schedule, and then pastes a block" {
  set_time_limit(2m)
  tab = open_tab("/")
  tab.resize(1280, 1600)
  expect_example_town(tab)

  tab.click(outline_row("Phule Colony"))
  expect figures_of(tab) == [
    "Residents 6,345 in 2 blocks",
    "Homes 1,410 all as planned",
    "Land to find 1.80 ha for 4 sites",
  ]
  tab.click(card("Primary school"))
  expect balances_of(tab) == ["Phule Colony 6,345 unserved, 2 sites short"]
  expect tab.texts(css("#map .balance"))[0] == "4,561 to spare"

  tab.click("Find land for 4 sites")
  expect tab.texts(css(".placements li")) == ["Primary school in G1, G2", "Local park in G1, G2"]
  expect tab.texts(css(".effects > div"))
    == ["Homes 1,410 → 1,245", "Residents 6,345 → 5,603", "Unassigned ha 0.70 → 0.00"]
  tab.click("Reserve 4 sites")
  expect outline_of(tab)[0] == "Navagram 43,687 people 27 short"

  tab.click(role(:tab, "Land schedule"))
  expect tab.texts(css("section[aria-label='Land use'] tbody tr")) == [
    "Phule Colony Neighborhood 8.30 2.50 1.80 0.00 12.60 1,245 5,603",
    "G1 Block 4.70 1.40 0.90 0.00 7.00 705 3,173",
    "G2 Block 3.60 1.10 0.90 0.00 5.60 540 2,430",
  ]
  expect tab.is_visible("Nothing is short at this level or below it.")

  tab.click(role(:tab, "Plan"))
  choose_for_area(tab, "Navagram", "Paste blocks from a spreadsheet")
  tab.paste(
    "Rows",
    """
      Sector, Neighborhood, Block, Size, Roads, Housing, Homes per ha, People per home, Built
      Riverside, Ashok Vihar, D4, 8, 1.6, 5.6, 100, 4.5, no
      """,
  )
  tab.click("Add blocks")
  expect tab.is_visible("Added 1 block, and updated 0.")
  expect outline_of(tab).has("D4 2,520 people")
}
