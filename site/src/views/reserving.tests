import test_tabs { BrowserTab, css, open_tab, role }
import ../pages {
  card, figures_of, land_of, open_plan, outline_of, outline_row, room_below_buttons, sites_of,
}
import ../rules/block { Layout }
import ../rules/samples { facility, layout_of, school, small_plan }
import ../rules/standard { SiteLand, Standard }

with test_tabs

test "reserving a site costs the homes that its menu said" {
  tab = open_plan(small_plan())
  tab.click(outline_row("Fort"))
  tab.click(card("School"))
  tab.click("Reserve a site in Fort")
  expect tab.texts(role(:menuitem)) == ["In F1 costs no homes", "In F2 costs 40 homes"]
  tab.click("In F2 costs 40 homes")
  expect figures_of(tab) == [
    "Residents 3,800 in 2 blocks",
    "Homes 760 40 given up for sites",
    "Land to find 0.00 ha nothing is short",
  ]
  expect land_of(tab) == [
    "Housing 7.60 63.3%",
    "Roads 2.00 16.7%",
    "Amenities 0.40 3.3%",
    "Unassigned 2.00 16.7%",
    "Size 12.00 ha",
  ]
}

test "finding land shows its cost first, and is one step to undo" {
  tab = open_plan(small_plan())
  tab.click("Find land for 7 sites")
  expect tab.texts(css(".lead")) == [
    "This reserves 1.90 ha. With the others in place, each site is where it costs the fewest homes without adding to a shortage.",
  ]
  expect tab.texts(css(".effects > div"))
    == ["Homes 2,400 → 2,270", "Residents 12,000 → 11,350", "Unassigned ha 2.00 → 1.40"]
  expect tab.texts(css(".placements li")) == ["School in F1, M1 ×2, L1", "Clinic in F1 ×2, L1"]
  tab.click("Cancel")
  expect tab.is_disabled("Undo")
  tab.click("Find land for 7 sites")
  tab.click("Reserve 7 sites")
  expect outline_of(tab)[0] == "Smalltown 11,350 people"
  tab.click("Undo")
  expect outline_of(tab)[0] == "Smalltown 12,000 people 7 short"
}

test "the example's proposal shows and reserves its sites where they've moved to" {
  tab = open_tab("/")
  tab.click("Find land for 31 sites")
  expect tab.texts(css(".effects > div"))[0] == "Homes 9,873 → 9,112"
  expect tab.texts(css(".placements li")).has("Secondary school in D3, F1, F2")
  tab.click(css("dialog .primary"))
  tab.click(outline_row("F2"))
  expect figures_of(tab)[1] == "Homes 272 80 given up for sites"
}

test "a neighborhood that has free land gets its sites, and gives up no homes" {
  set_time_limit(2m)
  tab = open_tab("/")
  tab.click(outline_row("Neem Bagh"))
  tab.click("Find land for 2 sites")
  expect tab.texts(css(".placements li")) == ["Primary school in F2", "Local park in F1"]
  expect tab.texts(css(".effects > div"))
    == ["Homes 786", "Residents 3,537", "Unassigned ha 5.20 → 4.30"]
  tab.click("Reserve 2 sites")
  expect outline_of(tab)[0] == "Navagram 44,429 people 29 short"
  tab.click(role(:tab, "Land schedule"))
  expect tab.texts(css("h1")) == ["Neem Bagh"]
  expect tab.is_visible("Nothing is short at this level or below it.")
}

test "the proposal says when displaced homes make a site unnecessary" {
  var plan = small_plan()
  plan.set_layout(6, layout_of(102_000))
  tab = open_plan(plan)
  tab.click(outline_row("Mill"))
  tab.click("Find land for 2 sites")
  expect tab.has_text(css(".lead"), "With fewer residents, 1 other site is no longer needed.")
  expect tab.is_visible("Reserve 1 site")
}

test "where every home is built, the page says that it found no room" {
  var plan = small_plan()
  plan.set_layout(6, Layout { ..layout_of(120_000), is_built: true })
  tab = open_plan(plan)
  tab.click(outline_row("Mill"))
  tab.click("Find land for 2 sites")
  expect tab.texts(css(".leftovers strong")) == ["This search found no room for these"]
  expect tab.texts(css(".leftovers li")) == ["School: 2 sites of 0.40 ha in Mill"]
  expect tab.has_text(css(".leftovers"), "share places from another area")
  expect tab.texts(css("dialog button")) == ["Cancel"]
  tab.click("Cancel")
  tab.click(card("School"))
  tab.click("Reserve a site in Mill")
  expect tab.texts(role(:menuitem)) == ["No block here has room"]
}

test "a site that regrouping has made unnecessary can be released" {
  var plan = small_plan()
  plan.add_site(3, facility(school, 9000))
  plan.add_site(9, school.reserved_site())
  tab = open_plan(plan)
  expect tab.count(css(".spare")) == 0
  tab.drag(outline_row("L1"), outline_row("Fort"))
  expect tab.is_visible("1 reserved site is no longer needed.")
  tab.click("Release it")
  expect figures_of(tab)[1] == "Homes 2,400 all as planned"
}

test "Release gives back the homes that a spare site had displaced" {
  var plan = small_plan()
  for block in [3, 4] { plan.add_site(block, school.reserved_site()) }
  tab = open_plan(plan)
  tab.click(outline_row("Fort"))
  expect tab.is_visible("1 reserved site is no longer needed.")
  tab.click("Release it")
  expect figures_of(tab)[1] == "Homes 800 all as planned"
  expect sites_of(tab) == ["School Reserved in F1, 0.40 ha. For up to 5,000 in Fort."]
}

test "several spare sites are released together, and one Undo brings them all back" {
  set_time_limit(2m)
  tab = open_tab("/")
  tab.click(outline_row("F1"))
  for _ in 0..3 {
    tab.click("Reserve a site")
    tab.click("Primary school costs no homes")
  }

  line = "Primary school Reserved in F1, 0.40 ha. For up to 5,000 in Neem Bagh."
  expect tab.is_visible("2 reserved sites are no longer needed.")
  tab.click("Release them")
  expect sites_of(tab) == [line]
  expect outline_of(tab)[0] == "Navagram 44,429 people 30 short"
  tab.click("Undo")
  expect sites_of(tab) == [line, line, line]
}

// Fort needs two schools and thousands of taps. Large taps displace the second school's residents.
fn find_land_for_taps(land: SiteLand) -> BrowserTab {
  var plan = small_plan()
  plan.set_layout(3, Layout { ..layout_of(20_000, unassigned: 8000), is_built: true })
  plan.set_layout(4, layout_of(84_000))
  _ = plan.set_standard(Standard { ..school, id: 903, name: "Tap", serves: 1, land })
  tab = open_plan(plan)
  tab.click(outline_row("Fort"))
  tab.click(css("aside > .primary"))
  tab
}

test "a proposal that's cut short with 499 sites doesn't say that it stops at 500" {
  set_time_limit(2m)
  tab = find_land_for_taps(20)
  expect tab.is_visible("Reserve 499 sites")
  expect tab.texts(css(".leftovers")) == [
    "There are too many sites to find at once. Check the standards, or find land again afterward.",
  ]
}

test "a proposal that's cut short speaks of 500 sites just when it lists that many" {
  set_time_limit(2m)
  tab = find_land_for_taps(each(1, 7, 8, 100))
  expect tab.has_text(css(".leftovers"), "500") == tab.has_text(css("dialog .primary"), "500")
}

test "on a phone, the proposal has room below its buttons" {
  tab = open_tab("/")
  tab.resize(390, 800)
  tab.click("Find land for 31 sites")
  expect room_below_buttons(tab, "Reserve 25 sites") >= 16.0
}
