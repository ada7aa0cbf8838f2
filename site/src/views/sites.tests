import test_tabs { BrowserTab, css, open_tab, role }
import ../pages {
  card, cards_of, figures_of, land_of, open_plan, outline_of, outline_row, sites_of,
}
import ../rules/block { Site }
import ../rules/plan { Plan }
import ../rules/plan_file
import ../rules/samples { clinic, facility, school, small_plan }

with test_tabs

test "a new facility is credited to the area that its form names" {
  tab = open_plan(small_plan())
  tab.click("Add facility")
  tab.type("Name", "Mill Clinic")
  tab.type("Counts toward", "Clinic")
  tab.type("Stands in", "M1")
  expect tab.has_text(css(".forecast"), "It's credited to West alone.")
  tab.type("Land (ha)", "13")
  tab.click("Save")
  expect tab.is_focused("Population it can serve")
  tab.type("Population it can serve", "1,00,000")
  tab.click("Save")
  expect tab.texts(css(".mistake")) == ["M1 has room for only 12.00 ha of sites."]
  tab.type("Land (ha)", "0.1")
  tab.click("Save")
  expect cards_of(tab)[1] == "Clinic 0.10 ha for every 8,000 1 site short 0.10 ha"
  tab.click(outline_row("Mill"))
  expect sites_of(tab) == ["Mill Clinic Existing in M1, 0.10 ha. For up to 1,00,000 in West."]
}

test "a facility that counts toward no standard only takes land" {
  tab = open_plan(small_plan())
  tab.click(outline_row("F1"))
  tab.click("Add facility")
  tab.type("Name", "Temple")
  tab.type("Counts toward", "No standard")
  tab.type("Land (ha)", "0.025")
  tab.click("Save")
  expect sites_of(tab) == ["Temple Existing in F1, 0.025 ha. It counts toward no standard."]
  expect land_of(tab)[2..4] == ["Amenities 0.025 0.3%", "Unassigned 1.975 21.9%"]
  expect outline_of(tab)[0] == "Smalltown 12,000 people 7 short"
}

test "a facility that can serve nobody meets no shortage, and has no places to share" {
  set_time_limit(2m)
  tab = open_tab("/")
  tab.click(outline_row("C3"))
  tab.click("Add facility")
  tab.type("Name", "Closed School")
  tab.type("Counts toward", "Primary school")
  tab.type("Land (ha)", "0.40")
  tab.type("Population it can serve", "0")
  tab.click("Save")
  expect sites_of(tab) == ["Closed School Existing in C3, 0.40 ha. For up to 0 in Kaveri Nagar."]
  tab.click("Change Closed School in C3")
  expect tab.texts(role(:menuitem)) == ["Edit", "No places to share", "Remove"]
  expect tab.is_disabled(role(:menuitem, "No places to share"))
  expect outline_of(tab)[0] == "Navagram 44,429 people 31 short"
}

test "a facility keeps its capacity while it counts toward no standard" {
  var plan = small_plan()
  plan.add_site(3, facility(school, 4321))
  plan.remove_standard(school.id)
  tab = open_plan(plan)
  tab.click(outline_row("F1"))
  for (field, text) in [("Land (ha)", "0.3"), ("Counts toward", "Clinic")] {
    tab.click("Change Old School in F1")
    tab.click("Edit")
    tab.type(field, text)
    tab.click("Save")
  }

  expect sites_of(tab) == ["Old School Existing in F1, 0.30 ha. For up to 4,321 in West."]
}

test "moving a facility moves its credit, and doesn't copy it" {
  var plan = small_plan()
  plan.add_site(3, facility(school, 5000))
  tab = open_plan(plan)
  tab.click(outline_row("Fort"))
  tab.click("Change Old School in F1")
  tab.click("Edit")
  tab.type("Stands in", "L1")
  tab.click("Save")
  expect sites_of(tab).is_empty()
  expect outline_of(tab).has("Fort 4,000 people 1 short")
    and outline_of(tab).has("Lake 1,900 people")
}

test "a block's land is reserved, built on and released" {
  tab = open_plan(small_plan())
  tab.click(outline_row("F2"))
  for choice in ["School costs 40 homes", "Clinic costs 10 homes"] {
    tab.click("Reserve a site")
    tab.click(choice)
  }

  expect figures_of(tab)[2] == "Room for sites 1.50 ha if homes give way"
  tab.click("Change School in F2")
  tab.click("Mark as built")
  tab.click("Save")
  tab.click("Change Clinic in F2")
  tab.click("Release")
  expect sites_of(tab) == ["School Existing in F2, 0.40 ha. For up to 5,000 in Fort."]
  expect figures_of(tab)[1] == "Homes 160 40 given up for sites"
}

const school_menu = "Change Zilla Parishad School in A1"
const dispensary_menu = "Change Fort Dispensary in A1"

fn open_a1() -> BrowserTab {
  tab = open_tab("/")
  tab.click(outline_row("A1"))
  tab
}

fn facility_names_of(tab: BrowserTab) -> List<Text> {
  sites_of(tab).map(line => "{line.cut_text(" Existing in ").0}")
}

test "an edit by keyboard leaves a site in its place with the focus, so Remove takes that one" {
  set_time_limit(2m)
  tab = open_a1()
  tab.press_in(school_menu, "enter")
  tab.press("enter")
  if each(false, true) { tab.type("Land (ha)", "0.8") }
  tab.press_in("Name", "enter")
  expect facility_names_of(tab) == ["Zilla Parishad School", "Fort Dispensary"]
  expect tab.is_focused(school_menu)
  for key in ["enter", "end", "enter"] { tab.press(key) }
  expect facility_names_of(tab) == ["Fort Dispensary"]
  expect outline_of(tab)[0] == "Navagram 44,429 people 33 short"
  expect outline_of(tab).has("Fort Ward 7,439 people 2 short")
  expect cards_of(tab)[0] == "Primary school 0.40 ha for every 5,000 2 sites short 0.80 ha"
}

test "Undo doesn't pass an open menu to the site that it brings back" {
  set_time_limit(2m)
  tab = open_a1()
  tab.click(school_menu)
  tab.click("Remove")
  tab.click(dispensary_menu)
  expect tab.count(role(:menu)) == 1
  tab.press("ctrl+z")
  expect facility_names_of(tab) == ["Zilla Parishad School", "Fort Dispensary"]
  expect tab.count(role(:menu)) == 0 and not tab.is_focused(school_menu)
}

test "a site's menu closes when another tab removes the site" {
  set_time_limit(2m)
  (first, second) = (open_a1(), open_a1())
  first.click(school_menu)
  expect first.count(role(:menu)) == 1
  second.click(school_menu)
  second.click("Remove")
  expect facility_names_of(first) == ["Fort Dispensary"]
  expect first.count(role(:menu)) == 0 and not first.is_focused(dispensary_menu)
}

// Only their positions tell the middle two apart.
const four_sites: List<Site> = [
  facility(school, 9000),
  school.reserved_site(),
  school.reserved_site(),
  facility(clinic, 100),
]

fn plan_with(sites: [Site]) -> Plan {
  var plan = small_plan()
  for site in sites { plan.add_site(3, site) }
  plan
}

fn menu_at(row: Int) -> Text { css(".sites li:nth-child({row + 1}) [aria-haspopup]") }

// The row whose menu is open or has the focus, and so would take the next keys.
fn active_row(tab: BrowserTab) -> Int? {
  List.filled_by(sites_of(tab).size, row => Int(row)).first_where(row => {
    tab.is_focused(menu_at(row)) or tab.attribute(menu_at(row), "aria-expanded") == "true"
  })
}

// Opens a row's menu or just goes to it, and makes a change that leaves its site at `now`.
fn expect_no_handover(tab: BrowserTab, row: Int, now: Int?, is_open: Bool, change: fn()) {
  if is_open { tab.click(menu_at(row)) } else { tab.focus(menu_at(row)) }
  expect active_row(tab) == row
  before = sites_of(tab)
  change()
  expect sites_of(tab) != before and (active_row(tab) is none or active_row(tab) == now)
  tab.press("escape")
}

test "whichever site comes or goes, no menu passes from one site to another" {
  set_time_limit(2m)
  (gone, is_open) = (each(0..4), each(true, false))
  var three_sites = four_sites
  three_sites.remove(gone)
  tab = open_plan(plan_with(four_sites))
  tab.click(outline_row(if is_open { "F1" } else { "Fort" }))

  // Where each of the four is once one has gone.
  later = List.filled_by(4, row => if row == gone { none } else { some(row - Int(row > gone)) })
  for row in 0..4 {
    expect_no_handover(tab, row, later[row], is_open, () => {
      tab.store(:local, "plan", plan_file.to_text(plan_with(three_sites)))
    })

    tab.store(:local, "plan", plan_file.to_text(plan_with(four_sites)))
  }

  tab.click(menu_at(gone))
  tab.click(if four_sites[gone].status == :reserved { "Release" } else { "Remove" })
  expect active_row(tab) is none
  for row in 0..4 {
    now = later[row] else continue
    expect_no_handover(tab, now, row, is_open, () => tab.press("ctrl+z"))
    expect_no_handover(tab, row, now, is_open, () => tab.press("ctrl+shift+z"))
  }
}

test "a site's forms give the focus back to its own menu, wherever that now is" {
  set_time_limit(2m)
  (row, shown) = (each(0..4), each("F1", "Fort"))
  var plan = plan_with(four_sites)
  plan.add_site(4, Site { ..facility(school, 100), name: "Annex" })
  tab = open_plan(plan)
  tab.click(outline_row(shown))
  tab.click(menu_at(row))
  tab.click("Share places")
  tab.type(css(".share-rows input"), "50")
  tab.click("Save")
  expect active_row(tab) == row

  // It's asked about, once it has a namesake.
  for (name, answer) in [("Other", "Cancel"), ("Other", "Save"), ("Annex", "Save")] {
    tab.press("enter")
    tab.press("enter")
    tab.type("Name", name)
    tab.click(answer)
    if name == "Annex" and four_sites[row].standard == school.id { tab.click("Save anyway") }
    expect active_row(tab) == row and sites_of(tab)[row].starts_with(name) == (answer == "Save")
  }

  tab.press("enter")
  tab.press("enter")
  tab.type("Name", "Moved")
  tab.type("Stands in", "F2")
  tab.click("Save")
  if shown == "F1" {
    expect active_row(tab) is none and tab.is_focused(css(".sites ul"))
  } else {
    expect active_row(tab) == 4 and sites_of(tab)[4].starts_with("Moved Existing in F2")
  }
}

test "a short area's offer doesn't pass the focus to another site's" {
  set_time_limit(2m)
  other = Site { ..facility(school, 500), name: "Annex" }
  tab = open_plan(plan_with([facility(school, 9000), other, facility(school, 9000)]))
  tab.click(outline_row("Mill"))
  tab.click(card("School"))
  tab.press_in("Share places with Mill", "enter")
  expect tab.is_focused(css("[role=menuitem]:first-of-type", showing: "Old School"))
  tab.store(:local, "plan", plan_file.to_text(plan_with([other, facility(school, 9000)])))
  expect not tab.is_focused("Annex in F1 500 places")
}
