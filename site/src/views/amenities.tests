import test_tabs { BrowserTab, css, open_tab }
import ../pages { card, cards_of, open_plan, outline_row }
import ../rules/plan { Plan }
import ../rules/samples { facility, school, small_plan }

with test_tabs

// Fort's school has room for 9,000, and Mill has land for one of the two that it needs.
fn open_uneven_town() -> BrowserTab {
  var plan = small_plan()
  plan.add_site(3, facility(school, 9000))
  plan.add_site(6, school.reserved_site())
  open_plan(plan)
}

test "a surplus in one neighborhood leaves the others' shortages showing" {
  tab = open_uneven_town()
  expect cards_of(tab) == [
    "School 0.40 ha for every 5,000 2 sites short 0.80 ha",
    "Clinic 0.10 ha for every 8,000 3 sites short 0.30 ha",
  ]
  tab.click(card("School"))
  expect tab.texts(css(".served > div"))
    == ["Served now 4,000", "By reserved sites 5,000", "Unserved 2,800"]
  expect tab.texts(css(".catchments .name")) == [
    "Fort 5,000 to spare",
    "Mill 800 unserved, 1 site short",
    "Lake 2,000 unserved, 1 site short",
  ]
  expect tab.is_visible(
    "There's spare capacity for 5,000, but it can't serve another neighborhood unless it's shared."
  )
}

test "a screen reader hears each card's name with the verdict that it shows, open or closed" {
  var plan = small_plan()
  plan.add_site(3, facility(school, 9000))
  _ = plan.add_group(1, "Empty", :neighborhood)
  tab = open_plan(plan)
  var heard = Set<Text>()
  for area in ["Smalltown", "Fort", "Lake", "Empty"] {
    tab.click(outline_row(area))
    for index, name in ["School", "Clinic"] {
      shown = tab.texts(css(".amenity .verdict"))[index]
      (words, land) = shown.cut_text(" short")
      verdict = if land is none { "{words}" } else { "{words} short" }
      expect tab.name_of(card(name)) == "{name}, {verdict}"
      tab.click(card(name))
      expect tab.name_of(card(name)) == "{name}, {verdict}"
      heard.add(verdict)
    }
  }

  expect ["Met", "No residents", "1 site short", "3 sites short"].all(it => heard.has(it))
}

test "a card's bar is as long as the share that's served" {
  tab = open_uneven_town()
  bar = `[data-category="school"] .coverage`
  whole = tab.bounding_box(css(bar)).width
  expect (tab.bounding_box(css("{bar} .existing")).width / whole - 4000.0 / 11_800.0).abs() < 0.005
  expect (tab.bounding_box(css("{bar} .reserved")).width / whole - 5000.0 / 11_800.0).abs() < 0.005
}

test "a neighborhood shows its own amenities, and those for all of its sector" {
  tab = open_uneven_town()
  tab.click(outline_row("Fort"))
  expect tab.texts(css(".level h3")).map(title => title.lower_ascii())
    == ["for this neighborhood", "for all of west"]
  expect cards_of(tab) == [
    "School 0.40 ha for every 5,000 Met",
    "Clinic 0.10 ha for every 8,000 2 sites short 0.20 ha",
  ]
}

test "an open card marks its short catchments on the map" {
  tab = open_uneven_town()
  tab.resize(1800, 900)  // A neighborhood that's drawn narrow shows only its name.
  tab.click(card("School"))
  expect tab.texts(css(`#map [data-level="block"][data-state="short"]`)) == ["M1", "L1"]
  expect tab.texts(css(`#map [data-level="block"][data-state="met"]`)) == ["F1", "F2"]
  expect tab.texts(css("#map .balance")) == ["5,000 to spare", "800 unserved", "2,000 unserved"]
  tab.click(card("School"))
  expect tab.count(css("#map [data-state]")) == 0
}

test "a plan that has no standards points to where they're entered" {
  tab = open_plan(Plan("Newtown"))
  tab.click("Enter them")
  expect tab.is_visible("There are no standards yet, so nothing can be short.")
}

test "the cards of each higher level are headed by the area that they're for" {
  tab = open_tab("/")
  tab.click(outline_row("Fort Ward"))
  expect tab.texts(css(".level h3")).map(title => title.lower_ascii())
    == ["for this neighborhood", "for all of old town", "for all of navagram"]
}
