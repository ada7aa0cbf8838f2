import test_tabs { BrowserTab, css, role }
import ../pages { open_plan, outline_of }
import ../rules/example { example_plan }
import ../rules/plan { Plan }
import ../rules/samples { facility, school, small_plan }

with test_tabs

fn open_standards(plan: Plan) -> BrowserTab {
  tab = open_plan(plan)
  tab.click(role(:tab, "Standards"))
  tab
}

fn rows_of(tab: BrowserTab) -> List<Text> { tab.texts(css("tbody tr")) }

test "a new standard is checked, listed and applied" {
  tab = open_standards(small_plan())
  tab.click("Add standard")
  tab.type("Name", " school")
  tab.type(role(:field, "Provided in each"), "Town")
  tab.type("Population one site serves", "0")
  tab.type("Land for a site (ha)", "5")
  tab.click("Save")
  expect tab.texts(css(".mistake")) == ["Another standard has that name."]
  tab.type("Name", "College")
  tab.click("Save")
  expect tab.texts(css(".mistake")) == ["A site has to serve someone."]
  tab.type("Population one site serves", "1,25,000")
  tab.click("Save")
  expect rows_of(tab) == [
    "School Neighborhood 5,000 people 0.40 ha",
    "Clinic Sector 8,000 people 0.10 ha",
    "College Town 1,25,000 people 5.00 ha",
  ]
  expect outline_of(tab)[..2] == ["Smalltown 12,000 people 8 short", "West 10,000 people 5 short"]
}

test "a standard needs some land, and serves 10 crore people at most" {
  set_time_limit(2m)
  tab = open_standards(example_plan())
  tab.click("Edit Primary school")
  tab.type("Land for a site (ha)", "0")
  tab.click("Save")
  expect tab.texts(css(".mistake")) == ["A site needs some land."]
  tab.type("Land for a site (ha)", "0.4")
  tab.type("Population one site serves", "10,00,00,001")
  tab.click("Save")
  expect tab.texts(css(".mistake")) == ["Give the population as a whole number, up to 10 crore."]
  tab.type("Population one site serves", "10,00,00,000")
  tab.click("Save")
  expect rows_of(tab)[0] == "Primary school Neighborhood 10,00,00,000 people 0.40 ha"
  expect outline_of(tab)[0] == "Navagram 44,429 people 27 short"
}

test "a no-break space doesn't make a standard's name a new one" {
  set_time_limit(2m)
  tab = open_standards(example_plan())
  tab.click("Add standard")
  tab.type("Name", "Primary\u{a0}school")
  tab.type("Population one site serves", "5,000")
  tab.type("Land for a site (ha)", "0.4")
  tab.click("Save")
  expect tab.texts(css(".mistake")) == ["Another standard has that name."]
}

test "a larger standard resizes its reserved sites, and says which no longer fit" {
  var plan = small_plan()
  plan.add_site(4, school.reserved_site())
  plan.add_site(9, school.reserved_site())
  tab = open_standards(plan)
  tab.click("Edit School")
  tab.type("Land for a site (ha)", "3")
  tab.click("Save")
  expect tab.is_visible("Released 1 reserved site that no longer fitted.")
  expect outline_of(tab).has("F2 1,000 people") and outline_of(tab).has("L1 500 people")
}

test "removing a standard says what becomes of its sites" {
  var plan = small_plan()
  for site in [school.reserved_site(), school.reserved_site(), facility(school, 10)] {
    plan.add_site(4, site)
  }

  tab = open_standards(plan)
  tab.click("Remove School")
  expect tab.is_visible(
    "This releases 2 reserved sites, and leaves 1 existing facility counting toward no standard."
  )
  tab.click("Remove")
  expect rows_of(tab) == ["Clinic Sector 8,000 people 0.10 ha"]
    and outline_of(tab).has("F2 900 people")
}
