import test_tabs { BrowserTab, css, open_tab }
import ../pages { card, cards_of, open_plan, outline_of, outline_row, sites_of, with_shares }
import ../rules/block { Site }
import ../rules/example { example_plan }
import ../rules/samples { facility, school, small_plan }

with test_tabs

const one_short = "Primary school 0.40 ha for every 5,000 1 site short 0.40 ha"

fn add_vidyalaya(tab: BrowserTab, block: Str, name: Str = "kaveri vidyalaya") {
  tab.click(outline_row(block))
  tab.click("Add facility")
  tab.type("Name", name)
  tab.type("Counts toward", "Primary school")
  tab.type("Land (ha)", "0.40")
  tab.type("Population it can serve", "5,000")
  tab.click("Save")
}

test "a facility that's already in its area is only saved again after a yes" {
  set_time_limit(2m)
  tab = open_tab("/")
  add_vidyalaya(tab, "C3")
  expect cards_of(tab)[0] == one_short
  expect tab.has_text(css("dialog"), "Kaveri Nagar already has Kaveri Vidyalaya in C1.")
  tab.click("Go back")
  expect cards_of(tab)[0] == one_short and tab.stored(:unsent, "plan") is none
  expect tab.name_of(card("Primary school")) == "Primary school, 1 site short"
  expect ["Name", "Land (ha)", "Population it can serve"].map(field => tab.value(field))
    == ["kaveri vidyalaya", "0.40", "5,000"]

  tab.click("Save")
  tab.click("Save anyway")
  expect cards_of(tab)[0] == "Primary school 0.40 ha for every 5,000 Met"
  expect sites_of(tab)
    == ["kaveri vidyalaya Existing in C3, 0.40 ha. For up to 5,000 in Kaveri Nagar."]
}

test "a second space in a facility's name doesn't get it past the question" {
  set_time_limit(2m)
  tab = open_tab("/")
  add_vidyalaya(tab, "C3", name: "Kaveri  Vidyalaya")
  expect tab.is_visible("Is this another facility?")
  tab.click("Go back")
  expect cards_of(tab)[0] == one_short and tab.stored(:unsent, "plan") is none
}

test "a facility with a namesake in another area is saved with no question" {
  set_time_limit(2m)
  tab = open_tab("/")
  add_vidyalaya(tab, "D2")
  expect tab.count(css("dialog")) == 0
  expect sites_of(tab)
    == ["kaveri vidyalaya Existing in D2, 0.40 ha. For up to 5,000 in Ashok Vihar."]
}

test "a facility that's shared with the area is asked about too" {
  set_time_limit(2m)
  tab = open_plan(with_shares(example_plan(), "A1", [("Gandhi Bazaar", 4561)]))
  tab.click(outline_row("B1"))
  tab.click("Add facility")
  tab.type("Name", "zilla parishad school")
  tab.type("Land (ha)", "0.40")
  tab.type("Population it can serve", "5,000")
  tab.click("Save")
  expect tab.has_text(
    css("dialog"),
    "Gandhi Bazaar already has places at Zilla Parishad School in A1.",
  )
  tab.click("Go back")
  expect cards_of(tab)[0] == one_short and tab.stored(:unsent, "plan") is none
}

test "another tab's change withdraws the question, and no facility is saved" {
  set_time_limit(2m)
  (first, second) = (open_tab("/"), open_tab("/"))
  add_vidyalaya(first, "C3")
  expect first.is_visible("Save anyway")
  second.drag(outline_row("D3"), outline_row("Neem Bagh"))
  expect first.count(css("dialog")) == 0 and sites_of(first).is_empty()
  expect outline_of(first) == outline_of(second) and cards_of(first)[0] == one_short
}

test "a plan that has a pair credits both, and an edit only asks if it moves one" {
  var plan = small_plan()
  for block in [3, 4] { plan.add_site(block, facility(school, 2000)) }
  tab = open_plan(plan)
  tab.click(outline_row("Fort"))
  expect cards_of(tab)[0] == "School 0.40 ha for every 5,000 Met"
  for (field, text) in [("Population it can serve", "2,500"), ("Stands in", "F2")] {
    tab.click("Change Old School in F1")
    tab.click("Edit")
    tab.type(field, text)
    tab.click("Save")
  }

  expect tab.has_text(css("dialog"), "Fort already has Old School in F2.")

  // Undo's keys can't change the plan under the question either.
  tab.press("ctrl+z")
  tab.click("Go back")
  expect sites_of(tab) == [
    "Old School Existing in F1, 0.20 ha. For up to 2,500 in Fort.",
    "Old School Existing in F2, 0.20 ha. For up to 2,000 in Fort.",
  ]
}

test "marking a reserved site as built asks too, and a yes doesn't get it past its block's room" {
  var plan = small_plan()
  for block in [3, 4] {
    plan.add_site(block, Site { ..facility(school, 100), name: "SCHOOL" })
  }

  plan.add_site(4, school.reserved_site())
  tab = open_plan(plan)
  tab.click(outline_row("F2"))
  tab.click("Change School in F2")
  tab.click("Mark as built")
  tab.type("Land (ha)", "2")
  tab.click("Save")
  expect tab.has_text(css("dialog"), "Fort already has SCHOOL in F1 and in F2.")
  tab.click("Save anyway")
  expect tab.texts(css(".mistake")) == ["F2 has room for only 1.80 ha of sites."]
  expect tab.is_focused("Land (ha)") and tab.stored(:unsent, "plan") is none
}
