import test_tabs { css, open_tab, role }
import ../pages {
  card, choose_for_area, figures_of, open_area_menu, open_plan, outline_of, outline_row,
}
import ../rules/block { Layout }
import ../rules/plan { Plan }
import ../rules/samples { layout_of, school, small_plan }

with test_tabs

test "a town is built up from nothing" {
  tab = open_plan(Plan("Newtown"))
  for (button, name) in [("Add sector", "North"), ("Add neighborhood", " Hill ")] {
    tab.click(button)
    tab.type("Name", name)
    tab.press("enter")
  }

  tab.click("Add block")
  tab.type("Name", "H1")
  tab.type("Planned housing (ha)", "6.25")
  tab.type("People per home", "4.2")
  expect tab.texts(css(".forecast"))
    == ["That's 625 homes for 2,625 residents, with 0.15 ha unassigned."]
  tab.click("Add")
  expect outline_of(tab)
    == ["Newtown 2,625 people", "North 2,625 people", "Hill 2,625 people", "H1 2,625 people"]
}

test "a form with a mistake stays open, says why and changes nothing" {
  tab = open_plan(small_plan())
  tab.click(outline_row("Fort"))
  tab.click("Add block")
  tab.click("Add")
  expect tab.texts(css(".mistake")) == ["Give it a name."] and tab.is_focused("Name")
  tab.type("Name", "F3")
  tab.type("Roads (ha)", "1.5")
  tab.click("Add")
  expect tab.texts(css(".mistake")) == ["Roads and housing come to 0.50 ha more than the size."]
  tab.press("escape")
  expect tab.count(css("dialog")) == 0 and tab.is_disabled("Undo")
}

test "a block can't be called built while a site stands on its housing" {
  var plan = small_plan()
  plan.add_site(4, school.reserved_site())
  tab = open_plan(plan)
  tab.click(outline_row("F2"))
  tab.click("Edit block")
  tab.type("Name", "F9")
  tab.click(role(:checkbox))
  tab.click("Save")
  expect tab.texts(css(".mistake"))
    == ["F9 has room for only 0.00 ha of sites. Its sites take 0.40 ha."]
  expect outline_of(tab).has("F2 800 people")
  tab.type("Planned housing (ha)", "1.5")
  tab.click("Save")
  expect figures_of(tab) == [
    "Residents 750 5.0 to a home",
    "Homes 150 all as planned",
    "Room for sites 0.10 ha its homes are built",
  ]
}

test "a block can shrink until its sites just fit, and no further" {
  set_time_limit(2m)
  tab = open_tab("/")
  tab.click(outline_row("A1"))
  tab.click("Edit block")
  tab.type("Size (ha)", "7.75")
  expect tab.texts(css(".forecast"))
    == ["That's 676 homes for 3,042 residents, with 0.00 ha unassigned."]
  for (size, forecast, refusal) in [
    (
      "7.74",
      "That leaves too little land for the block's sites.",
      "A1 has room for only 1.04 ha of sites. Its sites take 1.05 ha.",
    ),
    ("0", "These figures don't make a block yet.", "A block needs some land."),
  ] {
    tab.type("Size (ha)", size)
    expect tab.texts(css(".forecast")) == [forecast]
    tab.click("Save")
    expect tab.texts(css(".mistake")) == [refusal] and tab.stored(:unsent, "plan") is none
  }
}

test "an area is renamed and moved from its menu" {
  tab = open_plan(small_plan())
  choose_for_area(tab, "Mill", "Rename")
  tab.type("Name", "Mill Road")
  tab.click("Save")
  open_area_menu(tab, "Mill Road")
  tab.click("Move to")
  tab.click(role(:menuitem, "East"))
  expect outline_of(tab).has("East 8,000 people 4 short") and tab.is_visible("Up to East")
}

test "removing a sector asks first, and can be undone" {
  tab = open_plan(small_plan())
  tab.click(outline_row("West"))
  for answer in ["Cancel", "Remove"] {
    expect outline_of(tab).size == 10
    open_area_menu(tab, "West")
    tab.click("Remove")
    expect tab.is_visible("Everything in it goes too, including 3 blocks.")
    tab.click(css("dialog button", text: answer))
  }

  expect outline_of(tab)[0] == "Smalltown 2,000 people 2 short"
  tab.click("Undo")
  expect outline_of(tab).size == 10
}

test "blocks that share a name are told apart by their neighborhoods" {
  var plan = small_plan()
  plan.rename(6, "F1")
  tab = open_plan(plan)
  tab.click(card("Clinic"))
  tab.click("Reserve a site in West")
  expect tab.texts(role(:menuitem))
    == ["In F1 (Fort) costs no homes", "In F2 costs 10 homes", "In F1 (Mill) costs 10 homes"]
}

// West and East each have a Ward 1, with a block called A. West's has another, and East's is built.
fn plan_of_namesakes() -> Plan {
  var plan = small_plan()
  for id in [2, 8] { plan.rename(id, "Ward 1") }
  for id in [3, 4, 9] { plan.rename(id, "A") }
  plan.set_layout(9, Layout { ..layout_of(40_000), is_built: true })
  plan
}

test "areas that share a name, as their parents do, are told apart wherever they're listed" {
  tab = open_plan(plan_of_namesakes())
  tab.click("Add facility")
  expect tab.texts(css("dialog label:nth-child(2) option"))
    == ["A (Ward 1, West)", "A (Ward 1, West) #2", "M1", "A (Ward 1, East)"]
  tab.click("Cancel")

  tab.click(card("School"))
  expect tab.texts(css(".catchments .name")) == [
    "Ward 1 (West) 4,000 unserved, 1 site short",
    "Mill 6,000 unserved, 2 sites short",
    "Ward 1 (East) 2,000 unserved, 1 site short",
  ]
  tab.click("Reserve a site in Ward 1 (West)")
  tab.click("In A (Ward 1, West) #2 costs 40 homes")

  tab.click("Find land for 6 sites")
  expect tab.texts(css(".leftovers li"))[0] == "School: 1 site of 0.40 ha in Ward 1 (East)"
  tab.click("Cancel")

  tab.click(role(:tab, "Land schedule"))
  expect tab.texts(css("section[aria-label='Sites'] tbody tr"))
    == ["School reserved A (Ward 1, West) #2 Ward 1 (West) 5,000 0.40"]
}

test "a downloaded schedule says which of two areas of one name it's for" {
  tab = open_plan(plan_of_namesakes())
  tab.click(css(".area-row", text: "Ward 1 2,000 people 1 short"))
  tab.click(role(:tab, "Land schedule"))
  tab.click("Download CSV")
  file = tab.downloads()[0]
  expect file.name == "Ward 1 (East) land schedule.csv"
  expect file.text().contains("Land schedule for Ward 1 (East),")
}

test "an empty town is filled from a spreadsheet" {
  tab = open_plan(Plan("Newtown"))
  tab.click("Paste blocks from a spreadsheet")
  tab.click("Add blocks")
  expect tab.texts(css(".mistake")) == ["Paste at least one block."]
  tab.paste("Rows", "North\tHill\tH1\t2\t0.5\t1\t50\t5\nNorth\tHill\tH2\t3\t1\t2\t100\t4\n")
  tab.click("Add blocks")
  expect tab.is_visible("Added 2 blocks, and updated 0.")
  expect outline_of(tab)[2..] == ["Hill 1,050 people", "H1 250 people", "H2 800 people"]
}

test "removing a block leaves its neighborhood selected" {
  tab = open_plan(small_plan())
  choose_for_area(tab, "F2", "Remove")
  expect tab.texts(css("h1")) == ["Fort"] and figures_of(tab)[0] == "Residents 3,000 in 1 block"
}
