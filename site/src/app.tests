import test_tabs { css, open_tab, role }
import ./pages {
  choose_for_area, figures_of, land_of, open_area_menu, open_plan, outline_of, outline_row,
  room_below_buttons, sites_of,
}
import ./rules/samples { clinic, facility, school, small_plan }

with test_tabs

test "a first visit shows the example town" {
  tab = open_tab("/")
  expect tab.texts(css("h1")) == ["Navagram"] and tab.is_disabled("Undo")
}

test "the outline gives each area's residents and the sites that it's short of" {
  expect outline_of(open_plan(small_plan())) == [
    "Smalltown 12,000 people 7 short", "West 10,000 people 5 short", "Fort 4,000 people 1 short",
    "F1 3,000 people", "F2 1,000 people", "Mill 6,000 people 2 short", "M1 6,000 people",
    "East 2,000 people 2 short", "Lake 2,000 people 1 short", "L1 2,000 people",
  ]
}

test "selecting an area shows its own figures and land" {
  tab = open_plan(small_plan())
  tab.click(outline_row("West"))
  expect figures_of(tab) == [
    "Residents 10,000 in 3 blocks",
    "Homes 2,000 all as planned",
    "Land to find 1.40 ha for 5 sites",
  ]
  expect land_of(tab) == [
    "Housing 20.00 80.0%",
    "Roads 3.00 12.0%",
    "Amenities 0.00 0.0%",
    "Unassigned 2.00 8.0%",
    "Size 25.00 ha",
  ]
  whole = tab.bounding_box(css(".bar")).width
  expect (tab.bounding_box(css(".bar [data-use=housing]")).width / whole - 0.8).abs() < 0.01
  tab.click("Up to Smalltown")
  expect land_of(tab).last() == "Size 30.00 ha"
}

test "regrouping in the outline is recalculated, saved and undone" {
  tab = open_plan(small_plan())
  tab.drag(outline_row("F2"), outline_row("Lake"))
  expect outline_of(tab)[1] == "West 9,000 people 5 short"
  tab.click("Undo")
  expect outline_of(tab)[1] == "West 10,000 people 5 short"
  tab.click("Redo")
  tab.reload()
  expect outline_of(tab).has("Lake 3,000 people 1 short")
}

// A browser writes `:local` to the disk up to a minute late, so a power cut puts back its old text.
test "a change outlasts a browser that's killed just after it" {
  tab = open_plan(small_plan())
  on_disk = tab.stored(:local, "plan")
  tab.drag(outline_row("F2"), outline_row("Lake"))
  tab.store(:local, "plan", on_disk, is_heard: false)
  tab.reload()
  expect outline_of(tab).has("Lake 3,000 people 1 short")
}

test "the keyboard puts the outline in order" {
  tab = open_plan(small_plan())
  tab.click(outline_row("F2"))
  tab.press("alt+shift+up")
  expect outline_of(tab)[3..5] == ["F2 1,000 people", "F1 3,000 people"]
}

test "a block can't be left outside a neighborhood" {
  tab = open_plan(small_plan())
  tab.drag(outline_row("F2"), outline_row("East"))
  expect tab.is_visible("A block has to be in a neighborhood.") and tab.is_disabled("Undo")
}

test "another tab's change shows here, and can't be undone from here" {
  first = open_plan(small_plan())
  second = open_tab("/")
  first.drag(outline_row("F2"), outline_row("Lake"))
  second.drag(outline_row("F1"), outline_row("Lake"))
  expect outline_of(first).has("Lake 6,000 people 2 short")
  expect first.is_disabled("Undo") and second.is_enabled("Undo")
}

test "on a phone every screen fits, and the outline is in a drawer" {
  set_time_limit(2m)
  tab = open_tab("/")
  tab.resize(360, 740)
  for screen in ["Standards", "Land schedule", "Plan"] {
    tab.click(role(:tab, screen))
    expect not tab.overflows_horizontally(css("html, main, .top-bar"))
  }

  tab.click("Outline")
  tab.click(outline_row("Fort Ward"))
  expect tab.texts(css("h1")) == ["Fort Ward"] and tab.count(css("dialog")) == 0
  tab.tap("A2 on the map")
  expect tab.texts(css("h1")) == ["A2"]
}

test "a dialog that's too tall for a phone opens with room below the button that has the focus" {
  set_time_limit(2m)
  tab = open_tab("/")
  tab.resize(390, each(800, 640))
  tab.click("Find land for 31 sites")
  expect room_below_buttons(tab, "Reserve 25 sites") >= 16.0
  tab.click("Cancel")

  open_area_menu(tab, "Navagram")
  tab.click("Paste blocks from a spreadsheet")
  tab.paste("Rows", List.filled_by(300, ward => "New,Ward {ward},D3,4,1,3,80,5").join("\n"))
  tab.click("Add blocks")
  expect room_below_buttons(tab, "Go back") >= 16.0
}

test "nothing that's clicked or typed at random breaks the page" {
  set_time_limit(3m)
  open_tab("/").run_random_steps(120)
}

test "another tab's change closes a form that would overwrite it" {
  first = open_plan(small_plan())
  second = open_tab("/")
  first.click("Find land for 7 sites")
  expect first.count(css("dialog")) == 1
  second.drag(outline_row("F1"), outline_row("Lake"))
  expect first.count(css("dialog")) == 0
}

test "another tab's change withdraws a question that was about the plan before it" {
  first = open_plan(small_plan())
  second = open_tab("/")
  choose_for_area(first, "East", "Remove")
  expect first.is_visible("Everything in it goes too, including 1 block.")
  second.drag(outline_row("Fort"), outline_row("East"))
  expect first.count(css("dialog")) == 0 and outline_of(first).size == 10

  // Asked again, it's about the plan as it is now.
  open_area_menu(first, "East")
  first.click("Remove")
  expect first.is_visible("Everything in it goes too, including 3 blocks.")
  first.click(css("dialog button", text: "Remove"))
  expect outline_of(first)[0] == "Smalltown 6,000 people 3 short"
}

// A form holds its site's position, which is only safe while nothing can change the plan under it.
test "the keyboard can't undo a site into the place of the one that's being edited" {
  var plan = small_plan()
  plan.add_site(3, facility(clinic, 100))
  plan.add_site(3, facility(school, 100))
  tab = open_plan(plan)
  tab.click(outline_row("F1"))
  tab.click("Change Old Clinic in F1")
  tab.click("Remove")
  tab.click("Change Old School in F1")
  tab.click("Edit")
  tab.press_in("Cancel", "ctrl+z")
  tab.type("Population it can serve", "200")
  tab.click("Save")
  expect sites_of(tab) == ["Old School Existing in F1, 0.20 ha. For up to 200 in Fort."]
}
