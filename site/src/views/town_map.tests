import test_tabs { BrowserTab, css }
import ../pages { card, open_plan, outline_row }
import ../rules/block { Layout }
import ../rules/samples { clinic, facility, layout_of, school, small_plan }

with test_tabs

fn is_drawn_in(tab: BrowserTab, inner: Str, outer: Str) -> Bool {
  tab.bounding_box("{inner} on the map").overlaps(tab.bounding_box("{outer} on the map"))
}

test "blocks are drawn in their neighborhoods, as large as their land" {
  tab = open_plan(small_plan())
  expect is_drawn_in(tab, "F2", "Fort") and not is_drawn_in(tab, "F2", "Mill")
  (large, small) = (tab.bounding_box("F1 on the map"), tab.bounding_box("F2 on the map"))
  expect (large.width * large.height / (small.width * small.height) - 3.0).abs() < 0.01
  tab.click("F2 on the map")
  expect tab.texts(css("h1")) == ["F2"]
}

test "a site is drawn in its own block, in its standard's color" {
  var plan = small_plan()
  plan.add_site(4, school.reserved_site())
  plan.add_site(9, facility(clinic, 100))
  tab = open_plan(plan)
  expect tab.attribute(css(`[aria-label^="F2"] [data-category="school"]`), "data-tip")
    == "School, reserved, 0.40 ha"
  expect tab.attribute(css(`[aria-label^="L1"] [data-category="clinic"]`), "data-status")
    == "existing"
  expect tab.count(css("#map .site")) == 2
  tab.click(card("School"))
  expect tab.attribute(css("#map .faded"), "data-category") == "clinic"
}

test "the map zooms to the selected area's sector" {
  tab = open_plan(small_plan())
  tab.click(outline_row("L1"))
  tab.click("Zoom to East")
  expect tab.texts(css("#map .name")) == ["Lake", "L1"]
  tab.click("Show the whole town")
  expect tab.count(css("#map .name")) == 9
}

test "the map gives each group's residents, and marks the blocks that are built" {
  var plan = small_plan()
  plan.set_layout(4, Layout { ..layout_of(20_000), is_built: true })
  tab = open_plan(plan)
  tab.resize(1800, 900)
  expect tab.texts(css("#map .people")) == ["10,000", "2,000", "4,000", "6,000", "2,000"]
  expect tab.texts(css("#map .built")) == ["F2"]
  expect tab.attribute("F1 on the map", "data-tip") == "F1, 3,000 residents"
}
