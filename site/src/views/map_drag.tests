import test_tabs { css, wait }
import ../pages { hold_over, open_plan, outline_of }
import ../rules/samples { small_plan }

with test_tabs

test "a dragged block says what it would change, and then does so" {
  tab = open_plan(small_plan())
  hold_over(tab, "F1", "L1")
  expect tab.texts(css(".drag-label > *"))
    == ["F1 to Lake", "It would have 5,000 residents.", "The town would have 1 fewer site to find."]
  tab.pointer_up()
  expect outline_of(tab)[0] == "Smalltown 12,000 people 6 short"
  expect outline_of(tab).has("Lake 5,000 people 1 short")
  expect tab.texts(css("h1")) == ["Smalltown"] and tab.count(css(".drag-label")) == 0
  tab.click("F2 on the map")
  expect tab.texts(css("h1")) == ["F2"]
}

test "a neighborhood is dragged to another sector by its title" {
  tab = open_plan(small_plan())
  hold_over(tab, "Fort", "East")
  tab.pointer_up()
  expect outline_of(tab).has("East 6,000 people 3 short")
}

test "Escape cancels a drag" {
  tab = open_plan(small_plan())
  hold_over(tab, "F1", "L1")
  tab.press("escape")
  tab.point_at("M1 on the map", 12.0, 12.0)
  tab.pointer_up()
  expect tab.is_disabled("Undo") and tab.texts(css("h1")) == ["Smalltown"]
}

test "a block that's let go in its own neighborhood, or in none, stays as it was" {
  tab = open_plan(small_plan())
  for place in ["F2", "East"] {
    hold_over(tab, "F1", place)
    expect tab.is_visible("Drop it on another neighborhood.")
    tab.pointer_up()
    expect tab.is_disabled("Undo")
  }
}

test "a change to the plan during a drag cancels the drag" {
  tab = open_plan(small_plan())
  hold_over(tab, "F2", "L1")
  tab.pointer_up()
  wait(1s)
  hold_over(tab, "F1", "M1")
  tab.press("ctrl+z")
  expect tab.count(css(".drag-label")) == 0
  tab.pointer_up()
  expect tab.is_disabled("Undo")
}
