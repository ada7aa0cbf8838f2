import test_tabs { BrowserTab, TabStorageArea, css, open_blank_tab, open_tab, role }
import ../pages { open_file, open_plan, outline_of, outline_row }
import ../rules/samples { small_plan }

with test_tabs

test "a saved copy opens in another browser" {
  tab = open_plan(small_plan())
  tab.click("Save a copy")
  saved = tab.downloads()[0]
  expect saved.name == "Smalltown.json"

  other = open_tab("/", browser: "laptop")
  open_file(other, saved.text())
  expect other.is_visible("Replace Navagram with Smalltown?")
  other.click("Replace")
  expect outline_of(other) == outline_of(tab)
}

test "a file that isn't a plan changes nothing" {
  tab = open_plan(small_plan())
  open_file(tab, `{"town": 1}`)
  expect tab.is_visible("That file isn't a plan from this page, or it's damaged.")
  expect tab.is_disabled("Undo")
}

test "a new town keeps the standards, and the keyboard undoes and redoes it" {
  tab = open_plan(small_plan())
  tab.click(outline_row("F1"))
  tab.click("New")
  tab.click("Empty town, with these standards")
  tab.click("Replace")
  expect outline_of(tab) == ["New town 0 people"] and tab.count(css(".amenity")) == 2
  expect tab.is_visible(
    "New town has no land yet. Add a sector, then a neighborhood, and then its blocks."
  )
  tab.press("ctrl+z")
  expect outline_of(tab).size == 10
  tab.press("ctrl+shift+z")
  expect outline_of(tab).size == 1
}

test "Undo's keys leave the plan alone while a form is open" {
  tab = open_plan(small_plan())
  tab.drag(outline_row("F2"), outline_row("Lake"))
  tab.click("Add sector")
  tab.press_in("Cancel", "ctrl+z")
  tab.click("Cancel")
  expect tab.is_disabled("Redo")
}

test "a plan that an earlier version saved is opened, and its changes are kept" {
  tab = open_blank_tab()
  tab.store(:local, "plan", plan_file.to_text(small_plan()))
  tab.visit("/")
  tab.drag(outline_row("F2"), outline_row("Lake"))
  tab.click("Undo")
  expect outline_of(tab).has("Lake 2,000 people 1 short")
  tab.click("Redo")
  tab.reload()
  expect outline_of(tab).has("Lake 3,000 people 1 short")
}

test "a change that the browser can't save is reported, and stays to be saved as a copy" {
  tab = open_tab("/")
  tab.set_storage_full(true)
  tab.drag(outline_row("D3"), outline_row("Neem Bagh"))
  expect tab.has_text(role(:alert), "couldn't be saved")
  expect outline_of(tab)[0] == "Navagram 44,429 people 29 short"
}

// It tries both the area that the page saves in, and the one that its earlier versions did.
fn open_stored(text: Str) -> BrowserTab {
  tab = open_tab("/")
  tab.store(each(TabStorageArea.unsent, TabStorageArea.local), "plan", text, is_heard: false)
  tab.reload()
  tab
}

test "a saved plan that can't be read is reported" {
  expect open_stored("\{").has_text(role(:alert), "couldn't be read")
}

test "a saved plan that can't be read can be downloaded, before a change loses it" {
  tab = open_stored(`{"town":`)
  expect tab.texts(css("h1")) == ["Navagram"]
  expect tab.has_text(role(:alert), "will be lost at your next change")
  tab.click("Download it")
  expect tab.downloads().map(file => file.text()) == [`{"town":`]
}

test "whatever made a saved plan unreadable, its download is exactly what was stored" {
  set_time_limit(2m)
  broken_rule = plan_file.to_text(small_plan()).replace(`"id":4,`, `"id": 3,`)
  text = each("", "\u{feff} नवग्राम\r\n\u{0}🏫\n", broken_rule)
  tab = open_stored(text)
  tab.click("Download it")
  expect tab.downloads()[0].body == text.bytes
}

test "the download is the unreadable text, and not a plan that an earlier version left" {
  tab = open_plan(small_plan())
  tab.store(:unsent, "plan", "damaged")
  tab.click("Download it")
  expect tab.downloads()[0].text() == "damaged" and tab.stored(:unsent, "plan") == "damaged"
  tab.drag(outline_row("D3"), outline_row("Neem Bagh"))
  expect not tab.is_visible("Download it")
}

test "a saved plan in which two areas share an id is reported too, and the page goes on" {
  tab = open_stored(plan_file.to_text(small_plan()).replace(`"id":4,`, `"id":3,`))
  expect tab.has_text(role(:alert), "couldn't be read") and tab.texts(css("h1")) == ["Navagram"]
}

test "the example is introduced until it has been changed" {
  tab = open_tab("/")
  expect tab.count(css(".welcome")) == 1
  tab.drag("D3 on the map", "F1 on the map")
  expect outline_of(tab)[0] == "Navagram 44,429 people 29 short"
  expect tab.count(css(".welcome")) == 0
  tab.press("?")
  expect tab.is_visible(role(:dialog, "How it works"))
}

test "a plan that was replaced comes back, however many changes have followed" {
  set_time_limit(3m)
  tab = open_plan(small_plan())
  tab.click("New")
  tab.click("Example town")
  tab.click("Replace")
  tab.click(outline_row("A2"))
  for _ in 0..55 {
    tab.press("alt+shift+up")
    tab.press("alt+shift+down")
  }

  for _ in 0..110 { tab.press("ctrl+z") }
  expect outline_of(tab)[0] == "Navagram 44,429 people 31 short" and tab.is_enabled("Undo")
  tab.press("ctrl+z")
  expect outline_of(tab)[0] == "Smalltown 12,000 people 7 short" and tab.is_disabled("Undo")
}
