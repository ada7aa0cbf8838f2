import test_tabs { BrowserTab, css, open_tab, role }
import ../pages {
  balances_of, card, choose_for_a1_school, id_of, open_plan, outline_of, outline_row, sites_of,
  with_shares,
}
import ../rules/example { example_plan }

with test_tabs

fn forecast_of(tab: BrowserTab) -> List<Text> { tab.texts(css(".forecast li")) }

test "a share shows what it would do, and stands though it leaves its own area short" {
  set_time_limit(2m)
  tab = open_tab("/")
  choose_for_a1_school(tab, "Share places")
  expect tab.texts(css("dialog option"))
    == ["Gandhi Bazaar", "Kaveri Nagar", "Ashok Vihar", "Tagore Nagar", "Neem Bagh", "Phule Colony"]
  tab.type("Places for Gandhi Bazaar", "5,229")
  expect forecast_of(tab) == [
    "Fort Ward would have 668 unserved, and be 1 site short.",
    "Gandhi Bazaar would be met, with none to spare.",
  ]
  expect tab.stored(:unsent, "plan") is none
  tab.click("Save")
  expect sites_of(tab)[0]
    == "Zilla Parishad School Existing in A1, 0.90 ha. Keeps 6,771 for Fort Ward, and gives 5,229 to Gandhi Bazaar."

  choose_for_a1_school(tab, "Change or end shares")
  tab.type("Places for Gandhi Bazaar", "12,000")
  tab.click("Save")
  tab.click(outline_row("Old Town"))
  tab.click(card("Primary school"))
  expect balances_of(tab)
    == ["Fort Ward 7,439 unserved, 2 sites short", "Gandhi Bazaar 6,771 to spare"]
  expect tab.texts(css(".served > div"))[2] == "Unserved 7,439"
  expect tab.name_of(card("Primary school")) == "Primary school, 2 sites short"

  tab.click("Undo")
  expect balances_of(tab)
    == ["Fort Ward 668 unserved, 1 site short", "Gandhi Bazaar nobody unserved"]
  tab.click("Undo")
  expect tab.is_disabled("Undo") and balances_of(tab)[0] == "Fort Ward 4,561 to spare"
}

test "a share has to be whole places that the site has, and the town has nobody to share with" {
  set_time_limit(2m)
  tab = open_tab("/")
  choose_for_a1_school(tab, "Share places")
  for places in ["12,001", "0", "2.5", "", "-1"] {
    tab.type("Places for Gandhi Bazaar", places)
    tab.click("Save")
    expect tab.texts(css(".mistake")) == ["A share is a whole number of places, from 1 to 12,000."]
    expect tab.is_focused("Places for Gandhi Bazaar")
  }

  tab.type("Places for Gandhi Bazaar", "12,000")
  tab.click("Add a share")
  tab.type("Places for Kaveri Nagar", "1")
  expect forecast_of(tab) == ["Together these are more places than it has."]
  tab.click("Save")
  expect tab.texts(css(".mistake"))
    == ["Zilla Parishad School in A1 would share 12,001 places, which is more than its capacity."]
  tab.click("Cancel")
  expect tab.is_disabled("Undo")

  tab.click(outline_row("B2"))
  tab.click("Change Taluk Hospital in B2")
  expect tab.is_disabled(role(:menuitem, "No area to share with"))
}

test "several shares are saved as one step, outlast a reload, and are ended one by one" {
  set_time_limit(2m)
  tab = open_tab("/")
  choose_for_a1_school(tab, "Share places")
  tab.type(css("#share-area-0"), "Kaveri Nagar")
  tab.type("Places for Kaveri Nagar", "500")
  tab.click("Add a share")
  expect not tab.texts(css("#share-area-1 option")).has("Kaveri Nagar")
  tab.type("Places for Gandhi Bazaar", "4000")
  tab.click("Save")
  tab.reload()
  tab.click(card("Primary school"))
  expect balances_of(tab)[..3] == [
    "Fort Ward 61 to spare",
    "Gandhi Bazaar 1,229 unserved, 1 site short",
    "Kaveri Nagar 3,239 unserved, 1 site short",
  ]

  choose_for_a1_school(tab, "Change or end shares")
  expect sites_of(tab)[0].ends_with(
    "Keeps 7,500 for Fort Ward, and gives 4,000 to Gandhi Bazaar and 500 to Kaveri Nagar."
  )
  tab.click("End the share with Kaveri Nagar")
  expect tab.value("Places for Gandhi Bazaar") == "4,000"
  expect tab.value(css("#share-area-0")) == "{id_of(example_plan(), "Gandhi Bazaar")}"
  expect forecast_of(tab) == [
    "Fort Ward would be met, with 561 to spare.",
    "Gandhi Bazaar would have 1,229 unserved, and be 1 site short.",
    "Kaveri Nagar would have 3,739 unserved, and be 1 site short.",
  ]
  tab.click("End the share with Gandhi Bazaar")
  tab.click("Save")
  expect sites_of(tab)[0].ends_with("For up to 12,000 in Fort Ward.")
  tab.click("Undo")
  expect sites_of(tab)[0].contains("Keeps 7,500")
}

test "another tab's change closes the form, and its share shows here" {
  set_time_limit(2m)
  first = open_plan(with_shares(example_plan(), "A1", [("Kaveri Nagar", 500)]))
  second = open_tab("/")
  for tab in [first, second] { choose_for_a1_school(tab, "Change or end shares") }
  first.type("Places for Kaveri Nagar", "12,000")
  second.type("Places for Kaveri Nagar", "3,739")
  second.click("Save")
  expect first.count(css("dialog")) == 0 and sites_of(first)[0].contains("gives 3,739")
  expect outline_of(first) == outline_of(second)
}
