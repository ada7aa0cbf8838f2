import test_tabs { BrowserTab, css, open_tab }
import ../pages { cards_of, outline_row }

with test_tabs

const one_short = "Primary school 0.40 ha for every 5,000 1 site short 0.40 ha"

fn add_vidyalaya(tab: BrowserTab, block: Str) {
  tab.click(outline_row(block))
  tab.click("Add facility")
  tab.type("Name", "kaveri vidyalaya")
  tab.type("Counts toward", "Primary school")
  tab.type("Land (ha)", "0.40")
  tab.type("Population it can serve", "5,000")
  tab.click("Save")
}

test "a facility that's already in its area is only saved again after a yes" {
  tab = open_tab("/")
  add_vidyalaya(tab, "C3")
  expect cards_of(tab)[0] == one_short
  expect tab.has_text(css("dialog"), "Kaveri Nagar already has Kaveri Vidyalaya in C1.")
  tab.click("Go back")
  expect cards_of(tab)[0] == one_short and tab.stored(:unsent, "plan") is none
  expect ["Name", "Land (ha)", "Population it can serve"].map(field => tab.value(field))
    == ["kaveri vidyalaya", "0.40", "5,000"]

  tab.click("Save")
  tab.click("Save anyway")
  expect cards_of(tab)[0] == "Primary school 0.40 ha for every 5,000 Met"
  expect tab.texts(css(".site-name"))
    == ["kaveri vidyalaya Existing in C3, 0.40 ha. For up to 5,000 in Kaveri Nagar."]
}

test "a facility with a namesake in another area is saved with no question" {
  tab = open_tab("/")
  add_vidyalaya(tab, "D2")
  expect tab.count(css("dialog")) == 0
  expect tab.texts(css(".site-name"))
    == ["kaveri vidyalaya Existing in D2, 0.40 ha. For up to 5,000 in Ashok Vihar."]
}
