// What becomes of shares when the rest of the plan is edited.
import test_tabs { BrowserTab, css, role, wait }
import ./pages {
  balances_of, card, choose_for_a1_school, choose_for_area, hold_over, id_of, open_file, open_plan,
  outline_of, outline_row, sites_of, with_shares,
}
import ./rules/example { example_plan }
import ./rules/plan { Plan }

with test_tabs

const one_ended = "1 share ended. Undo brings it back."
const two_ended = "2 shares ended. Undo brings them back."

fn two_shares() -> Plan {
  with_shares(example_plan(), "A1", [("Gandhi Bazaar", 4000), ("Kaveri Nagar", 500)])
}

fn remove_area(tab: BrowserTab, name: Str) {
  choose_for_area(tab, name, "Remove")
  if tab.count(css("dialog")) > 0 { tab.click(css("dialog button", text: "Remove")) }
}

fn edit_primary_school(tab: BrowserTab, field: Text, text: Str) {
  tab.click(role(:tab, "Standards"))
  tab.click("Edit Primary school")
  tab.type(role(:field, field), text)
  tab.click("Save")
}

test "a move ends just the share with the site's new area, and Undo restores it" {
  set_time_limit(2m)
  tab = open_plan(two_shares())
  tab.click(card("Primary school"))
  before = balances_of(tab)
  hold_over(tab, "A1", "B1")
  expect tab.texts(css(".drag-label > *")) == [
    "A1 to Gandhi Bazaar",
    "It would have 8,271 residents.",
    "The town would have as many sites to find.",
  ]
  tab.pointer_up()
  expect tab.is_visible(one_ended) and outline_of(tab)[0].ends_with(" 30 short")
  expect balances_of(tab)[..3] == [
    "Fort Ward 4,397 unserved, 1 site short",
    "Gandhi Bazaar 3,229 to spare",
    "Kaveri Nagar 3,239 unserved, 1 site short",
  ]

  tab.click("Undo")
  expect balances_of(tab) == before
  wait(11s)
  expect not tab.is_visible(one_ended)
  remove_area(tab, "Kaveri Nagar")
  tab.click(outline_row("Old Town"))
  expect tab.is_visible(one_ended) and balances_of(tab)[0] == "Fort Ward 561 to spare"
}

test "a facility can't be left less capacity than it shares" {
  set_time_limit(2m)
  tab = open_plan(two_shares())
  choose_for_a1_school(tab, "Edit")
  expect tab.has_text(
    css(".forecast"),
    "It's credited to Fort Ward, apart from the places that it shares.",
  )
  tab.type("Population it can serve", "4,499")
  tab.click("Save")
  expect tab.texts(css(".mistake"))
    == ["Zilla Parishad School in A1 would share 4,500 places, which is more than its capacity."]
  expect tab.is_focused("Population it can serve")
  tab.type("Population it can serve", "4,500")
  tab.type("Name", "New Model School")
  tab.click("Save")
  tab.click(card("Primary school"))
  expect balances_of(tab) == ["Fort Ward 7,439 unserved, 2 sites short"]
  expect tab.count(css(".toast")) == 0
}

test "a reserved site's share holds up its standard, lasts once it's built, and ends with a new level" {
  set_time_limit(2m)
  var plan = example_plan()
  plan.add_site(id_of(plan, "F1"), plan.standards[0].reserved_site())
  tab = open_plan(with_shares(plan, "F1", [("Phule Colony", 1345)]))
  edit_primary_school(tab, "Population one site serves", "1,000")
  expect tab.texts(css(".mistake"))
    == ["Primary school in F1 would share 1,345 places, which is more than its capacity."]
  tab.click("Cancel")
  expect tab.is_disabled("Undo")

  tab.click(outline_row("F1"))
  tab.click("Change Primary school in F1")
  tab.click("Mark as built")
  tab.click("Save")
  tab.click(outline_row("Phule Colony"))
  tab.click(card("Primary school"))
  expect tab.texts(css(".served > div"))
    == ["Served now 1,345", "By reserved sites 0", "Unserved 5,000"]

  edit_primary_school(tab, "Provided in each", "Sector")
  expect tab.is_visible(one_ended)
  tab.click(outline_row("North Extension"))
  tab.click(card("Primary school"))
  expect balances_of(tab) == ["North Extension 7,208 unserved, 2 sites short"]
}

type Edit = remove_site | remove_block | remove_standard | count_elsewhere

test "every edit that ends a site's shares says how many, and one Undo restores them" {
  set_time_limit(2m)
  tab = open_plan(two_shares())
  before = outline_of(tab)
  match each(Edit.all) {
    :remove_site => choose_for_a1_school(tab, "Remove")
    :remove_block => remove_area(tab, "A1")
    :remove_standard => {
      tab.click(role(:tab, "Standards"))
      tab.click("Remove Primary school")
      tab.click("Remove")
    }
    :count_elsewhere => {
      choose_for_a1_school(tab, "Edit")
      tab.type("Counts toward", "Local park")
      tab.click("Save")
    }
  }

  expect tab.is_visible(two_ended)
  tab.click("Undo")
  expect outline_of(tab) == before and tab.is_disabled("Undo")
  tab.click(outline_row("A1"))
  tab.click(role(:tab, "Plan"))
  expect sites_of(tab)[0].contains("4,000 to Gandhi Bazaar and 500 to Kaveri Nagar")
}

test "a saved copy keeps its shares, and opening another plan doesn't speak of ending them" {
  set_time_limit(2m)
  tab = open_plan(two_shares())
  before = outline_of(tab)
  tab.click("Save a copy")
  tab.click("New")
  tab.click("Example town")
  tab.click("Replace")
  expect tab.count(css(".toast")) == 0 and outline_of(tab) != before

  // This one has the school sharing with its own area.
  text = tab.downloads()[0].text()
  (kaveri, fort) = (id_of(example_plan(), "Kaveri Nagar"), id_of(example_plan(), "Fort Ward"))
  open_file(tab, text.replace("\"to\":{kaveri}", "\"to\":{fort}"))
  expect tab.is_visible("That file isn't a plan from this page, or it's damaged.")
  expect outline_of(tab)[0].ends_with(" 31 short")
  open_file(tab, text)
  tab.click("Replace")
  expect outline_of(tab) == before
}
