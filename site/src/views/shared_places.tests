import test_tabs { BrowserTab, css, open_tab, role }
import ../pages {
  balances_of, card, figures_of, id_of, land_of, open_plan, outline_row, sites_of, with_shares,
}
import ../rules/example { example_plan }
import ../rules/plan { Plan }

with test_tabs

fn offers_to(tab: BrowserTab, area: Str) -> List<Text> {
  tab.click("Share places with {area}")
  tab.texts(role(:menuitem))
}

// Each of these standards has a site reserved in F1.
fn reserved_in_f1(standards: [Int]) -> Plan {
  var plan = example_plan()
  for at in standards {
    plan.add_site(id_of(plan, "F1"), plan.standards[at].reserved_site())
  }

  plan
}

test "a short area takes up an offer, and every figure follows but the land" {
  set_time_limit(2m)
  tab = open_tab("/")
  tab.resize(1800, 900)
  (land, figures) = (land_of(tab), figures_of(tab))
  expect figures[2] == "Land to find 23.56 ha for 31 sites"
  tab.click(card("Primary school"))
  expect offers_to(tab, "Gandhi Bazaar") == ["Zilla Parishad School in A1 4,561 places"]
  tab.click(role(:menuitem))
  expect tab.value("Places for Gandhi Bazaar") == "4,561"
  tab.click("Save")

  expect balances_of(tab)[..2]
    == ["Fort Ward nobody unserved", "Gandhi Bazaar 668 unserved, 1 site short"]
  expect tab.texts(css("#map .balance"))[..2] == ["nobody unserved", "668 unserved"]
  expect figures_of(tab) == figures[..2] + ["Land to find 23.16 ha for 30 sites"]
  expect land_of(tab) == land
  expect offers_to(tab, "Ashok Vihar") == ["No site elsewhere has places to spare"]
  tab.press("escape")
  tab.click(outline_row("Gandhi Bazaar"))
  expect tab.texts(css(".served > div"))
    == ["Served now 4,561", "By reserved sites 0", "Unserved 668"]
}

test "the largest offer comes first, and a reserved site's places arrive as reserved" {
  set_time_limit(2m)
  tab = open_plan(reserved_in_f1([0]))
  tab.click(outline_row("Phule Colony"))
  tab.click(card("Primary school"))
  expect offers_to(tab, "Phule Colony")
    == ["Zilla Parishad School in A1 4,561 places", "Primary school in F1 1,463 places"]
  tab.click("Primary school in F1 1,463 places")
  tab.type("Places for Phule Colony", "1,345")
  expect tab.texts(css(".forecast li"))[0] == "Neem Bagh would be met, with 118 to spare."
  tab.click("Save")
  expect tab.texts(css(".served > div"))
    == ["Served now 0", "By reserved sites 1,345", "Unserved 5,000"]
  expect balances_of(tab) == ["Phule Colony 5,000 unserved, 1 site short"]

  // A second offer from the same site adds to its share.
  expect offers_to(tab, "Phule Colony")[1] == "Primary school in F1 118 places"
  tab.click("Primary school in F1 118 places")
  expect tab.value("Places for Phule Colony") == "1,463" and tab.count(css("dialog select")) == 1
}

test "an open card shows what an area gives and receives, and leads to the sites" {
  set_time_limit(2m)
  plan = with_shares(reserved_in_f1([0]), "A1", [("Kaveri Nagar", 500), ("Gandhi Bazaar", 4000)])
  tab = open_plan(with_shares(plan, "F1", [("Fort Ward", 1)]))
  tab.click(outline_row("Old Town"))
  tab.click(card("Local park"))
  expect tab.count(css(".shared-places")) == 0
  tab.click(card("Primary school"))
  expect tab.texts(css(".shared-places > *")) == [
    "Gives 4,500 places",
    "4,000 to Gandhi Bazaar from Zilla Parishad School in A1",
    "500 to Kaveri Nagar from Zilla Parishad School in A1",
    "Receives 1 place",
    "1 from Primary school in F1",
    "Receives 4,000 places",
    "4,000 from Zilla Parishad School in A1",
  ]
  tab.click("Primary school in F1")
  expect tab.texts(css("h1")) == ["F1"] and tab.is_focused("Change Primary school in F1")
}

test "Release takes the unshared site, and only if the other keeps enough" {
  set_time_limit(2m)
  places = each(1463, 1464)
  tab = open_plan(with_shares(reserved_in_f1([0, 0]), "F1", [("Phule Colony", places)]))
  tab.click(outline_row("Neem Bagh"))
  expect tab.is_visible("1 reserved site is no longer needed.") == (places == 1463)
  if places == 1464 { return }
  tab.click("Release it")
  expect sites_of(tab) == [
    "Primary school Reserved in F1, 0.40 ha. Keeps 3,537 for Neem Bagh, and gives 1,463 to Phule Colony.",
  ]
}

test "with two shares, Find land meets all of the example's needs, and leaves them as they were" {
  set_time_limit(2m)
  plan = with_shares(reserved_in_f1([2]), "A1", [("Gandhi Bazaar", 4561)])
  tab = open_plan(with_shares(plan, "F1", [("Old Town", 3668)]))
  tab.click(card("Secondary school"))
  expect balances_of(tab)[0] == "Old Town nobody unserved"
  expect balances_of(tab)[2] == "North Extension 13,376 unserved, 2 sites short"
  expect figures_of(tab)[2] == "Land to find 19.56 ha for 28 sites"
  tab.click("Find land for 28 sites")
  expect tab.count(css(".leftovers")) == 0
  tab.click(css("dialog .primary"))
  expect tab.is_visible("nothing is short")
  expect tab.texts(css(".shared-places p"))[1] == "3,668 to Old Town from Secondary school in F1"
  tab.click(card("Primary school"))
  expect tab.texts(css(".shared-places p"))[0]
    == "4,561 to Gandhi Bazaar from Zilla Parishad School in A1"
}
