import test_tabs { BrowserTab, css, role }
import ../pages { open_plan, outline_row, with_shares }
import ../rules/block { Places, Site }
import ../rules/example { example_plan }
import ../rules/samples { clinic, facility, school, small_plan }

with test_tabs

// F1 has a school for 2,500 and a 250 square meter shrine. F2 gives up 10 homes for a clinic.
fn open_schedule(area_name: Str) -> BrowserTab {
  var plan = small_plan()
  plan.add_site(3, facility(school, 2500))
  plan.add_site(3, Site {
    name: "=Shrine",
    status: :existing,
    standard: none,
    capacity: 0,
    land: 250,
  })

  plan.add_site(4, clinic.reserved_site())
  tab = open_plan(plan)
  tab.resize(1280, 1600)
  tab.click(role(:tab, "Land schedule"))
  tab.click(outline_row(area_name))
  tab
}

fn lines_of(tab: BrowserTab, title: Str) -> List<Text> {
  tab.texts(css("section[aria-label='{title}'] tbody tr:has(td span)"))
}

test "a sector's schedule accounts for all of its land" {
  tab = open_schedule("West")
  expect lines_of(tab, "Land use") == [
    "West Sector 19.9000 3.0000 0.3250 1.7750 25.0000 1,990 9,950",
    "Fort Neighborhood 7.9000 2.0000 0.3250 1.7750 12.0000 790 3,950",
    "F1 Block 6.0000 1.0000 0.2250 1.7750 9.0000 600 3,000",
    "F2 Block 1.9000 1.0000 0.1000 0.0000 3.0000 190 950",
    "Mill Neighborhood 12.0000 1.0000 0.0000 0.0000 13.0000 1,200 6,000",
    "M1 Block 12.0000 1.0000 0.0000 0.0000 13.0000 1,200 6,000",
  ]
  expect lines_of(tab, "Amenity land") == [
    "School 0.2000 0.0000 0.2000 3 1.2000",
    "Clinic 0.0000 0.1000 0.1000 1 0.1000",
    "Other facilities 0.0250 0.0000 0.0250 – –",
    "All amenities 0.2250 0.1000 0.3250 4 1.3000",
  ]
  expect lines_of(tab, "Still to find") == [
    "West Clinic 9,950 1,950 1 0.1000",
    "Fort School 3,950 1,450 1 0.4000",
    "Mill School 6,000 6,000 2 0.8000",
  ]
  expect lines_of(tab, "Sites") == [
    "Old School existing F1 Fort 2,500 0.2000",
    "=Shrine existing F1 – – 0.0250",
    "Clinic reserved F2 West 8,000 0.1000",
  ]
}

test "a neighborhood's schedule leaves its sector's shortfalls blank" {
  tab = open_schedule("Lake")
  expect lines_of(tab, "Amenity land") == [
    "School 0.00 0.00 0.00 1 0.40",
    "Clinic 0.00 0.00 0.00 – –",
    "All amenities 0.00 0.00 0.00 1 0.40",
  ]
  expect tab.is_visible("No facility stands here, and no land is reserved.")
}

test "the spreadsheet has plain numbers, and no name can run as a formula" {
  tab = open_schedule("F1")
  tab.click("Download CSV")
  file = tab.downloads()[0]
  expect file.name == "F1 land schedule.csv"
  lines = file.text().lines()
  expect lines.has("F1,Block,6.0000,1.0000,0.2250,1.7750,9.0000,600,3000")
  expect lines.last() == `"'=Shrine","existing","F1","","","0.0250"`
}

// Blocks are often named for their survey numbers.
test "the spreadsheet marks a name that Excel would turn into a date or a number" {
  name = each("12/3", "3-4", "007")
  var plan = small_plan()
  plan.rename(3, name)
  plan.add_site(3, facility(school, 2500))
  tab = open_plan(plan)
  tab.click(role(:tab, "Land schedule"))
  tab.click("Download CSV")
  lines = tab.downloads()[0].text().replace(`"`, "").lines()
  expect lines.has("'{name},Block,6.0000,1.0000,0.2000,1.8000,9.0000,600,3000")
  expect lines.last() == "Old School,existing,'{name},Fort,2500,0.2000"
}

test "a printout has the whole schedule, and none of the controls" {
  tab = open_schedule("Smalltown")
  tab.resize(760, 500)
  tab.set_printing(true)
  expect lines_of(tab, "Land use").size == 10 and lines_of(tab, "Sites").size == 3
  expect not tab.is_visible("Download CSV") and not tab.is_visible(css(".outline"))
  last = tab.bounding_box(css("section[aria-label='Sites']"))
  sheet = tab.bounding_box(css(".app"))
  expect last.y + last.height <= sheet.y + sheet.height
  expect not tab.overflows_horizontally(css(".schedule section > div"))
}

test "a schedule ends with the shares that touch its area, on screen, in print and as CSV" {
  set_time_limit(2m)
  tab = open_plan(with_shares(example_plan(), "A1", [
    ("Kaveri Nagar", 500), ("Gandhi Bazaar", 4000),
  ]))
  tab.resize(1280, 1600)
  tab.click(role(:tab, "Land schedule"))
  both: List<Text> = [
    "Zilla Parishad School existing A1 Fort Ward Gandhi Bazaar 4,000",
    "Zilla Parishad School existing A1 Fort Ward Kaveri Nagar 500",
  ]
  expect lines_of(tab, "Shared places") == both
  expect lines_of(tab, "Sites")[0]
    == "Zilla Parishad School existing A1 Fort Ward, Gandhi Bazaar, Kaveri Nagar 12,000 0.90"
  tab.click(outline_row("Old Town"))
  expect lines_of(tab, "Shared places") == both
  tab.click(outline_row("North Extension"))
  expect tab.texts(css(".schedule h2")).last() == "Sites"

  tab.click(outline_row("Riverside"))
  expect lines_of(tab, "Amenity land").last() == "All amenities 2.20 0.50 2.70 9 4.82"
  tab.click("Download CSV")
  lines = tab.downloads()[0].text().lines()
  expect lines[lines.size - 3..] == [
    "Shared places",
    "Site,Status,Block,From,To,Places",
    "Zilla Parishad School,existing,A1,Fort Ward,Kaveri Nagar,500",
  ]

  tab.resize(760, 500)
  tab.set_printing(true)
  expect lines_of(tab, "Shared places") == both[1..]
  expect not tab.overflows_horizontally(css(".schedule section > div"))
}

test "a site that serves every neighborhood still fits on paper" {
  set_time_limit(2m)
  names = [
    "Gandhi Bazaar", "Kaveri Nagar", "Ashok Vihar", "Tagore Nagar", "Neem Bagh", "Phule Colony",
  ]
  tab = open_plan(with_shares(example_plan(), "A1", names.map(name => (name, Places(1)))))
  tab.click(role(:tab, "Land schedule"))
  tab.resize(760, 500)
  tab.set_printing(true)
  expect not tab.overflows_horizontally(css(".schedule section > div"))
}
