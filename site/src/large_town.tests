// A town of 300 blocks and 7.5 lakh people, which is about as large as a planner would outline.
import test_tabs { css, role }
import ./pages { choose_for_area, open_plan, outline_of }
import ./rules/block { Site }
import ./rules/example { example_plan }
import ./rules/pasted_blocks { paste_blocks }
import ./rules/plan { Plan }
import ./rules/plan_file
import ./rules/samples { facility, school, sharing }
import ./rules/standard { Standard }

with test_tabs

fn large_plan() -> Plan {
  var rows = ""
  for block in 0..300 {
    rows.add(
      "Sector {block / 30 + 1},Ward {block / 5 + 1},B{block + 1},{7 + block % 3},1.5,5,100,5\n"
    )
  }

  paste_blocks(example_plan().emptied("Mahanagar"), rows).plan
}

test "a large town gets all of its land, and its whole schedule" {
  set_time_limit(3m)
  tab = open_plan(large_plan())

  // 60 wards need 3 schools and 3 parks each, 10 sectors need 10 + 5 + 5 sites, and the town 8 + 8.
  expect outline_of(tab)[0] == "Mahanagar 7,50,000 people 576 short"
  tab.click("Find land for 576 sites")
  expect tab.has_text(css(".leftovers"), "This stops at 500 sites.")
  tab.click(css("dialog .primary"))
  tab.click(css("aside > .primary"))
  tab.click(css("dialog .primary"))
  expect tab.is_visible("nothing is short")
  tab.click(role(:tab, "Land schedule"))
  expect tab.count(css("section[aria-label='Land use'] tbody tr")) == 1 + 10 + 60 + 300
}

// Every third block has a school, which shares with the next ward.
fn with_100_shares(take plan: Plan, standard: Standard) -> Plan {
  (blocks, wards) = (plan.town.areas_at(:block), plan.town.areas_at(:neighborhood))
  for at in 0..300 by 3 {
    site = Site { ..facility(standard, 6000), land: 0 }
    plan.add_site(blocks[at].id, sharing(site, [(wards[(at / 5 + 1) % 60].id, 1000 + at * 10)]))
  }

  plan
}

test "a large town with 100 shares gets all of its land, and keeps them" {
  set_time_limit(3m)
  tab = open_plan(with_100_shares(large_plan(), large_plan().standards[0]))
  tab.click(css("aside > .primary"))
  tab.click(css("dialog .primary"))
  expect tab.is_visible("nothing is short") and tab.count(css(".spare")) == 0
  saved = plan_file.from_text(tab.stored(:unsent, "plan") else "")
  expect saved?.town.transfers().size == 100
}

test "a sector that holds all of a large town is duplicated, without its facilities and shares" {
  set_time_limit(3m)
  var plan = with_100_shares(large_plan(), large_plan().standards[0])
  sector = plan.town.parts[0].id
  for ward in plan.town.areas_at(:neighborhood) { plan.regroup(ward.id, sector) }
  tab = open_plan(plan)
  choose_for_area(tab, "Sector 1", "Duplicate")
  expect tab.is_visible(
    "Made the sector Sector 1 copy, with 300 blocks. It leaves out 100 existing facilities and 100 shares, so that no place is credited twice."
  )
  saved = plan_file.from_text(tab.stored(:unsent, "plan") else "") else panic("it's saved")
  expect saved.town.residents() == 1_500_000 and saved.town.transfers() == plan.town.transfers()
}

test "a large town of mixed blocks gets its proposal, though any block could take any site" {
  set_time_limit(3m)
  var rows = ""
  for block in 0..300 {
    (size, density) = ("6.{block * 7 % 10}", 60 + block * 37 % 61)
    rows.add("Sector {block / 30 + 1},Ward {block / 5 + 1},B{block + 1},{size},1,5,{density},5\n")
  }

  var plan = paste_blocks(example_plan().emptied("Mahanagar"), rows).plan
  for standard in copy plan.standards {
    _ = plan.set_standard(Standard { ..standard, level: :town })
  }

  tab = open_plan(plan)
  tab.click(css("aside > .primary"))
  tab.click(css("dialog .primary"))
  expect tab.is_visible("nothing is short") and tab.count(css(".spare")) == 0
}

test "a large built town gets all of its land, though that takes 75 swaps" {
  set_time_limit(3m)
  var rows = ""
  for block in 0..300 {
    size = if block % 2 == 0 { "6.8" } else { "6.5" }
    rows.add("Sector {block / 30 + 1},Ward {block / 5 + 1},B{block + 1},{size},1,5,100,5,yes\n")
  }

  // Each larger block has room for two schools, and each smaller one for a park.
  var plan = paste_blocks(Plan("Mahanagar"), rows).plan
  _ = plan.set_standard(Standard { ..school, level: :town, serves: 2500 })
  _ = plan.set_standard(Standard { ..school, id: 903, name: "Park", level: :town, land: 5000 })
  tab = open_plan(plan)
  tab.click("Find land for 450 sites")
  tab.click("Reserve 450 sites")
  expect tab.is_visible("nothing is short")
}
