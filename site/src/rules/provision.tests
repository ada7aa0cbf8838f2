import ./samples { clinic, facility, school, sharing, small_town }

// Served by what exists, served by what's reserved, unserved, spare, and sites short.
fn figures(town: Area, id: Id, standard: Standard) -> List<Int> {
  found = provision_for(town.find(id) else panic("no such area"), standard, town.transfers())
  [found.by_existing, found.by_reserved, found.unserved, found.spare, found.sites_short]
}

test "each neighborhood rounds up for itself" {
  // 12,000 people would need three schools together, but 4,000, 6,000 and 2,000 need four.
  expect figures(small_town(), 0, school) == [0, 0, 12_000, 0, 4]
}

test "a school with room for the whole town serves only its own neighborhood" {
  town = small_town([facility(school, 50_000)])
  expect figures(town, 11, school) == [4000, 0, 0, 46_000, 0]
  expect figures(town, 12, school) == [0, 0, 6000, 0, 2]
  expect figures(town, 1, school) == [4000, 0, 6000, 46_000, 2]
  expect figures(town, 0, school) == [4000, 0, 8000, 46_000, 3]
}

test "a sector's clinic serves all of its neighborhoods, and no other sector or standard" {
  town = small_town([facility(clinic, 11_000)])
  expect figures(town, 1, clinic) == [10_000, 0, 0, 1000, 0]
  expect figures(town, 2, clinic) == [0, 0, 2000, 0, 1]
  expect figures(town, 11, school) == [0, 0, 4000, 0, 1]
}

test "what exists is credited before what's reserved" {
  town = small_town([school.reserved_site(), facility(school, 1500)])
  expect figures(town, 11, school) == [1500, 2500, 0, 2500, 0]
}

test "one resident too many needs a whole site" {
  expect figures(small_town([facility(school, 4000)]), 11, school) == [4000, 0, 0, 0, 0]
  expect figures(small_town([facility(school, 3999)]), 11, school) == [3999, 0, 1, 0, 1]
}

test "a facility's credit moves with its block" {
  town = small_town([facility(school, 5000)]).regrouped(111, 21, none) else panic("it can move")
  expect figures(town, 11, school) == [0, 0, 1000, 0, 1]
  expect figures(town, 21, school) == [5000, 0, 0, 0, 0]
}

test "an area's sites to find leave out the standards of the levels above it" {
  town = small_town()
  expect sites_to_find(town, [school, clinic], []) == 7
  expect land_to_find(town, [school, clinic], []) == 19_000
  expect sites_to_find(town.find(12) else panic("it's there"), [school, clinic], []) == 2
}

test "an area is settled from the places that it keeps and receives" {
  town = small_town([sharing(facility(school, 9000), [(12, 5500), (21, 2500)])])
  expect figures(town, 11, school) == [1000, 0, 3000, 0, 1]
  expect figures(town, 12, school) == [5500, 0, 500, 0, 1]
  expect figures(town, 21, school) == [2000, 0, 0, 500, 0]

  // The 500 that East can't use hide none of West's shortage.
  expect figures(town, 1, school) == [6500, 0, 3500, 0, 2]
  expect figures(town, 0, school) == [8500, 0, 3500, 500, 2]
}

test "received places are existing or reserved, as their site is, and under its standard alone" {
  town = small_town([
    sharing(school.reserved_site(), [(21, 1500)]),
    sharing(facility(school, 900), [(21, 900)]),
  ])
  expect figures(town, 21, school) == [900, 1100, 0, 400, 0]
  expect figures(town, 21, Standard { ..school, id: 903 }) == [0, 0, 2000, 0, 1]
}
