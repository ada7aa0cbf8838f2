import ./block { Site }
import ./land { Use }
import ./samples { block_of, group_of, layout_of, small_town }

test "residents and homes roll up through every level" {
  town = small_town()
  expect town.outline().map(area => (area.id, area.residents())) == [
    (0, 12_000), (1, 10_000), (11, 4000), (111, 3000), (112, 1000), (12, 6000), (121, 6000),
    (2, 2000), (21, 2000), (211, 2000),
  ]
  expect town.homes() == 2400
}

test "land rolls up by its use" {
  land = small_town().land()
  expect land.size == 300_000
  expect Use.all.map(use => land.used_for(use)) == [240_000, 40_000, 0, 20_000]
}

test "an empty neighborhood has no land and no residents" {
  empty = group_of(1, :neighborhood, [])
  expect empty.land().size == 0 and empty.residents() == 0
}

test "a level can't be skipped" {
  expect Area.group(1, "North", :sector, [block_of(2, layout_of(10_000))]) is none
}

test "an area is found by its id, with the areas above it" {
  town = small_town()
  expect town.find(121)?.name == "Block 121" and town.find(5) is none
  expect town.trail(121).map(area => area.id) == [0, 1, 12, 121]
  expect town.trail(5).is_empty()
  expect town.areas_at(:neighborhood).map(area => area.id) == [11, 12, 21]
}

fn ids(area: Area?) -> List<Id> { (area else return []).outline().map(inner => inner.id) }

test "a block takes its residents to its new neighborhood" {
  town = small_town().regrouped(112, 21, 211) else panic("a neighborhood holds blocks")
  expect ids(town) == [0, 1, 11, 111, 12, 121, 2, 21, 112, 211]
  expect town.areas_at(:sector).map(sector => sector.residents()) == [9000, 3000]
}

test "a neighborhood moves with its blocks, and a sector can be put in order" {
  expect ids(small_town().regrouped(11, 2, none)) == [0, 1, 12, 121, 2, 21, 211, 11, 111, 112]
  expect ids(small_town().regrouped(2, 0, 1)) == [0, 2, 21, 211, 1, 11, 111, 112, 12, 121]
}

test "an area can't go to the wrong level, into itself or to nowhere" {
  for (id, parent) in [(111, 2), (111, 0), (111, 112), (1, 11), (1, 1), (0, 1), (111, 5), (5, 11)] {
    expect small_town().regrouped(id, parent, none) is none
  }
}

test "a change reaches just the area that it names" {
  var town = small_town()
  town.rename(12, "Ambedkar Nagar")
  town.set_block(112, Block.fitting(layout_of(10_000), []) else panic("it has no sites"))
  expect town.outline().filter(area => area.name == "Ambedkar Nagar").map(area => area.id) == [12]
  expect town.areas_at(:block).map(area => area.residents()) == [3000, 500, 6000, 2000]
}

test "the homes that sites displace are added up" {
  park = Site { name: "Park", status: :existing, standard: none, capacity: 0, land: 5000 }
  blocks = [
    block_of(2, layout_of(10_000), [park]),
    block_of(3, layout_of(10_000, unassigned: 2000), [park]),
  ]
  expect group_of(1, :neighborhood, blocks).homes_given_up() == 50 + 30
}

test "an area's label is its own, even if another has that for a name" {
  var town = small_town()
  for (id, name) in [(111, "A"), (121, "A"), (211, "A (Neighborhood 11)")] { town.rename(id, name) }
  expect [111, 121, 211].map(id => town.full_names().get(id) else "")
    == ["A (Neighborhood 11)", "A (Neighborhood 12)", "A (Neighborhood 11) #2"]
}

test "names that differ only in their spaces are told apart, and shown as they were typed" {
  var town = small_town()
  for (id, name) in [(111, "A 1"), (112, "A  1"), (121, "A\u{a0}1")] { town.rename(id, name) }
  expect [111, 112, 121].map(id => town.full_names().get(id) else "")
    == ["A 1 (Neighborhood 11)", "A  1 (Neighborhood 11) #2", "A\u{a0}1 (Neighborhood 12)"]
}
