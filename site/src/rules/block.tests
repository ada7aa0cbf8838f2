import ./land { Use }

// 10 hectares, with 2 of roads and 7 of housing, which leaves 1 unassigned.
const layout = Layout {
  size: 100_000,
  roads: 20_000,
  planned_housing: 70_000,
  density: 101,
  household: 45,
  is_built: false,
}

fn park(land: Meters) -> Site {
  Site { name: "Park", status: :reserved, standard: 1, capacity: 5000, land }
}

fn with_park(land: Meters) -> Block {
  Block.fitting(layout, [park(land)]) else panic("the park fits")
}

// Housing, roads, amenities and unassigned land.
fn uses(block: Block) -> List<Int> { Use.all.map(use => block.land().used_for(use)) }

test "a site on unassigned land costs no homes" {
  block = with_park(4000)
  expect uses(block) == [70_000, 20_000, 4000, 6000]
  expect block.homes() == 707 and block.homes_given_up() == 0
  expect block.residents() == 3182  // 3,181.5, rounded up.
}

test "a larger site takes the rest from housing" {
  block = with_park(25_000)
  expect uses(block) == [55_000, 20_000, 25_000, 0]
  expect block.homes() == 555 and block.homes_given_up() == 152
  expect block.residents() == 2498
}

test "sites can take all the housing land, but none of the roads" {
  expect with_park(80_000).residents() == 0
  expect with_park(80_000).room() == 0
  expect with_park(80_000).with_site(park(1)) is none
}

test "in a built block, sites get only the unassigned land" {
  built = Layout { ..layout, is_built: true }
  expect Block.fitting(built, [park(10_000)]) is not none
  expect Block.fitting(built, [park(10_001)]) is none
}
