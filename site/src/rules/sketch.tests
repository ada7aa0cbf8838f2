import ./samples { facility, group_of, layout_of, school, small_town }

const sheet = Box { x: 0.0, y: 0.0, width: 600.0, height: 400.0 }

fn covered(box: Box) -> Int {
  (box.width * box.height).round().to_int_clamped(0, 1_000_000)
}

fn overlap(a: Box, b: Box) -> F64 {
  across = min(a.x + a.width, b.x + b.width) - max(a.x, b.x)
  down = min(a.y + a.height, b.y + b.height) - max(a.y, b.y)
  max(across, 0.0) * max(down, 0.0)
}

test "a box is shared out by weight, with no overlaps" (extras: List<u8>) {
  weights = extras.map(extra => Int(extra) + 1)
  boxes = divide(sheet, weights)
  for index, box in boxes {
    expect (covered(box) - 240_000 * weights[index] / weights.sum()).abs() <= 1
    expect (overlap(box, sheet) - box.width * box.height).abs() < 0.001
    for other in boxes[..index] { expect overlap(box, other) < 0.001 }
  }
}

test "every area is drawn inside the one that holds it" {
  town = small_town()
  shapes = shapes_in(town, sheet)
  expect shapes.map(shape => shape.id) == [1, 11, 111, 112, 12, 121, 2, 21, 211]
  for inner in shapes {
    for outer in shapes {
      if inner.id / 10 == outer.id {
        expect (overlap(inner.box, outer.box) - F64(covered(inner.box))).abs() < 1.0
      }
    }
  }
}

test "an empty sector still gets room" {
  shapes = shapes_in(group_of(0, :town, [group_of(1, :sector, [])]), sheet)
  expect shapes.map(shape => covered(shape.box)) == [594 * 394]
}

test "a block's roads, sites and unassigned land are drawn to scale" {
  // Of 10 hectares, 1 is roads, 0.2 and 0.4 are sites, and 1.4 are unassigned.
  sites = [facility(school, 1), school.reserved_site()]
  block = Block.fitting(layout_of(70_000, unassigned: 20_000), sites) else panic("they fit")
  plot = plot_of(block, 125.0, 80.0)
  expect covered(plot.inside) == 9000
  expect plot.sites.map(((site, box)) => (site.status, covered(box)))
    == [(:reserved, 400), (:existing, 200)]
  expect plot.unassigned.map(box => covered(box)) == 1400
}
