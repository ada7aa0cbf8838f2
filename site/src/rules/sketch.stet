// Lays out a sketch of the town, in which everything is about as large as its land. A plan has no
// coordinates, so the sketch says nothing about where things really are.
import ./area { Area }
import ./block { Block, Id, Site }
import ./level { Level }

pub data Box { x: F64, y: F64, width: F64, height: F64 }

pub data Shape { key id: Id, level: Level, box: Box }

// What's drawn on a block. Its boxes are measured from the corner of `inside`, which is what the
// roads round the block leave. Whatever no site or unassigned land covers there is housing.
pub data Plot { inside: Box, sites: List<(Site, Box)>, unassigned: Box? }

const title_height = 23.0
const padding = 3.0

// A group that's drawn small goes without its title, which would leave its parts no room.
pub fn Box.has_room_for_title(self) -> Bool { @width >= 60.0 and @height >= 3.0 * title_height }

pub fn Box.has(self, x: F64, y: F64) -> Bool { @x <= x < @x + @width and @y <= y < @y + @height }

fn Box.inset(self, sides: F64, top: F64) -> Box {
  Box {
    x: @x + min(sides, @width / 2.0),
    y: @y + min(top, @height),
    width: max(@width - 2.0 * sides, 0.0),
    height: max(@height - top - sides, 0.0),
  }
}

// Cuts across the longer side, and gives the first part this share.
fn Box.cut(self, share: F64) -> (Box, Box) {
  if @width >= @height {
    width = @width * share
    (Box { ..self, width }, Box { ..self, x: @x + width, width: @width - width })
  } else {
    height = @height * share
    (Box { ..self, height }, Box { ..self, y: @y + height, height: @height - height })
  }
}

// Shares a box out by weight, by halving it again and again. That keeps the parts in their order,
// so a small change to a plan doesn't shuffle its sketch.
pub fn divide(box: Box, weights: [Int]) -> List<Box> {
  if weights.size <= 1 { return weights.map(_ => box) }
  whole = weights.sum()
  var middle = 1
  while middle + 1 < weights.size and 2 * weights[..middle].sum() + weights[middle] < whole {
    middle += 1
  }

  (first, second) = box.cut(F64(weights[..middle].sum()) / F64(max(whole, 1)))
  divide(first, weights[..middle]) + divide(second, weights[middle..])
}

// The shapes of everything in an area, each before those of its parts.
pub fn shapes_in(area: Area, box: Box) -> List<Shape> {
  // An empty area still needs room, so that a block can be dropped on it.
  empty_weight = max(area.land().size / 20, 1)
  var shapes = List<Shape>()
  add_parts(edit shapes, area, box, empty_weight)
  shapes
}

fn add_parts(edit shapes: List<Shape>, area: Area, box: Box, empty_weight: Int) {
  boxes = divide(box, area.parts.map(part => weight(part, empty_weight)))
  for index, part in area.parts {
    own = if part.level == :block { boxes[index] } else { boxes[index].inset(padding, padding) }
    shapes.push(Shape { id: part.id, level: part.level, box: own })
    sides = if part.level == :sector { padding } else { 0.0 }
    top = if own.has_room_for_title() { title_height } else { sides }
    add_parts(edit shapes, part, own.inset(sides, top), empty_weight)
  }
}

fn weight(area: Area, empty_weight: Int) -> Int {
  if area.block is some(block) { return block.layout.size }
  if area.parts.is_empty() {
    empty_weight
  } else {
    area.parts.sum(part => weight(part, empty_weight))
  }
}

// The sites and the unassigned land go together in the far corner, which keeps a small site from
// being drawn as a sliver.
pub fn plot_of(block: Block, width: F64, height: F64) -> Plot {
  land = block.land()
  inside = scaled(width, height, land.size - land.roads, land.size)
  corner =
    scaled(inside.width, inside.height, land.amenities + land.unassigned, land.size - land.roads)
  sites = block.sites.filter(site => site.land > 0).sorted_by(site => -site.land)
  spare: List<Int> = if land.unassigned > 0 { [land.unassigned] } else { [] }
  boxes = divide(corner, sites.map(site => Int(site.land)) + spare)
  Plot {
    inside: Box { ..inside, x: inside.x / 2.0, y: inside.y / 2.0 },
    sites: List.filled_by(sites.size, index => (sites[index], boxes[index])),
    unassigned: boxes.get(sites.size),
  }
}

// A box of the same proportions that has this part of the area, in the bottom right corner.
fn scaled(width: F64, height: F64, part: Int, whole: Int) -> Box {
  scale = (F64(part) / F64(max(whole, 1))).sqrt()
  Box {
    x: width * (1.0 - scale),
    y: height * (1.0 - scale),
    width: width * scale,
    height: height * scale,
  }
}
