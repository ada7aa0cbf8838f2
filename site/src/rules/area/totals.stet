// The land, homes and residents that roll up from an area's blocks.
part of area

// Adds up a figure over the blocks in an area, taking each block once.
pub spec fn total(area: Area, figure: fn(Block) -> Int) -> Int {
  if area.block is some(block) { return figure(block) }
  area.parts.sum(part => total(part, figure))
}

pub fn Area.land(self) -> Land {
  claim result.size == total(self, block => block.layout.size)
  claim result.roads == total(self, block => block.layout.roads)
  claim result.amenities == total(self, block => block.sites.sum(site => site.land))
  claim result.housing == total(self, block => block.land().housing)
  claim result.unassigned == total(self, block => block.land().unassigned)

  if @block is some(block) { return block.land() }
  var sum = no_land
  for part in @parts { sum = sum.plus(part.land()) }
  sum
}

pub fn Area.homes(self) -> Int {
  claim result == total(self, block => block.homes())

  if @block is some(block) { return block.homes() }
  var sum = 0
  for part in @parts { sum += part.homes() }
  sum
}

pub fn Area.residents(self) -> Int {
  claim result == total(self, block => block.residents()) and result >= 0

  if @block is some(block) { return block.residents() }
  var sum = 0
  for part in @parts { sum += part.residents() }
  sum
}

pub fn Area.homes_given_up(self) -> Int {
  claim result == total(self, block => block.homes_given_up())

  if @block is some(block) { return block.homes_given_up() }
  @parts.sum(part => part.homes_given_up())
}
