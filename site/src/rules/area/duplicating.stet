// The copy that Duplicate makes of an area, and its name.
part of area

// All that there is to an area, apart from its ids and its sites.
pub spec fn layouts(area: Area) -> [(Text, Level, Layout?)] {
  [(area.name, area.level, area.block?.layout)] + area.parts.flat_map(part => layouts(part))
}

// Applies `Block.duplicated` to each block. Each area gets a free id, which is added to `used`.
pub fn Area.duplicated(self, edit used: Set<Id>) -> Area {
  claim result.level == @level and layouts(result) == layouts(self)
  claim every id: Id {
    Int(used.has(id)) == Int((old used).has(id)) + uses(result, id)
  }

  claim every route: Route { shares_along(result, route) == 0 }
  claim every site: Site {
    sites_like(result, site)
      == if site.status == :reserved or site.standard is none { sites_like(self, site) } else { 0 }
  }

  id = first_free_id(used)
  used.add(id)
  var parts = List<Area>()
  for part in @parts { parts.push(part.duplicated(edit used)) }
  Area { id, name: @name, level: @level, block: @block?.duplicated(), parts }
}

// The first of "A copy", "A copy 2" and so on that none of this area's parts is called.
pub fn Area.name_for_copy(self, original: Str) -> Text {
  claim every part in @parts { name_key(part.name) != name_key(result) }

  taken = Set.of(@parts.map(part => name_key(part.name)))
  var name: Text = "{original} copy", number = 1
  while taken.has(name_key(name)) {
    number += 1
    name = "{original} copy {number}"
  }

  name
}
