// Which ids an area has, and the next one that's free.
part of area

// How many areas have this id, among this one and all that it holds.
pub spec fn uses(area: Area, id: Id) -> Int {
  claim result >= 0

  Int(area.id == id) + area.parts.sum(part => uses(part, id))
}

pub fn Area.ids(self) -> List<Id> {
  claim every id: Id { result.count_of(id) == uses(self, id) }

  var ids: List<Id> = [@id]
  for part in @parts { ids.append(part.ids()) }
  ids
}

pub fn Area.has(self, id: Id) -> Bool {
  claim result == (uses(self, id) > 0)

  @id == id or @parts.any(part => part.has(id))
}

pub fn first_free_id(used: Set<Id>) -> Id {
  claim not used.has(result)

  var id = 0
  while used.has(id) { id += 1 }
  id
}
