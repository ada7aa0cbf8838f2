// The labels that tell apart areas of the same name.
part of area

// Each area's id, with its name and then those of the areas that hold it, nearest first.
fn Area.addresses(self, outer_names: [Text]) -> List<(Id, List<Text>)> {
  address: List<Text> = [@name] + outer_names
  [(@id, address)] + @parts.flat_map(part => part.addresses(address))
}

// A label for this area and each one in it. A name that repeats is followed by as much of its
// address as helps, as in "A (Ward 1, West)". Where that repeats too, the later ones are numbered.
pub fn Area.full_names(self) -> Map<Id, Text> {
  // Nobody can take one area for another.
  claim every id, name in result {
    every other, other_name in result {
      id == other or single_spaced(name) != single_spaced(other_name)
    }
  }

  addresses = @addresses([])

  // How many areas have an address that begins in each way.
  var counts = Map<List<Text>, Int>()
  for (_, address) in addresses {
    key = address.map(single_spaced)
    for size in 1..=key.size { counts.get_or_insert(key[..size], 0) += 1 }
  }

  var names = Map<Id, Text>(), taken = Set<Text>()
  for (id, address) in addresses {
    invariant every _, name in names { taken.has(single_spaced(name)) }

    key = address.map(single_spaced)
    var size = 1
    while counts.get(key[..size]) != counts.get(key) { size += 1 }
    label = if size == 1 { address[0] } else { "{address[0]} ({address[1..size].join(", ")})" }
    name = numbered(label, taken)
    taken.add(single_spaced(name))
    names[id] = name
  }

  names
}

fn numbered(label: Str, taken: Set<Text>) -> Text {
  claim not taken.has(single_spaced(result))

  var name: Text = label, number = 1
  while taken.has(single_spaced(name)) {
    number += 1
    name = "{label} #{number}"
  }

  name
}
