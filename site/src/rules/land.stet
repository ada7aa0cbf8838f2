// Land is counted in whole square meters, so that adding it up never rounds.

pub const meters_per_hectare = 10_000

// The limit is 10,000 hectares, which is a whole city's worth for one block or site.
pub type Meters = Int where 0 <= it <= 10_000 * meters_per_hectare

pub table Use | label: Str {
  housing     | "Housing"
  roads       | "Roads"
  amenities   | "Amenities"
  unassigned  | "Unassigned"
}

// How some land is used. There's no way to make one whose uses don't add up to its size.
pub type Land {
  pub readonly size: Int,
  pub readonly housing: Int,
  pub readonly roads: Int,
  pub readonly amenities: Int,
  pub readonly unassigned: Int,
}
  claim @housing + @roads + @amenities + @unassigned == @size
  claim @housing >= 0 and @roads >= 0 and @amenities >= 0 and @unassigned >= 0

pub const no_land = Land { size: 0, housing: 0, roads: 0, amenities: 0, unassigned: 0 }

// Roads and amenities come first. Housing gets what was planned for it, if that much is left.
pub fn Land.divided(size: Meters, roads: Meters, amenities: Int, planned_housing: Meters) -> Land {
  proved require 0 <= amenities <= size - roads

  left = size - roads - amenities
  housing = min(planned_housing, left)
  Land { size, housing, roads, amenities, unassigned: left - housing }
}

pub fn Land.plus(self, other: Land) -> Land {
  Land {
    size: @size + other.size,
    housing: @housing + other.housing,
    roads: @roads + other.roads,
    amenities: @amenities + other.amenities,
    unassigned: @unassigned + other.unassigned,
  }
}

pub fn Land.used_for(self, use: Use) -> Int {
  match use {
    :housing => @housing
    :roads => @roads
    :amenities => @amenities
    :unassigned => @unassigned
  }
}
