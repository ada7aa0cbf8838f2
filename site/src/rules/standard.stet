// A directorate's standard for one kind of amenity.
import ./block { Id, People, Site }
import ./land { Meters }
import ./level { Level }

pub type Served = People where it > 0
pub type SiteLand = Meters where it > 0

pub table Category | label: Str {
  school           | "Education"
  park             | "Parks and play"
  clinic           | "Health"
  civic            | "Community"
}

// Every area at `level` needs one site of `land` for each `serves` of its own residents.
pub data Standard {
  key id: Id,
  name: Text,
  category: Category,
  level: Level,
  serves: Served,
  land: SiteLand,
}

// Whether an area at this level has to provide the amenity, by itself or in its parts.
pub fn Standard.applies_to(self, level: Level) -> Bool { not @level.is_above(level) }

pub fn Standard.reserved_site(self) -> Site {
  Site { name: @name, status: :reserved, standard: @id, capacity: @serves, land: @land }
}

// A reserved site is just what its standard asks for. A facility may have any figures, but it can
// only count toward a standard that's there.
pub spec fn matches(site: Site, standards: [Standard]) -> Bool {
  if site.status == :existing and site.standard is none { return true }
  any standard in standards {
    site.standard == standard.id
      and if site.status == :reserved {
        (site.name, site.capacity, site.land) == (standard.name, standard.serves, standard.land)
      }
  }
}

pub fn is_matching(site: Site, standards: [Standard]) -> Bool {
  claim result == matches(site, standards)

  match site.status {
    :existing => site.standard is none or standards.any(standard => standard.id == site.standard)
    :reserved => standards.any(
      standard => standard.id == site.standard and standard.reserved_site() == site.unshared()
    )
  }
}
