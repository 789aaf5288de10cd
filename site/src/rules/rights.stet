// What a license allows, and when two licenses can't both be granted.
import json { Json }
import ./period { Day, Period }

pub table Use | label: Str {
  editorial   | "Editorial"
  advertising | "Advertising"
}

pub table PrintRun | label: Str {
  small            | "Up to 10,000 copies"
  medium           | "Up to 100,000 copies"
  large            | "Up to 1 million copies"
  unlimited        | "Over 1 million copies"
}

pub table Placement | label: Str {
  online            | "Web and social media"
  press             | "Newspapers and magazines"
  packaging         | "Packaging and displays"
  outdoor           | "Billboards and transit"
}

// No place is in two regions, so territories overlap only where they name the same one.
pub table Region | label: Str             | in_prose: Str {
  north_america  | "US & Canada"          | "the US & Canada"
  latin_america  | "Latin America"        | "Latin America"
  british_isles  | "UK & Ireland"         | "the UK & Ireland"
  europe         | "Mainland Europe"      | "mainland Europe"
  africa         | "Africa & Middle East" | "Africa & the Middle East"
  asia           | "Asia-Pacific"         | "Asia-Pacific"
}

// A use holds only the answer from its own branch, so there's no room for an abandoned one.
pub type Usage = editorial(PrintRun) | advertising(Placement)

pub type Territory = List<Region> where not it.is_empty()

pub data Rights { usage: Usage, territory: Territory, period: Period, is_exclusive: Bool }
pub Rights is Json

pub fn Rights.use(self) -> Use {
  match @usage {
    :editorial(_) => :editorial
    :advertising(_) => :advertising
  }
}

// Those of these regions that the rights cover.
pub fn Rights.regions_among(self, regions: [Region]) -> List<Region> {
  @territory.filter(region => regions.has(region))
}

// Whether the holder may publish the picture in this way, in this place, on this day.
pub spec fn Rights.allows(self, use: Use, region: Region, day: Day) -> Bool {
  is_that_use = if use == :editorial { @usage is :editorial(_) } else { @usage is :advertising(_) }
  is_that_use and @territory.has(region) and @period.first <= day <= @period.last
}

pub fn Rights.clashes_with(self, other: Rights) -> Bool {
  (@is_exclusive or other.is_exclusive)
    and @use() == other.use()
    and @territory.any(region => other.territory.has(region))
    and @period.overlaps(other.period)
}

// Rights clash exactly when both allow some use in some place on some day, and either is exclusive.
pub proof fn clash_is_an_exclusive_overlap(a: Rights, b: Rights) {
  spec overlap = any use: Use {
    any region: Region {
      any day: Day { a.allows(use, region, day) and b.allows(use, region, day) }
    }
  }

  claim a.clashes_with(b) == (overlap and (a.is_exclusive or b.is_exclusive))
}
