// The two parties, and the three walkers in each.
import json { Json }
import ./web { Place, east_bank, west_bank }

pub table Side | home: Place | goal: Place {
  west         | west_bank   | east_bank
  east         | east_bank   | west_bank
}

Side is Json

pub fn Side.other(self) -> Side {
  if self == :west { :east } else { :west }
}

pub type Weight = Int where 1 <= it <= 3

pub table Walker | side: Side | weight: Weight | title: Str {
  west_scout     | :west      | 1              | "Scout"
  west_porter    | :west      | 2              | "Porter"
  west_hauler    | :west      | 3              | "Hauler"
  east_scout     | :east      | 1              | "Scout"
  east_porter    | :east      | 2              | "Porter"
  east_hauler    | :east      | 3              | "Hauler"
}

Walker is Json

pub const walker_count = 6

// A side's walkers, lightest first.
pub fn Side.party(self) -> [Walker; 3] {
  match self {
    :west => [:west_scout, :west_porter, :west_hauler]
    :east => [:east_scout, :east_porter, :east_hauler]
  }
}

// The other claims read the two tables above, so this says what those have to hold.
pub proof fn the_parties_are_matched(side: Side, weight: Weight) {
  claim Side.west.home == west_bank and Side.east.home == east_bank
  claim side.goal == side.other().home and side.goal != side.home
  claim every walker: Walker {
    (walker.side == side and walker.weight == weight) == (walker == side.party()[weight - 1])
  }
}
