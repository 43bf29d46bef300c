// The ice has a thickness at each slab. It can melt and drift, and nothing makes it grow.
import ./web { Marks, Place, Web, east_bank, first_slab, is_bank, place_count, west_bank }

// A slab whose thickness is 0 is open water.
pub type Thickness = Int where 0 <= it <= 9

pub data Ice { web: Frozen<Web>, thickness: [Thickness; place_count] }

// Marks the banks, and the slabs that still have ice.
pub fn Ice.solid(self) -> Marks {
  claim every place in 0..place_count { result[place] == (is_bank(place) or @thickness[place] > 0) }

  var solid: Marks = [true; place_count]
  for slab in first_slab..place_count { solid[slab] = @thickness[slab] > 0 }
  solid
}

// Whether some chain of ice joins the slab to either bank.
pub spec fn Ice.is_anchored(self, slab: Place) -> Bool {
  @web.connects(@solid(), west_bank, slab) or @web.connects(@solid(), east_bank, slab)
}

// The ice once a weight has left a place. A bank doesn't melt.
pub fn Ice.melted(self, left: Place, weight: Size) -> Ice {
  require is_bank(left) or weight <= @thickness[left]
  claim identical(result.web, @web)
  claim every place in 0..place_count {
    result.thickness[place]
      == @thickness[place] - (if place == left and not is_bank(left) { weight } else { 0 })
  }

  var ice = self
  if not is_bank(left) { ice.thickness[left] -= weight }
  ice
}

// The ice once every slab that's cut off from both banks has drifted away.
pub fn Ice.drifted(self) -> Ice {
  claim identical(result.web, @web)
  claim every slab in first_slab..place_count {
    result.thickness[slab] == if @is_anchored(slab) { @thickness[slab] } else { 0 }
  }

  solid = @solid()
  from_west = @web.reach(solid, west_bank)
  from_east = @web.reach(solid, east_bank)
  var ice = self
  for slab in first_slab..place_count {
    if not from_west[slab] and not from_east[slab] { ice.thickness[slab] = 0 }
  }

  ice
}
