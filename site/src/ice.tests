import ./ice_helpers { first_slabs, ice_of }

fn causeway(slabs: [Thickness]) -> Ice { ice_of(slabs, [[0, 2, 3, 4, 5, 1]]) }

test "a slab melts by the weight that leaves it, and a bank doesn't" {
  ice = causeway([5, 3, 2, 4])
  expect first_slabs(ice.melted(2, 3), 4) == [2, 3, 2, 4]
  expect ice.melted(west_bank, 3) == ice
}

test "a broken bridge stays while each half holds to its bank" {
  expect first_slabs(causeway([5, 1, 0, 4]).drifted(), 4) == [5, 1, 0, 4]
}

test "slabs that hold only to each other drift away together" {
  expect first_slabs(causeway([0, 3, 2, 0]).drifted(), 4) == [0, 0, 0, 0]
}
