// The web says which places are joined, and finds where a chain of open places can lead.

pub const place_count = 32

// A place is one of the two banks, or a slab.
pub type Place = Int where 0 <= it < place_count

pub const west_bank: Place = 0
pub const east_bank: Place = 1
pub const first_slab: Place = 2

pub fn is_bank(place: Place) -> Bool {
  claim result == (place < first_slab)

  place == west_bank or place == east_bank
}

// A yes or a no for each place.
pub type Marks = [Bool; place_count]

pub type Web { pub readonly neighbors: List<List<Place>> }
  claim @neighbors.size == place_count
  // A link can be walked in both directions, and never joins a place to itself.
  claim every a in 0..place_count {
    every b in @neighbors[a] { a != b and @neighbors[b].has(a) }
  }

pub fn Web.new() -> Web {
  claim every a in 0..place_count { result.neighbors[a].is_empty() }

  Web { neighbors: List.filled(place_count, List<Place>()) }
}

pub fn Web.joins(self, a: Place, b: Place) -> Bool { @neighbors[a].has(b) }

pub fn Web.link(edit self, a: Place, b: Place) {
  require a != b
  claim every from in 0..place_count {
    every to in 0..place_count {
      @joins(from, to)
        == ((old self).joins(from, to) or (from, to) == (a, b) or (from, to) == (b, a))
    }
  }

  if @joins(a, b) { return }
  @neighbors[a].push(b)
  @neighbors[b].push(a)
}

pub spec data Chain { places: List<Place> }

// A chain follows links, and every place in it after the first is open.
pub spec fn Web.is_chain(self, open: Marks, chain: [Place], from: Place, to: Place) -> Bool {
  chain.size > 0
    and chain[0] == from
    and chain[chain.size - 1] == to
    and every i in 1..chain.size { @joins(chain[i - 1], chain[i]) and open[chain[i]] }
}

pub spec fn Web.connects(self, open: Marks, from: Place, to: Place) -> Bool {
  any chain: Chain { @is_chain(open, chain.places, from, to) }
}

// Marks each place that some chain leads to.
pub fn Web.reach(self, open: Marks, from: Place) -> Marks {
  claim every to in 0..place_count { result[to] == @connects(open, from, to) }
  claim never panics
  claim terminates

  var reached: Marks = [false; place_count]
  var found: List<Place> = [from]
  var explored = 0
  reached[from] = true
  proof chain_connects(self, open, Chain { places: [from] }, from, from)
  while explored < found.size {
    decreases place_count - explored
    invariant found.size == reached.count(is_reached => is_reached)
    invariant 0 <= explored <= found.size and reached[from]
    invariant @is_sound(open, from, reached, found)
    invariant every i in 0..explored { @is_explored(open, reached, found[i]) }

    here = found[explored]
    for done, next in @neighbors[here] {
      invariant found.size == reached.count(is_reached => is_reached)
      invariant explored < found.size and found[explored] == here and reached[from]
      invariant @is_sound(open, from, reached, found)
      invariant every i in 0..explored { @is_explored(open, reached, found[i]) }
      invariant every seen in @neighbors[here][..done] { reached[seen] or not open[seen] }

      if open[next] and not reached[next] {
        proof chain_extends(self, open, from, here, next)
        reached[next] = true
        found.push(next)
      }
    }

    explored += 1
  }

  proof no_chain_escapes(self, open, reached, from)
  reached
}

// The marks and the list agree, and a chain leads to each place that they hold.
spec fn Web.is_sound(self, open: Marks, from: Place, reached: Marks, found: [Place]) -> Bool {
  every place in 0..place_count {
    reached[place] == found.has(place) and if reached[place] { @connects(open, from, place) }
  }
}

spec fn Web.is_explored(self, open: Marks, reached: Marks, place: Place) -> Bool {
  every next in @neighbors[place] { reached[next] or not open[next] }
}

proof fn chain_connects(web: Web, open: Marks, chain: Chain, from: Place, to: Place) {
  require web.is_chain(open, chain.places, from, to)
  claim web.connects(open, from, to)
}

// A chain that ends beside an open place can go on to it.
proof fn chain_extends(web: Web, open: Marks, from: Place, here: Place, next: Place) {
  require web.connects(open, from, here) and web.joins(here, next) and open[next]
  claim web.connects(open, from, next)

  prove every chain: Chain {
    if web.is_chain(open, chain.places, from, here) { web.connects(open, from, next) }
  } by {
    chain_connects(web, open, Chain { places: chain.places + [next] }, from, next)
  }
}

// Once every reached place has been explored, a chain that starts among them stays among them.
proof fn no_chain_escapes(web: Web, open: Marks, reached: Marks, from: Place) {
  require reached[from] and web.is_closed(open, reached)
  claim every to in 0..place_count {
    if web.connects(open, from, to) { reached[to] }
  }
}

spec fn Web.is_closed(self, open: Marks, reached: Marks) -> Bool {
  every place in 0..place_count { not reached[place] or @is_explored(open, reached, place) }
}
