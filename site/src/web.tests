fn web_of(links: [(Place, Place)]) -> Web {
  var web = Web()
  for (a, b) in links { web.link(a, b) }
  web
}

fn reached(web: Web, closed: [Place], from: Place) -> List<Int> {
  var open: Marks = [true; place_count]
  for place in closed { open[place] = false }
  marks = web.reach(open, from)
  List.filled_by(place_count, place => place).filter(place => marks[place])
}

test "a link joins both ways, and is made only once" {
  web = web_of([(2, 3), (3, 2)])
  expect web.neighbors[2] == [3] and web.neighbors[3] == [2]
}

test "a chain goes round a closed place, and never through it" {
  ring = web_of([(0, 2), (2, 3), (3, 1), (0, 4), (4, 1), (5, 6)])
  expect reached(ring, [2], 0) == [0, 1, 3, 4]
  expect reached(ring, [2, 4], 0) == [0]
}

test "a chain may start from a closed place" { expect reached(web_of([(2, 3)]), [2], 2) == [2, 3] }
