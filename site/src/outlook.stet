// Finds safe routes, and judges a side's prospects by them. The rules depend on none of this.
import ./game { Game }
import ./walkers { Side, Walker }
import ./web { Place, first_slab, is_bank, place_count }

// `places` runs from the walker's next step to the far bank.
pub data Route { places: List<Place>, risk: Int }

type Spare = [Int; place_count]

const unreached = 1_000_000

// What one unit of weight is worth on the far bank, and on its way there before any risk.
pub const delivered_worth = 1000
const walking_worth = 990

// The less that a slab has to spare after this walker, the more easily someone else can spoil it.
table step_risk(margin: Int) -> Int {
  0    => 60
  1    => 48
  2    => 40
  else => 34
}

fn spare_ice(game: Game) -> Spare {
  var spare: Spare = [unreached; place_count]
  for slab in first_slab..place_count { spare[slab] = game.spare(slab) }
  spare
}

pub fn safest_route(game: Game, walker: Walker) -> Route? {
  route_over(spare_ice(game), game, walker)
}

fn route_over(spare: Spare, game: Game, walker: Walker) -> Route? {
  start = game.place(walker)
  goal = walker.side.goal
  var risks = [unreached; place_count]
  var came_from: [Place; place_count] = [start; place_count]
  var waiting = Deque<Place>()
  risks[start] = 0
  waiting.push_back(start)
  while waiting.pop_front() is some(here) {
    // A place only joins the queue when its risk falls.
    decreases risks.sum() + waiting.size

    // This is why tracing back can't go round in a circle.
    invariant leads_back(came_from, risks, start)

    spec work_left = risks.sum() + waiting.size
    for next in game.ice.web.neighbors[here] {
      invariant leads_back(came_from, risks, start) and risks.sum() + waiting.size <= work_left

      if spare[next] < walker.weight { continue }
      risk = risks[here] + step_risk(spare[next] - walker.weight)
      if risk < min(risks[next], risks[goal]) {
        risks[next] = risk
        came_from[next] = here
        waiting.push_back(next)
      }
    }
  }

  if risks[goal] == unreached { return none }
  Route { places: trace_back(came_from, risks, start, goal), risk: risks[goal] }
}

// Each place that has been reached, but for the start, was reached from a safer one.
spec fn leads_back(
  came_from: [Place; place_count],
  risks: [Int; place_count],
  start: Place,
) -> Bool {
  every place in 0..place_count {
    0 <= risks[place] <= unreached
      and (place == start or risks[place] == unreached or risks[came_from[place]] < risks[place])
  }
}

fn trace_back(
  came_from: [Place; place_count],
  _risks: [Int; place_count],
  start: Place,
  goal: Place,
) -> List<Place> {
  proved require leads_back(came_from, _risks, start) and _risks[goal] < unreached

  var places = List<Place>(), place = goal
  while place != start {
    decreases _risks[place]
    invariant _risks[place] < unreached

    places.push(place)
    place = came_from[place]
  }

  places.reverse()
  places
}

// The weight that a side could still deliver, less the risk of its routes. Each walker uses up the
// ice along its route, heaviest first, so that two of them never count on the same units.
pub fn prospects(game: Game, side: Side) -> Int {
  var spare = spare_ice(game), total = 0
  for walker in reverse side.party() {
    if game.is_delivered(walker) {
      total += walker.weight * delivered_worth
    } else if route_over(spare, game, walker) is some(route) {
      total += walker.weight * (walking_worth - route.risk)
      for place in route.places { spare[place] -= walker.weight }
    }
  }

  total
}
