// Chooses which homes a tour visits, and when.
//
// Of all the plans that keep the accepted stops, the best is the one that
// 1. has the highest-ranked homes, so that no number of lower ones makes up for a higher one,
// 2. then takes back the fewest requests,
// 3. then has the least driving,
// 4. then ends soonest,
// 5. and then shifts the fewest stops that nobody has been asked about, so that planning again
//    changes nothing unless it gains something.
import ./driving { Place, Speed }
import ./slots { Minute }

// The search takes time and memory that double with each home.
pub const max_homes = 10

// The start that a home has in the tour so far, and how firm it is.
pub type Standing = none_yet | planned(Minute) | requested(Minute) | accepted(Minute)

// `starts` has the other times that the home could be given, in rising order.
pub data Candidate {
  place: Place,
  minutes: Int,
  starts: List<Minute>,
  standing: Standing = :none_yet,
}

// The start of each candidate, or none if it's left out.
pub type Plan = List<Minute?>

// Whether the best-ranked home that's in only one of these plans is in the first.
pub fn has_better_homes(plan: Plan, other: Plan) -> Bool {
  plan.map(start => start is not none) > other.map(start => start is not none)
}

fn Candidate.current_start(self) -> Minute? {
  match @standing {
    :none_yet => none
    :planned(start) | :requested(start) | :accepted(start) => start
  }
}

// The starts that are worth trying on arriving at that time. Waiting past the first one that's free
// only helps if it leaves the stop where it is.
fn Candidate.starts_to_try(self, arrival: Minute) -> [Minute?; 2] {
  current: Minute? = if @current_start() is some(start) and start >= arrival { start } else { none }
  if @standing is :accepted(_) { return [current, none] }
  first: Minute? = @starts.get(@starts.partition_point(start => start < arrival))
  [current, if first == current { none } else { first }]
}

// Fields are compared in this order.
data Cost { taken_back: Int = 0, driving: Int = 0, shifted: Int = 0 }
Cost is Ordered

// A route through some of the homes, as its last stop and the position of the route before that.
data Route { home: Int, start: Minute, end: Minute, cost: Cost, previous: Int? }

// Whatever can follow `other` can follow this route too, and for no more.
fn Route.is_as_good_as(self, other: Route) -> Bool { @end <= other.end and @cost <= other.cost }

// `fronts[visited][home]` has the positions in `routes` of those that visit that set of homes, end
// at that one, and aren't beaten by another. A set is a bit mask.
type Search { routes: List<Route> = [], fronts: List<List<List<Int>>> }

// The best-ranked home has the highest bit, so the better of two sets is the larger number.
fn bit(candidates: [Candidate], home: Int) -> Int { 1 << (candidates.size - 1 - home) }

fn Search.consider(edit self, visited: Int, route: Route) {
  edit front = @fronts[visited][route.home]
  if front.any(at => @routes[at].is_as_good_as(route)) { return }
  front.retain(at => not route.is_as_good_as(@routes[at]))
  front.push(@routes.size)
  @routes.push(route)
}

// Tries `home` as the next stop after the route at `previous`, or as the first stop.
fn Search.visit(
  edit self,
  candidate: Candidate,
  home: Int,
  visited: Int,
  previous: Int?,
  drive: Int,
) {
  (arrival, so_far) = if previous is some(at) {
    (@routes[at].end + drive, @routes[at].cost)
  } else {
    (Int.min_value(), Cost {})
  }

  for choice in candidate.starts_to_try(arrival) {
    start = choice else continue
    var cost = Cost { ..so_far, driving: so_far.driving + drive }
    if candidate.standing is :requested(asked) and start != asked { cost.taken_back += 1 }
    if candidate.standing is :planned(planned) and start != planned { cost.shifted += 1 }
    @consider(visited, Route { home, start, end: start + candidate.minutes, cost, previous })
  }
}

// Extends routes a stop at a time, from smaller sets of homes to larger ones (Held and Karp's
// method).
fn search_routes(candidates: [Candidate], speed: Speed) -> Search {
  drives =
    candidates.map(from => candidates.map(to => driving.minutes(from.place, to.place, speed)))
  set_count = 1 << candidates.size
  var search = Search { fronts: List.filled(set_count, List.filled(candidates.size, List<Int>())) }
  for home, candidate in candidates {
    search.visit(candidate, home, bit(candidates, home), none, 0)
  }

  for visited in 1..set_count {
    for last in 0..candidates.size {
      for previous in copy search.fronts[visited][last] {
        for home, candidate in candidates {
          with_home = visited | bit(candidates, home)
          if with_home == visited { continue }
          search.visit(candidate, home, with_home, previous, drives[last][home])
        }
      }
    }
  }

  search
}

// `candidates` are in order of rank, best first. The accepted ones have to leave time to drive
// between them.
pub fn best_plan(candidates: [Candidate], speed: Speed) -> Plan {
  require candidates.size <= max_homes

  var accepted = 0
  for home, candidate in candidates {
    if candidate.standing is :accepted(_) { accepted |= bit(candidates, home) }
  }

  Search { routes, fronts } = search_routes(candidates, speed)
  var plan: Plan = List.filled(candidates.size, none)
  for visited in reverse 1..fronts.size {
    if (visited & accepted) != accepted { continue }
    finished = fronts[visited].flat_map(front => front.map(at => routes[at]))
    var route = finished.min_by(
      it => (it.cost.taken_back, it.cost.driving, it.end, it.cost.shifted)
    ) else continue

    loop {
      plan[route.home] = route.start
      route = routes[route.previous else return plan]
    }
  }

  if accepted != 0 { panic("the accepted stops leave time to drive between them") }
  plan
}
