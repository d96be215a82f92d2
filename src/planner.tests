// Homes stand along the equator. At 60 km an hour, each step between them is a drive of 10 minutes,
// and parking takes 5 more.
fn place(step: Int) -> Place { Place { latitude: 0.0, longitude: F64(step) * 0.0899 } }

// A half-hour showing that can start every five minutes from `first` to `last`.
fn home(step: Int, first: Int, last: Int, standing: Standing = :none_yet) -> Candidate {
  var starts = List<Minute>()
  for start in first..=last by 5 { starts.push(start) }
  Candidate { place: place(step), minutes: 30, starts, standing }
}

// A home that's left out is shown as -1.
fn starts(candidates: [Candidate]) -> List<Int> { best_plan(candidates, 60).map(it => it else -1) }

expect starts([]).is_empty()
expect starts([home(0, 1, 0)]) == [-1]

test "homes are visited in driving order, and not by rank" {
  expect starts([home(2, 0, 200), home(0, 0, 0), home(1, 0, 200)]) == [90, 0, 45]
}

test "one higher-ranked home outweighs two lower ones" {
  expect starts([home(0, 20, 20), home(0, 0, 0), home(0, 40, 40)]) == [20, -1, -1]
}

test "a low-ranked home stays if dropping it wouldn't help" {
  expect starts([home(0, 0, 0), home(0, 0, 0), home(0, 40, 40)]) == [0, -1, 40]
}

test "an accepted stop stays put, even if a better home is lost" {
  expect starts([home(0, 0, 0), home(0, 0, 200, :accepted(10))]) == [-1, 10]
}

test "a request is taken back to fit another home, but not to save driving" {
  expect starts([home(0, 0, 200, :requested(0)), home(0, 0, 0)]) == [35, 0]
  expect starts([home(0, 0, 0), home(2, 0, 200, :requested(55)), home(1, 0, 200)]) == [0, 55, 100]
}

test "a planned stop moves up to close a gap" {
  expect starts([home(0, 0, 0), home(1, 0, 200, :planned(100))]) == [0, 45]
}

test "the most homes fit, in the longest tour" {
  homes = List.filled_by(max_homes, i => home(i * 7 % max_homes, 0, 1_410))
  expect starts(homes).sorted() == List.filled_by(max_homes, i => i * 45)
}

// The plain version tries every start of every home, and scores each plan from the rules at the top
// of planner.stet.

type Step = Int where 0 <= it <= 3
type Tick = Int where 0 <= it <= 12
type Kind = fresh | planned | requested | accepted
data Drawn { step: Step, length: Step, ticks: [Tick?; 3], kind: Kind, current: Tick }

fn Drawn.candidate(self) -> Candidate {
  Candidate {
    place: place(@step),
    minutes: 10 + @length * 10,
    starts: @ticks.filter_map(tick => tick.map(it => it * 15)).sorted(),
    standing: match @kind {
      :fresh => :none_yet
      :planned => :planned(@current * 15)
      :requested => :requested(@current * 15)
      :accepted => :accepted(@current * 15)
    },
  }
}

fn every_plan(candidates: [Candidate]) -> List<Plan> {
  last = candidates.last() else return [[]]
  choices: List<Minute?> = match last.standing {
    :accepted(start) => [start]
    :none_yet => last.starts.map(it => some(it)) + [none]
    :planned(start) | :requested(start) => last.starts.map(it => some(it)) + [some(start), none]
  }

  every_plan(candidates[..candidates.size - 1]).flat_map(plan => choices.map(it => plan + [it]))
}

// Lower is better. It's none if the plan can't be driven.
fn score(candidates: [Candidate], plan: Plan) -> (List<Bool>, Int, Int, Int, Int)? {
  var stops = List<(Minute, Int)>()
  for i, choice in plan {
    if choice is some(start) { stops.push((start, i)) }
  }

  stops.sort()

  var taken_back = 0, driven = 0, end = 0, shifted = 0
  for n, (start, i) in stops {
    if n > 0 {
      drive = driving.minutes(candidates[stops[n - 1].1].place, candidates[i].place, 60)
      if end + drive > start { return none }
      driven += drive
    }

    end = start + candidates[i].minutes
    if candidates[i].standing is :requested(was) and was != start { taken_back += 1 }
    if candidates[i].standing is :planned(was) and was != start { shifted += 1 }
  }

  (plan.map(it => it is none), taken_back, driven, end, shifted)
}

test "no plan is better than the one that's chosen" (drawn: [Drawn; 5]) {
  var candidates = drawn.map(it => it.candidate())

  // An accepted stop that clashes with an earlier one can't have been booked, so make it a request.
  for i in 0..candidates.size {
    firm = candidates[..i + 1].filter(it => it.standing is :accepted(_))
    if candidates[i].standing is :accepted(start) and score(firm, every_plan(firm)[0]) is none {
      candidates[i].standing = :requested(start)
    }
  }

  (plans, chosen) = (every_plan(candidates), best_plan(candidates, 60))
  expect plans.has(chosen)
  expect score(candidates, chosen) == plans.filter_map(plan => score(candidates, plan)).min()
}
