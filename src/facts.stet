// The facts about homes and tours that showings rely on, and what it means to keep them.
part of state

fn keep_facts(before: State, after: State, edit tx: Tx) {
  homes_stay = after.homes.all_changes(before.homes, (_, was, new) => is_same_home(was, new))
  kept_homes_stay = tx.keeps_rule("a home is never removed, and only its terms change", homes_stay)
  proved require kept_homes_stay

  tours_stay = after.tours.all_changes(before.tours, (_, was, new) => is_same_tour(was, new))
  kept_tours_stay = tx.keeps_rule("a tour keeps its agent, buyer and privacy", tours_stay)
  proved require kept_tours_stay

  visits_are_true = after.book.all_new_visits(before.book, visit => after.agrees_with(visit))
  kept_visits_are_true =
    tx.keeps_rule("a new showing follows its home and its tour", visits_are_true)
  proved require kept_visits_are_true
}

// In these three, none stands for a row that isn't there.
fn is_same_home(before: Home?, after: Home?) -> Bool {
  was = before else return true
  after is some(new)
    and new.occupant == was.occupant
    and new.address == was.address
    and new.place == was.place
}

fn is_same_tour(before: Tour?, after: Tour?) -> Bool {
  (some(was), some(new)) = (before, after) else return true
  new.agent == was.agent and new.buyer == was.buyer and new.is_private == was.is_private
}

// Whether the change is one that takes a revision or a retry.
fn is_revised(before: Tour?, after: Tour?) -> Bool {
  (some(was), some(new)) = (before, after) else return false
  new.window != was.window or new.speed != was.speed or not are_same_wishes(was.stops, new.stops)
}

pub fn are_same_wishes(was: [Stop], new: [Stop]) -> Bool {
  new.size == was.size and every rank in 0..was.size { is_same_wish(was[rank], new[rank]) }
}

// Whether the stop has its home and its length, and has been given no second chance.
fn is_same_wish(was: Stop, new: Stop) -> Bool {
  new.home == was.home
    and new.minutes == was.minutes
    and (was.is_wanted() or not new.is_wanted())
    and (was.suggested is none or new.suggested is not none)
}

// Whether the visit has its home's and its tour's facts, and the privacy that they ask for now.
fn State.agrees_with(self, visit: Visit) -> Bool {
  (some(home), some(tour)) = (@homes.get(visit.home), @tours.get(visit.tour)) else return false
  (visit.occupant, visit.address, visit.place) == (home.occupant, home.address, home.place)
    and visit.agent == tour.agent
    and visit.is_private == (tour.is_private or home.terms.is_private)
}

// The same for proofs, which need a place to be identical, since 0.0 == -0.0.
pub spec fn State.is_current(self, visit: Visit) -> Bool {
  @homes.row(visit.home) is some(home)
    and @tours.row(visit.tour) is some(tour)
    and is_at(visit, home)
    and is_part_of(visit, tour)
    and visit.is_private == (tour.is_private or home.terms.is_private)
}

spec fn is_at(visit: Visit, home: Home) -> Bool {
  visit.occupant == home.occupant
    and visit.address == home.address
    and identical(visit.place, home.place)
}

spec fn is_part_of(visit: Visit, tour: Tour) -> Bool {
  visit.agent == tour.agent and (visit.is_private or not tour.is_private)
}

// Each showing's copies agree with its home, and while it holds a time, with its tour. A tour is
// removed a day before its last showing.
pub spec fn State.has_true_copies(self) -> Bool {
  every id: Text {
    if @book.row(id) is some(showing) {
      (@homes.row(showing.visit.home) is some(home) and is_at(showing.visit, home))
        and (if showing.status.holds_time and @tours.row(showing.visit.tour) is some(tour) {
          is_part_of(showing.visit, tour)
        })
    }
  }
}

// Whether the tour, if there is one, can drive between the times that it holds at its own speed.
pub spec fn State.has_time_to_drive(self, id: Text) -> Bool {
  if @tours.row(id) is some(tour) { @book.has_time_to_drive(id, tour.speed) }
}

// What every function that rearranges a tour claims, so that `State.rules` can be proved of any
// sequence of them.
pub spec fn State.keeps_facts_of(self, earlier: State) -> Bool { @follows(earlier, none, none) }

// `mover` is the only agent who may have asked for a move since then, and `revised` is the only
// tour that may have been revised or retried.
spec fn State.follows(self, earlier: State, mover: Text?, revised: Text?) -> Bool {
  identical(@homes, earlier.homes)
    and identical(@agents, earlier.agents)
    and (every id: Text {
      (@tours.row(id) is none) == (earlier.tours.row(id) is none)
        and is_same_tour(earlier.tours.row(id), @tours.row(id))
        and (revised == id or not is_revised(earlier.tours.row(id), @tours.row(id)))
    })
    and (every id: Text {
      if @book.row(id) is some(showing) {
        carries_on(earlier.book.row(id), showing) or @is_current(showing.visit)
      }
    })
    and (every id: Text {
      if earlier.book.row(id) is some(was) and was.status is not :planned {
        stays_on_record(was, @book.row(id))
      }
    })
    and (every id: Text {
      if showings.opens_move(earlier.book.row(id), @book.row(id)) {
        @book.row(id)?.visit.agent == mover
      }
    })
    and (if earlier.book.is_free_of_clashes() { @book.is_free_of_clashes() })
    and (every id: Text {
      if earlier.has_time_to_drive(id) { @has_time_to_drive(id) }
    })
}

spec fn carries_on(before: Showing?, new: Showing) -> Bool {
  before is some(was)
    and identical(was.visit, new.visit)
    and (was.status.holds_time or not new.status.holds_time)
}

spec fn stays_on_record(was: Showing, after: Showing?) -> Bool {
  after is some(new)
    and identical(was.visit, new.visit)
    and new.status is not :planned
    and (was.status.holds_time or new.status == was.status)
}

// The same, for a function that neither accepts a showing nor changes an accepted one.
pub spec fn State.keeps_approvals_of(self, earlier: State) -> Bool {
  @keeps_facts_of(earlier) and @has_approvals_of(earlier)
}

pub proof fn keeping_approvals_adds_up(first: State, second: State, third: State) {
  require second.keeps_approvals_of(first), third.keeps_approvals_of(second)
  claim third.keeps_approvals_of(first)
}

// The same again, except that it may ask for a move on one of this agent's tours.
pub spec fn State.only_asks_to_move(self, earlier: State, agent: Text) -> Bool {
  @follows(earlier, some(agent), none) and @has_approvals_of(earlier)
}

// Or that it may revise this tour, or retry one of its homes.
pub spec fn State.only_revises(self, earlier: State, id: Text) -> Bool {
  @follows(earlier, none, some(id)) and @has_approvals_of(earlier)
}

spec fn State.has_approvals_of(self, earlier: State) -> Bool {
  every id: Text { identical(@book.approved(id), earlier.book.approved(id)) }
}

// The same, for one that accepts `booked`. No other accepted showing changes but the one that it
// replaces, so an answer about one home can't move a showing of the same occupant's other home.
pub spec fn State.books_only(self, earlier: State, booked: Text) -> Bool {
  @keeps_facts_of(earlier) and @book.approved(booked) is some(new) and every other: Text {
    other == booked
      or identical(@book.approved(other), earlier.book.approved(other))
      or (earlier.book.approved(other) is some(was)
        and was.visit.tour == new.visit.tour
        and was.visit.home == new.visit.home
        and @book.row(other)?.status == :moved)
  }
}

// What the book's promises come to, in terms of the homes and tours and not of the copies.

// No agent is late, going by where the homes really are and by the tour's own speed.
pub proof fn there_is_time_to_drive_between_the_homes(state: State, a: Text, b: Text) {
  require state.has_true_copies(), every id: Text { state.has_time_to_drive(id) }

  claim if state.book.row(a) is some(first) and state.book.row(b) is some(next) {
    if first.status is :planned | :requested | :accepted
        and next.status is :planned | :requested | :accepted
        and first.visit.tour == next.visit.tour
        and first.visit.home != next.visit.home
        and first.visit.slot.start <= next.visit.slot.start
        and state.tours.row(first.visit.tour) is some(tour) {
      state.homes.row(first.visit.home) is some(from)
        and state.homes.row(next.visit.home) is some(to)
        and next.visit.slot.start - first.visit.slot.end
          >= driving.estimate(from.place, to.place, tour.speed)
    }
  }

  // The book promises this of its copies of the places, and `has_true_copies` does the rest.
  if state.book.row(a) is some(first) and state.tours.row(first.visit.tour) is some(tour) {
    showings.there_is_time_between_the_copied_places(state.book, first.visit.tour, tour.speed, a, b)
  }
}

pub proof fn a_private_tour_has_each_home_to_itself(state: State, a: Text, b: Text) {
  require state.book.is_free_of_clashes() and state.has_true_copies()

  claim if state.book.row(a) is some(mine) and state.book.row(b) is some(theirs) {
    if mine.status is :planned | :requested | :accepted
        and theirs.status is :planned | :requested | :accepted
        and mine.visit.tour != theirs.visit.tour
        and mine.visit.home == theirs.visit.home
        and state.tours.row(mine.visit.tour)?.is_private == true {
      mine.visit.slot.end <= theirs.visit.slot.start
        or theirs.visit.slot.end <= mine.visit.slot.start
    }
  }
}
