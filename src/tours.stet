// What an agent wants from a tour. The times that it holds are in the book of showings.
import error
import server/private_rows { Private }
import server/store
import ./driving { Speed }
import ./slots { Minute, Slot }

// Why a home isn't on the tour. Unless that's final, each new plan tries the home again. Only a
// retry undoes a final reason.
pub table Reason  | is_final: Bool {
  unavailable     | false  // Its notice, its hours and its other viewers leave no time.
  no_room         | false  // It would push out a better or an accepted home, or is out of reach.
  declined        | true
  unanswered      | true
  removed         | true  // by the agent
  asked_too_often | true  // Its last request came to nothing, and it can't be sent another.
}

pub type ShowingMinutes = Int where 5 <= it <= 240

// Each suggestion is its occupant's latest of that kind, and both need only the least notice.
// - `suggested` answered an ordinary request. From then on, a plan asks for no other start.
// - `suggested_move` answered a move. It's only set while the stop has an accepted showing, which
//   no plan moves, so it only matters to a later move.
pub data Stop {
  home: Text,
  address: Text,
  minutes: ShowingMinutes,
  suggested: Minute? = none,
  left_out: Reason? = none,
  moves_asked: Int = 0,
  suggested_move: Minute? = none,
}

pub fn Stop.was_suggested(self, start: Minute) -> Bool {
  @suggested == start or @suggested_move == start
}

pub fn Stop.forget_suggestions(edit self) { (@suggested, @suggested_move) = (none, none) }

// `stops` are in order of rank, best first. Occupants' answers have to rebuild the tour, but only
// access.stet can open `buyer`, and only for the agent.
pub data Tour {
  agent: Text,
  agent_name: Text,
  buyer: Private<Text>,
  window: Slot,
  speed: Speed,
  is_private: Bool,
  stops: List<Stop>,
  review_at: Moment,  // when it next has to be planned again, if nobody answers first
  dropped: List<Stop> = [],  // the homes that a revision left off the list, as they were then
  old_requests: List<Text> = [],  // the home of each request that's been removed from the book
  ended_approvals: List<Text> = [],  // the homes where an accepted showing has been ended
}

pub Tour is store.Row { ended_approvals as "once_accepted" }

// Every home that the tour has ever named.
pub fn Tour.named(self) -> List<Stop> { @stops + @dropped }

pub fn Tour.old_requests_for(self, home: Str) -> Int { @old_requests.count(it => it == home) }

pub fn Tour.kept_until(self) -> Moment { slots.moment(@window.end) + 24h * 30 }

pub fn stop_among(stops: [Stop], home: Str) -> Stop? {
  stops.first_where(stop => stop.home == home)
}

// Fails with 404 if the home isn't on the tour's list.
pub fn Tour.stop_at(self, home: Str) -> Stop { error.found(stop_among(@stops, home)) }

pub fn Stop.is_wanted(self) -> Bool { @left_out?.is_final != true }

pub fn Tour.is_short_of_a_home(self) -> Bool {
  @stops.any(stop => stop.is_wanted() and stop.left_out is not none)
}

pub data TourIndexes {
  agent: store.Index<(Text, Minute)>,
  review: store.Due,
  wanting: store.Index<Text>,  // by home
}

pub TourIndexes is store.Indexes<Text, Tour> {
  fn add_keys(edit self, _id: Text, tour: Tour) {
    @agent.add((tour.agent, tour.window.start))
    @review.add(tour.review_at)
    for stop in tour.stops {
      if stop.is_wanted() { @wanting.add(stop.home) }
    }
  }
}

pub type Tours = store.Table<Text, Tour, store.InMemory, TourIndexes>
