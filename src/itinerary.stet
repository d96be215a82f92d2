// A tour, as its agent sees it.
import json { Json }
import time { Timestamp }
import server/http { SignedIn }
import ./access
import ./driving { Speed }
import ./holds
import ./showings { Book, Showing, Status }
import ./slots
import ./state { State }
import ./tours { Reason, Tour }

// `drive_minutes` is the drive from the stop before. `moving_to` is a new start that the occupant
// has yet to approve.
pub data Visited {
  home: Text,
  address: Text,
  rank: Int,
  status: Status,
  start: Timestamp,
  end: Timestamp,
  drive_minutes: Int?,
  moving_to: Timestamp?,
}

pub data LeftOut { home: Text, address: Text, rank: Int, reason: Reason, suggested: Timestamp? }

// `stops` are in driving order.
pub data Itinerary is Json {
  id: Text,
  buyer: Text,
  start: Timestamp,
  end: Timestamp,
  speed_kph: Speed,
  stops: List<Visited>,
  left_out: List<LeftOut>,
}

// Whether each drive is the one between those two homes, at the speed that the itinerary shows.
spec fn drives_at_its_speed(shown: Itinerary, state: State) -> Bool {
  every i in 1..shown.stops.size {
    state.homes.row(shown.stops[i - 1].home) is some(from)
      and state.homes.row(shown.stops[i].home) is some(to)
      and shown.stops[i].drive_minutes == driving.estimate(from.place, to.place, shown.speed_kph)
  }
}

// Fails with 404 unless the tour is the caller's.
pub fn of(state: State, caller: SignedIn<Text>, id: Str) -> Itinerary {
  claim if succeeds { state.tours.row(id)?.speed == result.speed_kph }
  claim if succeeds and state.has_true_copies() { drives_at_its_speed(result, state) }

  render(access.own_tour(state, caller.id, id), state.book, caller, id)
}

fn render(tour: Tour, book: Book, caller: SignedIn<Text>, id: Str) -> Itinerary {
  var held = List<(Int, Showing)>(), left_out = List<LeftOut>()
  for i, stop in tour.stops {
    invariant every entry in held {
      any row_id: Text { identical(book.row(row_id), some(entry.1)) }
    }

    if stop.left_out is some(reason) {
      left_out.push(LeftOut {
        home: stop.home,
        address: stop.address,
        rank: i + 1,
        reason,
        suggested: stop.suggested.map(slots.timestamp),
      })
    } else {
      (_, showing) = holds.hold_at(book, id, stop.home) else panic("a stop holds a time")
      held.push((i + 1, showing))
    }
  }

  held.sort_by(((_, showing)) => showing.visit.slot.start)
  moves = holds.moves_asked(book, id)
  var stops = List<Visited>()
  for i, (rank, Showing { visit, status, .. }) in held {
    invariant stops.size == i
    invariant every at in 0..i { stops[at].home == held[at].1.visit.home }
    invariant every at in 1..i {
      stops[at].drive_minutes
        == driving.estimate(held[at - 1].1.visit.place, held[at].1.visit.place, tour.speed)
    }

    stops.push(Visited {
      home: visit.home,
      address: visit.address,
      rank,
      status,
      start: slots.timestamp(visit.slot.start),
      end: slots.timestamp(visit.slot.end),
      moving_to: moves
        .first_where(move => move.home == visit.home)
        .map(move => slots.timestamp(move.slot.start)),
      drive_minutes: held.get(i - 1)
        .map(((_, last)) => driving.minutes(last.visit.place, visit.place, tour.speed)),
    })
  }

  Itinerary {
    id,
    buyer: access.buyer(tour, caller),
    start: slots.timestamp(tour.window.start),
    end: slots.timestamp(tour.window.end),
    speed_kph: tour.speed,
    stops,
    left_out,
  }
}
