// How soon a new time may be. Its occupant needs notice of it, and the agent needs time to get
// there.
import ./driving { Speed }
import ./slots { Minute }
import ./state { State }
import ./terms { Terms }
import ./tours { Stop, Tour }

// Even an occupant who needs no notice needs time to answer.
const least_notice_minutes = 15

// The earliest start that an occupant may be asked for at `now`.
fn on_terms(terms: Terms, now: Moment) -> Minute {
  claim result * 60_000_000 - now.micros() >= terms.notice_minutes * 60_000_000

  slots.first_minute_from(now) + max(terms.notice_minutes, least_notice_minutes)
}

// The same, for a time that they suggest or have suggested.
pub fn if_suggested(now: Moment) -> Minute { slots.first_minute_from(now) + least_notice_minutes }

// Whichever of those two applies to this start, in a plan or in a move.
fn after_notice(stop: Stop, terms: Terms, start: Minute, now: Moment) -> Minute {
  if stop.was_suggested(start) { if_suggested(now) } else { on_terms(terms, now) }
}

// Whether a request for this start would give the stop's occupant the notice that they need.
pub fn has_notice(stop: Stop, terms: Terms, start: Minute, now: Moment) -> Bool {
  start >= after_notice(stop, terms, start, now)
}

// When the agent could be at this home, by leaving now. The service can't know where they are, so
// it allows for any home where the tour has had a showing accepted.
pub fn arrival(state: State, id: Str, tour: Tour, home: Str, now: Moment) -> Minute {
  origins = state.book.accepted_by(id).map(visit => visit.home) + tour.ended_approvals
  arrival_from(state, origins, home, tour.speed, now)
}

// The same, from the farthest of these homes.
pub fn arrival_from(state: State, origins: [Text], home: Str, speed: Speed, now: Moment) -> Minute {
  to = state.home(home)
  var longest = 0
  for origin in origins {
    from = state.home(origin)
    if origin != home {
      longest = max(longest, driving.minutes(from.place, to.place, speed))
    }
  }

  slots.first_minute_from(now) + longest
}

// The latest that this start can be asked for, with both the notice and the drive still to come.
// `arrives` is the agent's `arrival` as of `now`.
pub fn last_chance(
  stop: Stop,
  terms: Terms,
  start: Minute,
  arrives: Minute,
  now: Moment,
) -> Moment {
  minutes_to_spare = start - max(after_notice(stop, terms, start, now), arrives)
  slots.moment(slots.first_minute_from(now) + minutes_to_spare)
}
