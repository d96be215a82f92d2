// Starting a tour, for an agent.
import json { Json }
import server/private_rows { Private }
import ./access
import ./driving { Speed }
import ./ids
import ./schedule
import ./slots { WholeMinute }
import ./state { State }
import ./tours { Tour }
import ./wishes { Wishes }

pub type BuyerName = Text where not it.is_blank() and it.size <= 500

// `homes` are in order of rank, best first.
pub data NewTour is Json {
  buyer: BuyerName,
  start: WholeMinute,
  end: WholeMinute,
  homes: Wishes,
  speed_kph: Speed = 30,
  is_private: Bool = true,
}

// Returns the tour's id.
pub fn start(edit state: State, agent: Str, agent_name: Str, new: NewTour, now: Moment) -> Text {
  access.require_agent(state, agent)
  id = ids.new()
  if not state.book.holds_nothing_for(id) { panic("a random id is never drawn twice") }
  state.tours.insert(id, Tour {
    agent,
    agent_name,
    buyer: Private<Text>(agent, new.buyer),
    window: wishes.window(slots.minute_of(new.start), slots.minute_of(new.end), now),
    speed: new.speed_kph,
    is_private: new.is_private,
    stops: wishes.stops(state, new.homes),
    review_at: now,
  })

  schedule.rebuild(edit state, id, now)
  id
}
