// Checks the window and the homes that an agent asks for, in a new tour or a revision.
import error
import json { Json }
import ./planner
import ./slots { Minute, Slot }
import ./state { State }
import ./tours { ShowingMinutes, Stop, stop_among }

const usual_minutes = 30

pub data Wish { home: Text, minutes: ShowingMinutes? }
pub Wish is Json { null_is_none = false }
pub type Wishes = List<Wish> where 1 <= it.size <= planner.max_homes, "must have 1 to 10 homes"

pub fn window(start: Minute, end: Minute, now: Moment) -> Slot {
  error.check(
    start < end <= start + 24 * 60,
    "a tour ends within a day of its start",
    code: "bad_window",
  )
  error.check(
    now < slots.moment(end) <= now + 24h * 366,
    "a tour ends in the coming year",
    code: "bad_window",
  )

  Slot { start, end }
}

// A wish without a length keeps the one that its home has in `earlier`, or else gets the usual one.
pub fn stops(state: State, wishes: [Wish], earlier: [Stop] = []) -> List<Stop> {
  var listed = List<Stop>()
  for wish in wishes {
    home = state.homes.get(wish.home)
      else fail error.bad_request("a home isn't listed", code: "unknown_home")
    error.check(
      listed.all(stop => stop.home != wish.home),
      "a home is named twice",
      code: "repeated_home",
    )

    minutes = wish.minutes else stop_among(earlier, wish.home)?.minutes else usual_minutes
    listed.push(Stop { home: wish.home, address: home.address, minutes })
  }

  listed
}
