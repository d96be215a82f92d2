// Checks the window and the homes that an agent asks for, in a new tour or a revision.
import error
import ./planner
import ./slots { Minute, Slot }
import ./state { State }
import ./tours { ShowingMinutes, Stop }

pub const usual_minutes = 30

pub data Wish { home: Text, minutes: ShowingMinutes = usual_minutes }
pub type Wishes = List<Wish> where 1 <= it.size <= planner.max_homes, "must have 1 to 10 homes"

pub fn window(start: Minute, end: Minute, now: Moment) -> Slot {
  error.check(
    start < end <= start + 24 * 60,
    "a tour ends within a day of its start",
    code: "bad_window",
  )
  error.check(
    now < slots.moment(end) <= now + 24h * 366,
    "a tour ends in the coming year",
    code: "bad_window",
  )

  Slot { start, end }
}

pub fn stops(state: State, wishes: [Wish]) -> List<Stop> {
  var listed = List<Stop>()
  for wish in wishes {
    home = state.homes.get(wish.home)
      else fail error.bad_request("a home isn't listed", code: "unknown_home")
    error.check(
      listed.all(stop => stop.home != wish.home),
      "a home is named twice",
      code: "repeated_home",
    )
    listed.push(Stop { home: wish.home, address: home.address, minutes: wish.minutes })
  }

  listed
}
