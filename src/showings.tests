// A private half-hour visit. All homes are in one place, so every drive takes 5 minutes.
pub fn visit(tour: Str, home: Str, start: Minute) -> Visit {
  Visit {
    tour,
    agent: "ann",
    agent_name: "ann",
    home,
    occupant: "olga",
    address: "{home} St",
    place: Place { latitude: 0.0, longitude: 0.0 },
    slot: slots.starting_at(start, 30),
    is_private: true,
  }
}

fn shared(take private: Visit) -> Visit { Visit { ..private, is_private: false } }

fn can_both_be_held(first: Visit, second: Visit) -> Bool {
  var book = Book()
  book.plan("first", first, 30)
  book.has_room_for("second", Showing { visit: second, status: :planned })
    and book.has_time_for(second, 30)
}

test "private showings may touch, but not overlap" {
  held = visit("t1", "elm", 100)
  expect can_both_be_held(held, visit("t2", "elm", each(70, 130)))
  expect not can_both_be_held(held, visit("t2", "elm", each(71, 100, 129)))
  expect can_both_be_held(held, visit("t2", "oak", 100))
}

test "showings overlap only if neither is private" {
  (first, second) = (visit("t1", "elm", 100), visit("t2", "elm", 110))
  expect can_both_be_held(shared(first), shared(second))
  expect not can_both_be_held(shared(first), second)
  expect not can_both_be_held(first, shared(second))
}

test "a tour's stops leave time for the drive, before and after" {
  held = visit("t1", "elm", 100)
  expect can_both_be_held(held, visit("t1", "oak", each(65, 135)))
  expect not can_both_be_held(held, visit("t1", "oak", each(66, 100, 134)))
}

test "the time for a drive goes by the speed that's given" {
  var book = Book()
  book.plan("first", visit("t1", "elm", 100), 30)

  // It's 8.9 km away, which takes 23 minutes at 30 km/h and 24 at 29.
  next = Visit {
    ..visit("t1", "oak", each(47, 153)),
    place: Place { latitude: 0.08, longitude: 0.0 },
  }

  expect book.has_time_for(next, 30) and not book.has_time_for(next, 29)
}

fn at(start: Minute, status: Status) -> Showing {
  Showing { visit: visit("t1", "elm", start), status }
}

// The agent, the occupant, someone else, and a job.
fn who_may(before: Showing?, after: Showing?) -> List<Str> {
  ["ann", "olga", "rex", ""].filter(user => respects_approval(before, after, user, slots.moment(0)))
}

test "only the occupant accepts a showing" {
  expect who_may(at(100, :requested), at(100, :accepted)) == ["olga"]
  expect who_may(none, at(100, :accepted)) == ["olga"]
  expect who_may(at(100, :requested), at(105, each(:requested, :accepted))).is_empty()
  expect who_may(at(100, each(:declined, :expired, :withdrawn)), at(100, :accepted)).is_empty()
}

test "an accepted showing never moves or vanishes, and only its parties end it" {
  accepted = at(100, :accepted)
  expect who_may(accepted, at(105, each(Status.all))).is_empty()
  expect who_may(accepted, none).is_empty()
  expect respects_approval(accepted, none, "", slots.moment(130))
  expect who_may(accepted, at(100, each(:planned, :requested, :countered, :expired))).is_empty()
  expect who_may(accepted, at(100, each(:declined, :moved))) == ["olga"]
  expect who_may(accepted, at(100, :withdrawn)) == ["ann"]
}

test "a showing keeps its visit, and one that has begun or ended stays as it is" {
  (early, begun) = (slots.moment(99), slots.moment(100))
  expect keeps_settled(at(100, :accepted), at(100, :declined), early)
  expect not keeps_settled(at(100, :accepted), at(100, each(:declined, :moved, :withdrawn)), begun)
  expect keeps_settled(at(100, :requested), at(100, :expired), begun)
  expect not keeps_settled(at(100, :planned), at(105, :planned), early)
  expect not keeps_settled(at(100, :expired), at(100, :requested), early)
}
