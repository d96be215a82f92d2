// Every time that a tour holds, or once held, at a home. Only this module can edit them. It
// never lets two holds clash, and only takes a new one that its tour can drive to and from.
import server/store
import ./driving { Place, Speed }
import ./slots { Minute, Slot }

// One party's visit to one home. A showing's visit never changes, so an answer to a showing is
// always an answer about the time that the occupant saw. Another time is another showing.
pub data Visit {
  tour: Text,
  agent: Text,
  agent_name: Text,
  home: Text,
  occupant: Text,
  address: Text,
  place: Place,
  slot: Slot,
  is_private: Bool,
}

pub Visit is store.Row { removed = ["speed"] }  // It was a copy of the tour's.

pub table Status | holds_time: Bool {
  planned        | true  // The occupant hasn't been asked yet, and can't see it.
  requested      | true
  accepted       | true
  declined       | false
  countered      | false  // The occupant suggested another time.
  moved          | false  // The occupant approved another time in its place.
  expired        | false
  withdrawn      | false  // The tour no longer wants it. The occupant isn't told why.
}

// `is_suggestion` marks a suggestion that was booked at once, so that nobody had to be asked.
pub data Asked { at: Moment, expires: Moment, is_suggestion: Bool = false }

pub Asked is store.Row { is_suggestion as "is_offer" }

// An occupant has a day to answer, unless the showing starts sooner.
fn Asked.new(now: Moment, start: Minute, is_suggestion: Bool = false) -> Asked {
  Asked { at: now, expires: min(now + 24h, slots.moment(start)), is_suggestion }
}

// `asked` is none while it's only planned. `replaces` is the accepted showing that this one was
// asked for in place of.
pub data Showing { visit: Visit, status: Status, asked: Asked? = none, replaces: Text? = none }

pub fn Showing.open_request(self) -> Asked? {
  if @status is :requested { @asked } else { none }
}

pub fn Showing.is_move_request(self) -> Bool { @status is :requested and @replaces is not none }

// Whether it counts toward the limit on a tour's requests for a home.
pub fn Showing.counts_as_request(self) -> Bool {
  @asked?.is_suggestion == false and @replaces is none
}

// Whether its occupant said no to this time, by suggesting another or by declining a move.
fn Showing.is_turned_down(self) -> Bool {
  @status is :countered or (@status is :declined and @replaces is not none)
}

pub fn Showing.is_upcoming(self, now: Moment) -> Bool {
  @status is :accepted and now < slots.moment(@visit.slot.start)
}

// This is a day longer than a tour is kept, so that a tour never outlasts the times that it holds.
pub fn Showing.kept_until(self) -> Moment { slots.moment(@visit.slot.end) + 24h * 31 }

// Whether two parties would be in a home together, when one of them was promised privacy.
pub fn Visit.intrudes_on(self, other: Visit) -> Bool {
  @home == other.home
    and @tour != other.tour
    and (@is_private or other.is_private)
    and @slot.overlaps(other.slot)
}

fn Visit.can_be_followed_by(self, next: Visit, speed: Speed) -> Bool {
  @slot.end + driving.minutes(@place, next.place, speed) <= next.slot.start
}

// Whether one tour couldn't drive from either of these homes to the other in time.
pub fn Visit.crowds(self, other: Visit, speed: Speed) -> Bool {
  claim result == not are_far_enough_apart(self, other, speed)

  @tour == other.tour
    and @home != other.home
    and not @can_be_followed_by(other, speed)
    and not other.can_be_followed_by(self, speed)
}

spec fn is_in_time(first: Visit, next: Visit, speed: Speed) -> Bool {
  next.slot.start - first.slot.end >= driving.estimate(first.place, next.place, speed)
}

spec fn are_far_enough_apart(a: Visit, b: Visit, speed: Speed) -> Bool {
  a.tour != b.tour or a.home == b.home or is_in_time(a, b, speed) or is_in_time(b, a, speed)
}

// What has to be true of any two showings. A tour may hold two times at one home, which may even
// overlap, while it asks to move from one to the other. Only one of them can be accepted.
spec fn go_together(a: Showing, b: Showing) -> Bool {
  if not a.status.holds_time or not b.status.holds_time { return true }
  match (a.visit.tour == b.visit.tour, a.visit.home == b.visit.home) {
    (true, true) => a.status is not :accepted or b.status is not :accepted
    (false, true) => not (a.visit.is_private or b.visit.is_private)
      or a.visit.slot.end <= b.visit.slot.start
      or b.visit.slot.end <= a.visit.slot.start
    (_, false) => true
  }
}

fn clash(a: Showing, b: Showing) -> Bool {
  claim result == not go_together(a, b)

  is_same_stop = a.visit.tour == b.visit.tour and a.visit.home == b.visit.home
  a.status.holds_time
    and b.status.holds_time
    and (a.visit.intrudes_on(b.visit)
      or (is_same_stop and a.status is :accepted and b.status is :accepted))
}

data ShowingIndexes {
  held_at: store.Index<Text>,          // by home
  held_by: store.Index<Text>,          // by tour
  inbox: store.Index<(Text, Moment)>,  // by occupant
  inbox_by_status: store.Index<(Text, Text, Moment)>,
  asked_for: store.Index<(Text, Text)>,    // by tour and home
  turned_down: store.Index<(Text, Text)>,  // by tour and home
  removal: store.Due,
}

ShowingIndexes is store.Indexes<Text, Showing> {
  fn add_keys(edit self, _id: Text, showing: Showing) {
    @removal.add(showing.kept_until())
    if showing.status.holds_time {
      @held_at.add(showing.visit.home)
      @held_by.add(showing.visit.tour)
    }

    if showing.is_turned_down() { @turned_down.add((showing.visit.tour, showing.visit.home)) }
    if showing.asked is some(asked) {
      @inbox.add((showing.visit.occupant, asked.at))
      @inbox_by_status.add((showing.visit.occupant, showing.status.name, asked.at))
      if showing.counts_as_request() { @asked_for.add((showing.visit.tour, showing.visit.home)) }
    }
  }
}

pub type Book { rows: store.Table<Text, Showing, store.InMemory, ShowingIndexes> = store.Table() }
pub Book is store.Tables

pub spec fn Book.row(self, id: Text) -> Showing? { @rows.row(id) }

// The showing with this id, if it's accepted.
pub spec fn Book.approved(self, id: Text) -> Showing? {
  if @row(id) is some(showing) and showing.status is :accepted { showing } else { none }
}

pub spec fn Book.is_free_of_clashes(self) -> Bool {
  every a: Text, b: Text {
    if a != b and @rows.row(a) is some(first) and @rows.row(b) is some(second) {
      go_together(first, second)
    }
  }
}

// Whether any two times that the tour holds leave time for the drive between them, at this speed.
pub spec fn Book.has_time_to_drive(self, tour: Text, speed: Speed) -> Bool {
  every a: Text, b: Text {
    if @rows.row(a) is some(first) and @rows.row(b) is some(second) {
      if first.status.holds_time and second.status.holds_time and first.visit.tour == tour {
        are_far_enough_apart(first.visit, second.visit, speed)
      }
    }
  }
}

pub fn Book.new() -> Book { Book {} }

pub fn Book.get(self, id: Str) -> Showing? { @rows.get(id) }

// The showings that hold a time for this tour, with their ids.
pub fn Book.held_by(self, tour: Str) -> List<(Text, Showing)> {
  @rows.all_with_key(it => it.held_by, tour).to_list()
}

pub fn Book.accepted_by(self, tour: Str) -> List<Visit> {
  @held_by(tour)
    .filter(((_, showing)) => showing.status is :accepted)
    .map(((_, showing)) => showing.visit)
}

pub fn Book.holds_nothing_for(self, tour: Str) -> Bool {
  claim if result {
    every id: Text {
      if @row(id) is some(showing) and showing.status.holds_time { showing.visit.tour != tour }
    }
  }

  @held_by(tour).is_empty()
}

// How many of this tour's requests for this home are in the book, not counting moves or booked
// suggestions.
pub fn Book.times_asked(self, tour: Str, home: Str) -> Int {
  @rows.count_by(it => it.asked_for, (tour, home))
}

// The times that this home's occupant has turned down on this tour.
pub fn Book.turned_down(self, tour: Str, home: Str) -> List<Slot> {
  @rows.all_with_key(it => it.turned_down, (tour, home)).values().map(showing => showing.visit.slot)
}

// A page of ids of the showings that this occupant has been asked about, newest first.
pub fn Book.inbox(self, occupant: Str, status: Status?, from: Str, limit: Int) -> store.Page<Text> {
  if status is some(wanted) {
    rows = @rows.all_by(it => it.inbox_by_status).under((occupant, wanted.name)).reversed()
    rows.page<Text>(from, limit, (id, _) => id)
  } else {
    rows = @rows.all_by(it => it.inbox).under(occupant).reversed()
    rows.page<Text>(from, limit, (id, _) => id)
  }
}

// The times at which other viewers keep this visit out of its home. A shared home can have
// thousands of holds, so this and `has_room_for` don't copy them.
pub fn Book.taken_during(self, visit: Visit) -> List<Slot> {
  var taken = List<Slot>()
  for row in @rows.all_with_key(it => it.held_at, visit.home) {
    if visit.intrudes_on(row.value().visit) { taken.push(row.value().visit.slot) }
  }

  taken
}

pub fn Book.is_free_for(self, visit: Visit) -> Bool { @taken_during(visit).is_empty() }

// Whether the showing could be saved under this id without a clash.
pub fn Book.has_room_for(self, id: Str, showing: Showing) -> Bool {
  claim if result {
    every other_id: Text {
      if other_id != id and @rows.row(other_id) is some(other) { go_together(showing, other) }
    }
  }

  for row in @rows.all_with_key(it => it.held_at, showing.visit.home) {
    // Each showing at this home goes with it, or is still to come. No other can clash.
    invariant every other_id: Text {
      if other_id != id
          and @rows.row(other_id) is some(other)
          and other.visit.home == showing.visit.home {
        go_together(showing, other) or _rest.rows_left().has(other_id)
      }
    }

    if row.key() != id and clash(showing, row.value()) { return false }
  }

  true
}

// Whether the visit leaves time for the drive to or from every other time that its tour holds.
pub fn Book.has_time_for(self, visit: Visit, speed: Speed) -> Bool {
  claim if result {
    every id: Text {
      if @rows.row(id) is some(other) and other.status.holds_time {
        are_far_enough_apart(visit, other.visit, speed)
      }
    }
  }

  @held_by(visit.tour).all(((_, other)) => not visit.crowds(other.visit, speed))
}

// Whether that's true of every time that the tour holds.
pub fn Book.can_be_driven(self, tour: Str, speed: Speed) -> Bool {
  claim if result { @has_time_to_drive(tour, speed) }

  @held_by(tour).all(((_, showing)) => @has_time_for(showing.visit, speed))
}

// Holds a time that the occupant will be asked about later.
pub fn Book.plan(edit self, id: Str, take visit: Visit, speed: Speed) {
  claim if (old self).is_free_of_clashes() { @is_free_of_clashes() }

  showing = Showing { visit, status: :planned }
  if not @has_room_for(id, showing) { panic("a plan only has times that are free") }
  if not @has_time_for(showing.visit, speed) { panic("a plan leaves time to drive") }
  @rows.insert(id, showing)
}

fn Book.holding(self, id: Str) -> Showing {
  showing = @rows.get(id) else panic("the showing was just looked up")
  if not showing.status.holds_time { panic("a showing that has ended never changes") }
  showing
}

// Puts a planned showing in its occupant's inbox.
pub fn Book.ask(edit self, id: Str, now: Moment, is_suggestion: Bool = false) {
  claim if (old self).is_free_of_clashes() { @is_free_of_clashes() }

  showing = @holding(id)
  if showing.status is not :planned { panic("an occupant is asked about a showing once") }
  @rows.put(id, Showing {
    ..showing,
    status: :requested,
    asked: Asked(now, showing.visit.slot.start, is_suggestion),
  })
}

// Holds another time for an accepted showing, and asks its occupant for it. They have to answer
// before either time comes.
pub fn Book.ask_to_move(
  edit self,
  accepted_id: Str,
  id: Str,
  take visit: Visit,
  speed: Speed,
  now: Moment,
) {
  claim if (old self).is_free_of_clashes() { @is_free_of_clashes() }

  first_start = min(@holding(accepted_id).visit.slot.start, visit.slot.start)
  showing = Showing {
    visit,
    status: :requested,
    asked: Asked(now, first_start),
    replaces: accepted_id,
  }

  if not @has_room_for(id, showing) { panic("a move is only to a time that's free") }
  if not @has_time_for(showing.visit, speed) { panic("a move leaves time to drive") }
  @rows.insert(id, showing)
}

pub fn Book.accept(edit self, id: Str) {
  claim if (old self).is_free_of_clashes() { @is_free_of_clashes() }

  accepted = Showing { ..@holding(id), status: :accepted }
  if not @has_room_for(id, accepted) { panic("a request holds its time") }
  @rows.put(id, accepted)
}

// Frees a showing's time. One that was only planned leaves no trace.
pub fn Book.end(edit self, id: Str, ending: Status) {
  require not ending.holds_time
  claim if (old self).is_free_of_clashes() { @is_free_of_clashes() }

  showing = @holding(id)
  if showing.status is :planned {
    @rows.remove(id)
  } else {
    @rows.put(id, Showing { ..showing, status: ending })
  }
}

pub fn Book.removal_times(self) -> store.Times<Text> { @rows.times(it => it.removal) }

pub fn Book.remove(edit self, id: Str) {
  claim if (old self).is_free_of_clashes() { @is_free_of_clashes() }

  @rows.remove(id)
}

// Whether `user` may make this change to one showing. None stands for a row that isn't there.
pub fn respects_approval(before: Showing?, after: Showing?, user: Str, now: Moment) -> Bool {
  match (before, after) {
    (none, none) => true
    (none, some(new)) => new.status is not :accepted or user == new.visit.occupant
    (some(was), none) => was.status is not :accepted or now >= slots.moment(was.visit.slot.end)
    (some(was), some(new)) => (was.status is :planned or was.visit == new.visit)
      and match (was.status, new.status) {
        (:accepted, :accepted) => true
        (:accepted, :withdrawn) => user == was.visit.agent
        (:accepted, :declined | :moved) | (:planned | :requested, :accepted) =>
          user == new.visit.occupant
        (:accepted, _) | (_, :accepted) => false
        else => true
      }
  }
}

// Whether this change to one showing holds another time for an accepted one, which its occupant
// hasn't approved.
pub fn opens_move(before: Showing?, after: Showing?) -> Bool {
  is_open_move(after) and not is_open_move(before)
}

fn is_open_move(row: Showing?) -> Bool {
  row is some(showing) and showing.status is :planned | :requested and showing.replaces is not none
}

// Whether this edit leaves alone what's settled: the visit, and a showing that has begun or ended.
pub fn keeps_settled(was: Showing, new: Showing, now: Moment) -> Bool {
  is_open = was.status is :planned | :requested or was.is_upcoming(now)
  was.visit == new.visit and (is_open or was == new)
}

// These three test the rows that differ from `before`, for `State.rules`.
pub inline fn Book.all_changes(self, before: Book, rule: fn(Showing?, Showing?) -> Bool) -> Bool {
  @rows.all_changes(before.rows, (_, was, new) => rule(was, new))
}

pub inline fn Book.all_edits(self, before: Book, rule: fn(Showing, Showing) -> Bool) -> Bool {
  @rows.all_changes(before.rows, (_, was, new) => match (was, new) {
    (some(earlier), some(edited)) => rule(earlier, edited)
    else => true
  })
}

pub inline fn Book.all_new_visits(self, before: Book, rule: fn(Visit) -> Bool) -> Bool {
  @rows.all_changes(before.rows, (_, was, new) => match (was, new) {
    (none, some(added)) => rule(added.visit)
    else => true
  })
}

// What those promises mean for the people involved, in terms that don't use `clash` or `crowds`.

pub proof fn nobody_walks_in_on_a_private_showing(book: Book, a: Text, b: Text, minute: Minute) {
  require book.is_free_of_clashes()

  claim if book.rows.row(a) is some(mine) and book.rows.row(b) is some(theirs) {
    if a != b
        and mine.status is :accepted
        and theirs.status is :accepted
        and mine.visit.is_private
        and mine.visit.home == theirs.visit.home
        and mine.visit.slot.start <= minute < mine.visit.slot.end {
      minute < theirs.visit.slot.start or theirs.visit.slot.end <= minute
    }
  }
}

// The book only knows the places that were copied into its visits, and no tour's speed. So this is
// the first half of `there_is_time_to_drive_between_the_homes`, in facts.stet, which ties it to
// both.
pub proof fn there_is_time_between_the_copied_places(
  book: Book,
  tour: Text,
  speed: Speed,
  a: Text,
  b: Text,
) {
  require book.has_time_to_drive(tour, speed)

  claim if book.rows.row(a) is some(first) and book.rows.row(b) is some(next) {
    if first.status is :planned | :requested | :accepted
        and next.status is :planned | :requested | :accepted
        and first.visit.tour == tour
        and next.visit.tour == tour
        and first.visit.home != next.visit.home
        and first.visit.slot.start <= next.visit.slot.start {
      next.visit.slot.start - first.visit.slot.end
        >= driving.estimate(first.visit.place, next.visit.place, speed)
    }
  }
}
