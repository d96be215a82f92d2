// Every time that a tour holds, or once held, at a home. Only this module can edit them, and it
// never lets two holds clash.
import server/store
import ./driving { Place, Speed }
import ./slots { Slot }

// One party's visit to one home. A showing's visit never changes, so an answer to a showing is
// always an answer about the time that the occupant saw. Another time is another showing.
pub data Visit {
  tour: Text,
  agent: Text,
  speed: Speed,
  home: Text,
  occupant: Text,
  address: Text,
  place: Place,
  slot: Slot,
  is_private: Bool,
}

pub table Status | holds_time: Bool {
  planned        | true  // The occupant hasn't been asked yet, and can't see it.
  requested      | true
  accepted       | true
}

pub data Showing { visit: Visit, status: Status }

// Whether two parties would be in a home together, when one of them was promised privacy.
pub fn Visit.intrudes_on(self, other: Visit) -> Bool {
  @home == other.home
    and @tour != other.tour
    and (@is_private or other.is_private)
    and @slot.overlaps(other.slot)
}

fn Visit.can_be_followed_by(self, next: Visit) -> Bool {
  @slot.end + driving.minutes(@place, next.place, @speed) <= next.slot.start
}

// Whether one tour couldn't drive from either of these homes to the other in time.
pub fn Visit.crowds(self, other: Visit) -> Bool {
  @tour == other.tour
    and @home != other.home
    and not @can_be_followed_by(other)
    and not other.can_be_followed_by(self)
}

// A tour may hold two times at one home, which may even overlap, while it asks to move from one to
// the other. Only one of them can be accepted.
fn clash(a: Showing, b: Showing) -> Bool {
  is_same_stop = a.visit.tour == b.visit.tour and a.visit.home == b.visit.home
  a.status.holds_time
    and b.status.holds_time
    and (a.visit.intrudes_on(b.visit)
      or a.visit.crowds(b.visit)
      or (is_same_stop and a.status is :accepted and b.status is :accepted))
}

data ShowingIndexes { held_at: store.Index<Text>, held_by: store.Index<Text> }

ShowingIndexes is store.Indexes<Text, Showing> {
  fn add_keys(edit self, _id: Text, showing: Showing) {
    if showing.status.holds_time {
      @held_at.add(showing.visit.home)
      @held_by.add(showing.visit.tour)
    }
  }
}

pub type Book { rows: store.Table<Text, Showing, store.InMemory, ShowingIndexes> = store.Table() }
pub Book is store.Tables

pub spec fn Book.is_free_of_clashes(self) -> Bool {
  every a: Text, b: Text {
    if a != b and @rows.row(a) is some(first) and @rows.row(b) is some(second) {
      not clash(first, second)
    }
  }
}

pub fn Book.new() -> Book { Book {} }

pub fn Book.get(self, id: Str) -> Showing? { @rows.get(id) }

// The showings that hold a time at this home, with their ids.
pub fn Book.held_at(self, home: Str) -> List<(Text, Showing)> {
  @rows.all_with_key(it => it.held_at, home).to_list()
}

// The showings that hold a time for this tour, with their ids.
pub fn Book.held_by(self, tour: Str) -> List<(Text, Showing)> {
  @rows.all_with_key(it => it.held_by, tour).to_list()
}

// Whether the showing could be saved under this id without a clash.
pub fn Book.has_room_for(self, id: Str, showing: Showing) -> Bool {
  @held_at(showing.visit.home)
      .all(((other_id, other)) => other_id == id or not clash(showing, other))
    and @held_by(showing.visit.tour)
      .all(((other_id, other)) => other_id == id or not clash(showing, other))
}

// Holds a time that the occupant will be asked about later.
pub fn Book.plan(edit self, id: Str, take visit: Visit) {
  claim if (old self).is_free_of_clashes() { @is_free_of_clashes() }

  showing = Showing { visit, status: :planned }
  if not @has_room_for(id, showing) { panic("a plan only has times that are free") }
  @rows.insert(id, showing)
}

// Gives up a time that was only planned.
pub fn Book.release(edit self, id: Str) {
  claim if (old self).is_free_of_clashes() { @is_free_of_clashes() }

  @rows.remove(id)
}
