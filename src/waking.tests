// Any number of tours can wait for one home, and the store refuses a change that's too large. So
// whatever happens at a home, one change may only edit a few of them.
import json
import server/private_rows { Private }
import ./answers
import ./driving { Place }
import ./homes { Home }
import ./moves
import ./removals
import ./revisions { Revision }
import ./schedule
import ./showings { Status }
import ./terms { Hours, Terms }
import ./tours { Stop }
import ./upkeep
import ./wishes { Wish }

// This is a Thursday, and the tours are on the Saturday after.
const dawn = Moment.epoch()
const saturday = 2 * 1_440

fn tour_on(day: Int, homes: [Text]) -> Tour {
  Tour {
    agent: "ann",
    agent_name: "ann",
    buyer: Private<Text>("ann", "Bea"),
    window: slots.starting_at(saturday + day * 1_440, 600),
    speed: 30,
    is_private: true,
    stops: homes.map(home => Stop { home, address: home, minutes: 30, left_out: :unavailable }),
    review_at: dawn + 24h * 60,
  }
}

// Ann's tour has ten homes, of which one is accepted and one requested. Each of them
// has 300 other tours waiting for it.
fn crowded_tour() -> State {
  hours = json.decode<Hours>(`{"days":["sat"],"from":"00:00","to":"00:00"}`)
  terms = Terms { notice_minutes: 0, time_zone: "UTC", hours: [hours] }
  homes = List.filled_by(10, i => "{i}")
  var state = State {}
  for home in homes {
    place = Place { latitude: 0.0, longitude: 0.0 }
    state.homes.insert(home, Home { occupant: "olga", address: home, place, terms })
  }

  state.agents.put("ann", ())
  state.tours.insert("ann's", tour_on(0, homes))
  schedule.rebuild(edit state, "ann's", dawn)
  answers.accept(edit state, "olga", showing(state, :requested), dawn)
  for home in homes {
    for i in 0..300 { state.tours.insert("{home} {i}", tour_on(0, [home])) }
  }

  state
}

fn showing(state: State, status: Status) -> Text {
  state.book.held_by("ann's").first_where(((_, it)) => it.status == status)?.0
    else panic("no such showing")
}

type Event =
  | declined
  | called_off
  | countered
  | moved
  | removed
  | canceled
  | expired
  | forgotten
  | new_terms
  | revised

// Makes the one change in which the event happens.
fn play(edit state: State, event: Event) {
  (accepted, requested) = (showing(state, :accepted), showing(state, :requested))
  home = state.book.get(accepted)?.visit.home else panic("no such showing")
  match event {
    :declined => answers.decline(edit state, "olga", requested, dawn)
    :called_off => answers.decline(edit state, "olga", accepted, dawn)
    :countered => _ = answers.suggest(edit state, "olga", requested, saturday + 500, dawn)
    :moved => moves.ask(edit state, "ann", "ann's", home, saturday + 100, dawn)
    :removed => removals.remove_stop(edit state, "ann", "ann's", home, dawn)
    :canceled => removals.cancel(edit state, "ann", "ann's", dawn)
    :expired => upkeep.review(edit state, "ann's", dawn + 24h)
    :forgotten => upkeep.review(edit state, "ann's", dawn + 24h * 40)
    :new_terms => follow_new_terms(edit state, home, dawn)
    :revised => {
      revision = Revision {
        start: none,
        end: none,
        homes: [Wish { home, minutes: none }],
        speed_kph: none,
      }

      revisions.revise(edit state, "ann", "ann's", revision, dawn)
    }
  }
}

fn edited_tours(before: State, after: State) -> Int {
  after.tours.all().to_list().count(((id, tour)) => before.tours.get(id) != tour)
}

test "a change edits its own tour, and at most 20 others for each of that tour's homes" {
  before = crowded_tour()
  var after = copy before
  play(edit after, each(Event.all))
  expect 1 < edited_tours(before, after) <= 201
}

// These tours all wait for elm, on the Saturday or the Sunday.
fn waiting_for_elm(count: Int) -> State {
  var state = State {}
  for i in 0..count { state.tours.insert(i.zero_pad(2), tour_on(i % 2, ["elm"])) }
  state
}

fn free_elm(edit state: State, day: Int) {
  announce_free_time(edit state, "elm", slots.starting_at(saturday + day * 1_440, 30), dawn)
}

fn woken(state: State) -> Int {
  state.tours.all().values().count(tour => tour.review_at == dawn)
}

test "each tour that waits for a time is woken, even if it's freed in the middle of a round" {
  count = each(2, 18, 20, 22, 40, 70)
  var state = waiting_for_elm(count)
  free_elm(edit state, 0)
  for _ in 0..each(0..5) {
    if state.rounds.has("elm") { continue_round(edit state, "elm", dawn) }
  }

  day = each(-1, 0, 1)
  free_elm(edit state, day)
  while state.rounds.has("elm") { continue_round(edit state, "elm", dawn) }
  expect woken(state) == if day == 1 { count } else { count / 2 }
}

test "a home that keeps changing doesn't keep a round from its last tours" {
  var state = waiting_for_elm(70)
  follow_new_terms(edit state, "elm", dawn)
  for _ in 0..3 {
    follow_new_terms(edit state, "elm", dawn)
    continue_round(edit state, "elm", dawn)
  }

  expect woken(state) == 70
}
