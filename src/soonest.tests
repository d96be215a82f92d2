// New times during a tour. From oak, it's a drive of 23 minutes to elm or to ash, and 59 to far.
// Elm is 41 minutes from ash.
import server/scenarios { Reply, TestClient, power_loss, start }
import ./scenes {
  TestTour, answer, before_reach, counter, expect_ok, inbox, latest_tour, list_home, log_in,
  new_agent, set_clock, sign_up, start_tour, with_old_data, with_server,
}

with scenarios

// At 09:00 on the day, Ann plans oak and then these homes, and Olga accepts 13:00 at oak.
fn set_up(others: [Text], end: Str = "17:00") -> (Text, TestTour) {
  (olga, ann) = (sign_up("olga"), new_agent("ann"))
  oak = list_home(olga, "oak", latitude: 51.50, to: "13:30")
  set_clock("09:00")
  tour = start_tour(ann, [oak] + others, end: end)
  _ = answer(olga, "accept")
  (oak, tour)
}

fn call_off(occupant: TestClient) {
  id = occupant.get("/inbox?status=accepted").text_at("items.0.id")
  expect occupant.post("/inbox/{id}/decline", "").status() == 200
}

fn is_booked(reply: Reply) -> Bool { reply.json_at("booked") != "null" }

test "notice is counted from the next whole minute, and is at least a quarter of an hour" {
  terms = Terms { notice_minutes: 60, time_zone: "America/New_York", hours: [] }
  expect on_terms(terms, slots.moment(100) + 1s) == 161
  expect on_terms(Terms { ..terms, notice_minutes: 0 }, slots.moment(100)) == 115
}

test "a new time leaves time to drive from a showing that was called off or taken off" {
  with_server(() => {
    (pia, quinn) = (sign_up("pia"), sign_up("quinn"))
    (elm, ash) = (
      list_home(pia, "elm", latitude: 51.58, from: "14:00", to: "14:30"),
      list_home(quinn, "ash", latitude: 51.42),
    )
    (oak, tour) = set_up([elm, ash], end: "15:00")
    _ = answer(pia, "accept")
    expect tour.plan() == "oak 13:00 accepted, elm 14:00 accepted, ash no_room"

    set_clock("13:55")
    reason = each("declined", "removed")
    if reason == "declined" { call_off(pia) } else { _ = tour.remove(elm) }

    expect tour.plan() == "oak 13:00 accepted, elm {reason}, ash no_room" and inbox(quinn) == ""

    // Elm still counts after a restart, and once it's off the list.
    power_loss()
    start([])
    set_clock("13:56")
    if each(true, false) { expect_ok(tour.relist([oak, ash])) }
    expect_ok(tour.revise(end: "15:30"))
    expect inbox(quinn) == "ash 14:40 requested"

    // The request stays open when there's no longer time for the drive.
    set_clock("14:30")
    expect_ok(tour.revise(end: "15:35"))
    _ = answer(quinn, "accept")
    expect tour.plan().starts_with("oak 13:00 accepted, ash 14:40 accepted")
  })
}

test "a new time goes by the tour's present speed, and an open request outlasts a slower one" {
  with_server(() => {
    (pia, quinn) = (sign_up("pia"), sign_up("quinn"))
    (elm, ash) = (
      list_home(pia, "elm", latitude: 51.58, from: "14:00", to: "14:30"),
      list_home(quinn, "ash", latitude: 51.42),
    )
    (_, tour) = set_up([elm, ash], end: "15:00")
    _ = answer(pia, "accept")
    set_clock("13:55")
    call_off(pia)
    expect tour.plan() == "oak 13:00 accepted, elm declined, ash no_room"
    expect_ok(tour.revise(speed_kph: 35))
    expect tour.plan() == "oak 13:00 accepted, elm declined, ash no_room"
    for speed in [36, 15] {
      expect_ok(tour.revise(speed_kph: speed))
      expect tour.plan() == "oak 13:00 accepted, ash 14:30 requested, elm declined"
      expect inbox(quinn) == "ash 14:30 requested"
    }
  })
}

test "a suggestion is only booked if there's time to drive there" {
  with_server(() => {
    pia = sign_up("pia")
    (_, tour) = set_up([list_home(pia, "far", latitude: 51.26, from: "16:00")])
    expect tour.plan() == "oak 13:00 accepted, far 16:00 requested"

    set_clock("14:14")
    (time, fits) =
      each(("14:30", false), ("15:10", false), ("15:12", false), ("15:13", true), ("15:15", true))
    reply = counter(pia, time)
    expect is_booked(reply) == fits and reply.text_at("request.status") == "countered"
    expect tour.plan()
      == "oak 13:00 accepted, far {if fits { "{time} accepted" } else { "no_room" }}"
  })
}

test "a home that's added leaves time for the drive, and only its agent can name a sooner time" {
  with_server(() => {
    pia = sign_up("pia")
    far = list_home(pia, "far", latitude: 51.26)
    (oak, tour) = set_up([])
    set_clock("14:14")
    expect_ok(tour.relist([oak, far]))
    expect tour.plan() == "oak 13:00 accepted, far 15:15 requested"
    _ = answer(pia, "accept")

    expect_ok(tour.move(far, "14:30"))
    expect inbox(pia) == "far 14:30 requested, far 15:15 accepted"
    expect not is_booked(counter(pia, "15:00"))
    expect inbox(pia) == "far 14:30 countered, far 15:15 accepted"

    // The time that's accepted already isn't a new one.
    set_clock("14:40")
    expect_ok(tour.move(far, "15:00"))
    expect is_booked(counter(pia, "15:15"))

    expect_ok(tour.move(far, "14:55"))
    _ = answer(pia, "accept")
    expect tour.plan() == "oak 13:00 accepted, far 14:55 accepted"
  })
}

test "a stop is asked at once if the drive leaves an hour or less to ask for it" {
  with_server(() => {
    far = list_home(sign_up("pia"), "far", latitude: 51.26, from: "16:00", to: "16:35")
    gem = list_home(sign_up("quinn"), "gem", latitude: 51.26, from: "17:00", to: "17:30")
    (oak, tour) = set_up([], end: "18:00")
    (now, status) = each(("14:00", "planned"), ("14:02", "requested"), ("14:40", "requested"))
    set_clock(now)
    expect_ok(tour.relist([oak, far, gem]))
    expect tour.plan() == "oak 13:00 accepted, far 16:00 {status}, gem 17:00 requested"
  })
}

// Until far's occupant suggests 16:00, it's asked for the time at which oak would be seen.
test "a suggestion that's booked counts for the other stops at once" {
  with_server(() => {
    (olga, pia, ann) = (sign_up("olga"), sign_up("pia"), new_agent("ann"))
    (closes, planned) = each(
      ("14:30", "oak 14:00 requested, far 16:00 accepted"),
      ("14:25", "far 16:00 accepted, oak no_room"),
    )

    oak = list_home(olga, "oak", latitude: 51.50, to: closes)
    far = list_home(pia, "far", latitude: 51.26, to: "13:45")
    set_clock("13:00")
    tour = start_tour(ann, [far, oak])
    expect tour.plan() == "far 13:15 requested, oak no_room"
    expect is_booked(counter(pia, "16:00")) and tour.plan() == planned
  })
}

test "a suggestion isn't booked if the drive from its home would cost a better one" {
  with_server(() => {
    (olga, pia, ann) = (sign_up("olga"), sign_up("pia"), new_agent("ann"))
    oak = list_home(olga, "oak", latitude: 51.50, from: "14:30", to: "15:05")
    far = list_home(pia, "far", latitude: 51.26, from: "18:00", to: "18:30")
    set_clock("13:00")

    // At 15 km/h the drive takes 112 minutes, so oak has to be asked before far is accepted.
    tour = start_tour(ann, [oak, far], end: "19:00", speed_kph: 15)
    expect tour.plan() == "oak 14:30 planned, far 18:00 requested"
    expect not is_booked(counter(pia, "17:30"))
    expect tour.plan() == "oak 14:30 requested, far no_room"
    _ = answer(olga, "accept")
    expect tour.plan() == "oak 14:30 accepted, far 17:30 requested"
  })
}

test "a showing that was accepted before the drive counted still counts once it's called off" {
  with_old_data(before_reach, () => {
    set_clock("13:55")
    call_off(log_in("pia"))
    ann = log_in("ann")
    tour = latest_tour(ann)
    expect tour.plan() == "oak 13:00 accepted, elm declined, ash no_room"
  })
}
