import server/scenarios { TestClient, anonymous, becomes_true }
import ./bodies { home_body, start_at, terms_body, terms_with }
import ./scenes {
  answer, counter, inbox, list_home, manager, new_agent, open_request, sign_up, start_tour,
  with_server,
}

with scenarios

fn american_home(
  address: Str = "1 Elm St",
  latitude: F64 = 40.0,
  longitude: F64 = -75.0,
  notice: Int = 60,
  time_zone: Str = "America/New_York",
) -> Text {
  home_body(address, terms_with([], notice, time_zone: time_zone), latitude, longitude)
}

test "a member lists a home" {
  with_server(() => {
    reply = sign_up("olga").post("/homes", american_home())
    expect reply.status() == 201 and reply.text_at("address") == "1 Elm St"
    expect anonymous().post("/homes", american_home()).status() == 401
  })
}

test "a home needs an address, a place on Earth and sound terms" {
  with_server(() => {
    olga = sign_up("olga")
    expect olga.post("/homes", american_home(address: " ")).status() == 400
    expect olga.post("/homes", american_home(latitude: 91.0)).status() == 400
    expect olga.post("/homes", american_home(longitude: -181.0)).status() == 400
    expect olga.post("/homes", american_home(notice: -1)).status() == 400
    expect olga.post("/homes", american_home(time_zone: "America/Gotham")).status() == 400
  })
}

test "an agent can browse the homes, without seeing who lives in them" {
  with_server(() => {
    (olga, ann) = (sign_up("olga"), new_agent("ann"))
    id = olga.post("/homes", american_home()).text_at("id")
    _ = ann.post("/homes", american_home(address: "1 Oak St"))

    shown = ann.get("/homes/{id}")
    expect shown.int_at("terms.notice_minutes") == 60 and not shown.contains("olga")
    expect ann.get("/homes/nowhere").status() == 404

    first = ann.get("/homes?limit=1")
    second = ann.get("/homes?limit=1&from={first.text_at("next")}")
    expect first.text_at("items.0.id") != second.text_at("items.0.id")
    expect second.json_at("next") == "null"

    mine = olga.get("/homes?mine=true")
    expect mine.int_at("items.size") == 1 and mine.text_at("items.0.id") == id
  })
}

test "anyone else sees only their own homes" {
  with_server(() => {
    (meg, olga, ann) = (manager(), sign_up("olga"), new_agent("ann"))
    _ = meg.delete("/agents/ann")
    (member, other) = (each(meg, olga, ann), list_home(sign_up("pia"), "oak"))
    own = [list_home(member, "elm"), list_home(member, "ash")].sorted()

    first = member.get("/homes?mine=false&limit=1")
    second = member.get("/homes?limit=1&from={first.text_at("next")}")
    expect own == [first.text_at("items.0.id"), second.text_at("items.0.id")]
    expect second.json_at("next") == "null" and member.get("/homes/{own[0]}").status() == 200

    (missing, terms) = (member.get("/homes/nowhere"), terms_body("13:00", "14:00"))
    expect missing.status() == 404 and member.get("/homes/{other}").body == missing.body
    expect member.put("/homes/{other}/terms", terms).body == missing.body
  })
}

test "new terms apply to the stops that haven't been asked for, and only the occupant sets them" {
  with_server(() => {
    (olga, ann) = (sign_up("olga"), new_agent("ann"))
    (asked, planned) = (list_home(olga, "asked", to: "13:30"), list_home(olga, "planned"))
    closed = list_home(olga, "closed", from: "18:00", to: "19:00")
    tour = start_tour(ann, [asked, planned, closed])
    expect ann.put("/homes/{closed}/terms", terms_body("13:00", "17:00")).status() == 403

    expect olga.put("/homes/{closed}/terms", terms_body("16:00", "17:00")).status() == 200
    expect becomes_true(5s, () => tour.plan().ends_with("closed 16:00 planned"))
    _ = olga.put("/homes/{asked}/terms", terms_body("14:00", "15:00"))
    _ = olga.put("/homes/{planned}/terms", terms_body("15:00", "16:00"))
    expect becomes_true(5s, () => {
      tour.plan() == "asked 13:00 requested, planned 15:00 planned, closed 16:00 planned"
    })
  })
}

fn set_privacy(occupant: TestClient, home: Str, is_private: Bool) {
  body = terms_body("13:00", "17:00", is_private: is_private)
  expect occupant.put("/homes/{home}/terms", body).status() == 200
}

// Rex has a showing at 13:00 in Olga's home, and he and Ann are both willing to share.
data Sharing { olga: TestClient, ann: TestClient, home: Text }

fn set_up_sharing(home_is_private: Bool) -> Sharing {
  (olga, ann, rex) = (sign_up("olga"), new_agent("ann"), new_agent("rex"))
  home = list_home(olga, "elm", is_private: home_is_private)
  _ = (start_tour(rex, [home], is_private: false), answer(olga, "accept"))
  Sharing { olga, ann, home }
}

test "a planned stop follows its home's privacy" {
  with_server(() => {
    Sharing { olga, ann, home } = set_up_sharing(home_is_private: false)
    hard = list_home(sign_up("pia"), "hard", from: "13:35", to: "14:05")
    tour = start_tour(ann, [home, hard], is_private: false)
    sharing = "elm 13:00 planned, hard 13:35 requested"
    expect tour.plan() == sharing
    set_privacy(olga, home, true)
    expect becomes_true(5s, () => tour.plan() == "hard 13:35 requested, elm 14:10 planned")
    set_privacy(olga, home, false)
    expect becomes_true(5s, () => tour.plan() == sharing)
  })
}

test "a request keeps the privacy that it was sent with" {
  with_server(() => {
    was_private = each(true, false)
    Sharing { olga, ann, home } = set_up_sharing(home_is_private: was_private)
    tour = start_tour(ann, [home], is_private: false)
    set_privacy(olga, home, not was_private)
    expect answer(olga, "accept").json_at("is_private") == "{was_private}"
    expect tour.plan() == if was_private { "elm 13:30 accepted" } else { "elm 13:00 accepted" }

    // Either the two showings or the new one is private, so it can't join them.
    sue = new_agent("sue")
    expect start_tour(sue, [home], is_private: false).plan()
      == if was_private { "elm 14:00 requested" } else { "elm 13:30 requested" }
  })
}

test "two shared requests can both be accepted after their home turns private" {
  with_server(() => {
    (olga, ann, rex, sue) = (sign_up("olga"), new_agent("ann"), new_agent("rex"), new_agent("sue"))
    oak = list_home(olga, "oak", latitude: 51.50, is_private: false)
    for agent in [ann, rex] {
      expect start_tour(agent, [oak], is_private: false).plan() == "oak 13:00 requested"
    }

    set_privacy(olga, oak, true)
    requests = olga.get("/inbox")
    for i in 0..2 {
      reply = olga.post("/inbox/{requests.text_at("items.{i}.id")}/accept", "")
      expect reply.json_at("is_private") == "false"
    }

    expect inbox(olga) == "oak 13:00 accepted, oak 13:00 accepted"
    expect start_tour(sue, [oak], is_private: false).plan() == "oak 13:30 requested"
    expect olga.get(open_request(olga)).json_at("is_private") == "true"
  })
}

test "a time that's suggested in a home that has become private can't be shared" {
  with_server(() => {
    Sharing { olga, ann, home } = set_up_sharing(home_is_private: false)
    tour = start_tour(ann, [home], is_private: false)
    is_move = each(true, false)
    if is_move { _ = (answer(olga, "accept"), tour.move(home, "15:00")) }

    set_privacy(olga, home, true)
    expect counter(olga, "13:15").text_at("error") == "time_taken"
    expect counter(olga, "13:30").json_at("booked.is_private") == "true"
  })
}

test "a time that's suggested in a home that's no longer private can be shared" {
  with_server(() => {
    (olga, ann, rex) = (sign_up("olga"), new_agent("ann"), new_agent("rex"))
    home = list_home(olga, "elm")
    _ = start_tour(ann, [home], is_private: false)
    request = open_request(olga)
    set_privacy(olga, home, false)
    expect start_tour(rex, [home], is_private: false).plan() == "elm 13:30 requested"
    expect olga.post("{request}/suggest", start_at("13:00")).text_at("error") == "same_time"
    expect olga.post("{request}/suggest", start_at("13:30")).json_at("booked.is_private") == "false"
  })
}
