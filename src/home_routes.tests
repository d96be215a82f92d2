import server/scenarios { anonymous, becomes_true }
import ./scenes { list_home, plan, sign_up, start_tour, terms_body, with_server }

with scenarios

const elm = """
  \{"address":"1 Elm St","place":\{"latitude":40,"longitude":-75},
  "terms":\{"notice_minutes":60,"time_zone":"America/New_York","hours":[]}}
  """

test "a member lists a home" {
  with_server(() => {
    reply = sign_up("olga").post("/homes", elm)
    expect reply.status() == 201 and reply.text_at("address") == "1 Elm St"
    expect anonymous().post("/homes", elm).status() == 401
  })
}

test "a home needs an address, a place on Earth and sound terms" {
  with_server(() => {
    olga = sign_up("olga")
    expect olga.post("/homes", elm.replace("1 Elm St", " ")).status() == 400
    expect olga.post("/homes", elm.replace("40", "91")).status() == 400
    expect olga.post("/homes", elm.replace("-75", "-181")).status() == 400
    expect olga.post("/homes", elm.replace("60", "-1")).status() == 400
    expect olga.post("/homes", elm.replace("New_York", "Gotham")).status() == 400
  })
}

test "any member can browse the homes, without seeing who lives in them" {
  with_server(() => {
    (olga, ann) = (sign_up("olga"), sign_up("ann"))
    id = olga.post("/homes", elm).text_at("id")
    _ = ann.post("/homes", elm.replace("Elm", "Oak"))

    shown = ann.get("/homes/{id}")
    expect shown.int_at("terms.notice_minutes") == 60 and not shown.contains("olga")
    expect ann.get("/homes/nowhere").status() == 404

    first = ann.get("/homes?limit=1")
    second = ann.get("/homes?limit=1&from={first.text_at("next")}")
    expect first.text_at("items.0.id") != second.text_at("items.0.id")
    expect second.json_at("next") == "null"

    mine = olga.get("/homes?mine=true")
    expect mine.int_at("items.size") == 1 and mine.text_at("items.0.id") == id
  })
}

test "new terms apply to the stops that haven't been asked for, and only the occupant sets them" {
  with_server(() => {
    (olga, ann) = (sign_up("olga"), sign_up("ann"))
    (asked, planned) = (list_home(olga, "asked", to: "13:30"), list_home(olga, "planned"))
    closed = list_home(olga, "closed", from: "18:00", to: "19:00")
    tour = start_tour(ann, [asked, planned, closed])
    expect ann.put("/homes/{closed}/terms", terms_body("13:00", "17:00")).status() == 403

    expect olga.put("/homes/{closed}/terms", terms_body("16:00", "17:00")).status() == 200
    expect becomes_true(5s, () => plan(ann, tour).ends_with("closed 16:00 planned"))
    _ = olga.put("/homes/{asked}/terms", terms_body("14:00", "15:00"))
    _ = olga.put("/homes/{planned}/terms", terms_body("15:00", "16:00"))
    expect becomes_true(5s, () => {
      plan(ann, tour) == "asked 13:00 requested, planned 15:00 planned, closed 16:00 planned"
    })
  })
}
