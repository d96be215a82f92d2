import server/scenarios { anonymous }
import ./scenes { sign_up, with_server }

with scenarios

const elm = """
  \{"address":"1 Elm St","place":\{"latitude":40,"longitude":-75},
  "terms":\{"notice_minutes":60,"time_zone":"America/New_York","hours":[]}}
  """

test "a member lists a home" {
  with_server(() => {
    reply = sign_up("olga").post("/homes", elm)
    expect reply.status() == 201 and reply.text_at("address") == "1 Elm St"
    expect anonymous().post("/homes", elm).status() == 401
  })
}

test "a home needs an address, a place on Earth and sound terms" {
  with_server(() => {
    olga = sign_up("olga")
    expect olga.post("/homes", elm.replace("1 Elm St", " ")).status() == 400
    expect olga.post("/homes", elm.replace("40", "91")).status() == 400
    expect olga.post("/homes", elm.replace("-75", "-181")).status() == 400
    expect olga.post("/homes", elm.replace("60", "-1")).status() == 400
    expect olga.post("/homes", elm.replace("New_York", "Gotham")).status() == 400
  })
}
