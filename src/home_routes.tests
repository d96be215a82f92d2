import server/scenarios { anonymous }
import ./scenes { sign_up, with_server }

with scenarios

const elm = `{"address":"1 Elm St","place":{"latitude":40,"longitude":-75}}`

test "a member lists a home" {
  with_server(() => {
    reply = sign_up("olga").post("/homes", elm)
    expect reply.status() == 201 and reply.text_at("address") == "1 Elm St"
    expect anonymous().post("/homes", elm).status() == 401
  })
}

test "a home needs an address, and a place on Earth" {
  with_server(() => {
    olga = sign_up("olga")
    expect olga.post("/homes", elm.replace("1 Elm St", " ")).status() == 400
    expect olga.post("/homes", elm.replace("40", "91")).status() == 400
    expect olga.post("/homes", elm.replace("-75", "-181")).status() == 400
  })
}
