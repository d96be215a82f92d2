import server/scenarios
import ./scenes {
  inbox, list_home, new_agent, open_request, plan, sign_up, start_tour, with_server,
}

with scenarios

test "the hardest home is asked first, and the others hear nothing yet" {
  with_server(() => {
    (olga, pia, ann) = (sign_up("olga"), sign_up("pia"), new_agent("ann"))
    tour = start_tour(ann, [list_home(olga, "easy"), list_home(pia, "hard", from: "16:30")])
    expect plan(ann, tour) == "easy 13:00 planned, hard 16:30 requested"
    expect inbox(olga) == "" and olga.get("/inbox?status=planned").int_at("items.size") == 0
    expect inbox(pia) == "hard 16:30 requested"

    request = open_request(pia)
    expect pia.get(request).text_at("agent") == "ann"
    expect pia.get(request).text_at("answer_by").starts_with("2027-03-02T09:00")
    expect olga.get(request).status() == 404 and ann.get(request).status() == 404
  })
}

test "a home whose notice is about to run out is asked at once, for a time that gives it" {
  with_server(() => {
    (olga, pia, ann) = (sign_up("olga"), sign_up("pia"), new_agent("ann"))
    homes = [list_home(olga, "slow", notice: 29 * 60 + 10), list_home(pia, "hard", to: "13:30")]
    expect plan(ann, start_tour(ann, homes)) == "hard 13:00 requested, slow 14:15 requested"
  })
}
