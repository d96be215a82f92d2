import server/scenarios { Reply, move_clock }
import ./bodies { Hours, terms_with }
import ./scenes { TestTour, list_home, new_agent, sign_up, start_tour, with_server }

with scenarios

// The day of the month on which each item of a page starts.
fn days(page: Reply) -> Text {
  starts = List.filled_by(page.int_at("items.size"), i => page.text_at("items.{i}.start"))
  starts.map(start => start[8..10]).join(", ")
}

test "tours are listed latest first, and requests newest first" {
  with_server(() => {
    (olga, ann) = (sign_up("olga"), new_agent("ann"))
    oak = list_home(olga, "oak", latitude: 51.50)
    hours = Hours { days: ["tue", "wed", "thu", "fri"], from: "13:00", to: "17:00" }
    expect olga.put("/homes/{oak}/terms", terms_with([hours])).status() == 200
    for day in ["10", "09", "11"] {
      _ = start_tour(ann, [oak], "2027-03-{day}T13:00:00Z", "2027-03-{day}T17:00:00Z")
      move_clock(1m)
    }

    for (member, path, on_first, on_last) in [
      (ann, "/tours", "11, 10", "09"),
      (olga, "/inbox", "11, 09", "10"),
    ] {
      first = member.get("{path}?limit=2")
      last = member.get("{path}?limit=2&from={first.text_at("next")}")
      expect days(first) == on_first and days(last) == on_last and last.json_at("next") == "null"
    }

    earliest = TestTour { agent: ann, path: "/tours/{ann.get("/tours").text_at("items.2.id")}" }
    _ = earliest.revise("2027-03-12T13:00:00Z", "2027-03-12T17:00:00Z")
    expect days(ann.get("/tours")) == "12, 11, 10"
  })
}

test "a page has 1 to 200 items" {
  with_server(() => {
    ann = new_agent("ann")
    for path in ["/tours", "/inbox", "/homes"] {
      for (limit, status) in [(0, 400), (1, 200), (200, 200), (201, 400)] {
        expect ann.get("{path}?limit={limit}").status() == status
      }
    }
  })
}
