// Showing and changing a tour's speed. These tours are on Sunday 2027-03-07, six days ahead.
import server/scenarios { TestClient, write_file }
import ./main
import ./scenes {
  answer, list_home, log_in, new_agent, open_request, plan, sign_up, terms_body, tour_body,
  with_server,
}

with scenarios

data Cast { olga: TestClient, pia: TestClient, ann: TestClient, tour: Text }

fn list_at(occupant: TestClient, address: Str, latitude: Str, to: Str) -> Text {
  body = """
    \{"address":"{address}","place":\{"latitude":{latitude},"longitude":0},
    "terms":{terms_body("13:00", to)}}
    """
  occupant.post("/homes", body).text_at("id")
}

fn start_sunday_tour(agent: TestClient, homes: [Text]) -> Text {
  "/tours/{agent.post("/tours", tour_body(homes).replace("03-02", "03-07")).text_at("id")}"
}

// Oak and elm are 8.9 km apart. Ann gives no speed, and Pia accepts 13:00 at oak.
fn set_up() -> Cast {
  (olga, pia, ann) = (sign_up("olga"), sign_up("pia"), new_agent("ann"))
  (oak, elm) = (list_at(pia, "oak", "51.50", "13:30"), list_at(olga, "elm", "51.58", "17:00"))
  tour = start_sunday_tour(ann, [oak, elm])
  _ = answer(pia, "accept")
  Cast { olga, pia, ann, tour }
}

fn Cast.plan(self) -> Text { plan(@ann, @tour) }

// The itinerary's speed, and the minutes of its first drive.
fn Cast.speed_and_drive(self) -> (Int, Int) {
  shown = @ann.get(@tour)
  (shown.int_at("speed_kph"), shown.int_at("stops.1.drive_minutes"))
}

test "an itinerary shows its tour's speed, and a request doesn't" {
  with_server(() => {
    cast = set_up()
    expect cast.plan() == "oak 13:00 accepted, elm 13:55 requested"
    expect cast.speed_and_drive() == (30, 23)
    expect cast.ann.get("/tours").int_at("items.0.speed_kph") == 30
    for path in ["/inbox", open_request(cast.olga)] {
      expect not cast.olga.get(path).contains("speed")
    }
  })
}

// The store as it was written before speeds could change, after `set_up` with a speed of 20.
const before_speeds = embed "before_speeds/"

test "a tour from before speeds could change shows its speed" {
  scenarios.run(main.main, autostart: false, scene: () => {
    for (name, bytes) in before_speeds { write_file("data/{name}", bytes) }
    scenarios.start([])
    (olga, pia, ann) = (log_in("olga"), log_in("pia"), log_in("ann"))
    cast = Cast { olga, pia, ann, tour: "/tours/{ann.get("/tours").text_at("items.0.id")}" }
    expect cast.plan() == "oak 13:00 accepted, elm 14:05 requested"
    expect cast.speed_and_drive() == (20, 32)
  })
}
